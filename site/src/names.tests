// Page tests of who is who. They read the names, the lines and the lands as they're drawn.
import test_tabs { BrowserTab, css, open_tab }
import ./rules/calendar { Day, day_of, last_day }
import ./rules/grain { scatter }
import ./rules/links { write_scrape }
import ./rules/logbook { Scrape, logged_damage, name_of, visitor_land }
import ./rules/plating { column_of, row_of, steel_at }
import ./rules/voyage { Voyage }
import ./tracing { Curve, Spot, curves_in, distance_inland }

with test_tabs

data Line { from: Spot, to: Spot }
data Name { words: Text, middle: Spot, width: F64, height: F64, line: Line? }

fn number(tab: BrowserTab, target: Str, attribute: Str) -> F64 {
  tab.attribute(target, attribute)?.to_float() else panic("{target} has no {attribute}")
}

fn line_from(tab: BrowserTab, words: Str) -> Line? {
  line = css(".tie[data-name=\"{words}\"] .tie-thread")
  if tab.count(line) == 0 { return none }
  Line {
    from: Spot { x: number(tab, line, "x1"), y: number(tab, line, "y1") },
    to: Spot { x: number(tab, line, "x2"), y: number(tab, line, "y2") },
  }
}

// A line of type is about an eighth taller than its size, and its middle is a third above its foot.
fn names_shown(tab: BrowserTab) -> List<Name> {
  tab.texts(css(".place-name")).map(words => {
    text = css(".place-name", text: words)
    size = number(tab, text, "font-size")
    Name {
      words,
      middle: Spot { x: number(tab, text, "x"), y: number(tab, text, "y") - size / 3.0 },
      width: number(tab, text, "textLength"),
      height: 1.125 * size,
      line: line_from(tab, words),
    }
  })
}

fn lands_shown(tab: BrowserTab) -> Map<Text, Set<Curve>> {
  var shores = Map<Text, Set<Curve>>()
  for land in 0..=visitor_land {
    shape = css("[data-land='{land}']")
    if tab.count(shape) == 0 { continue }
    shores[name_of(land)] = curves_in(tab.attribute(shape, "d") else panic("it has no outline"))
  }

  shores
}

fn is_on(shore: Set<Curve>, spot: Spot) -> Bool { distance_inland(shore, spot) > 0.0 }

fn Name.is_astray(self, lands: Map<Text, Set<Curve>>) -> Bool {
  if is_on(lands[@words], @middle) { return false }
  spots = List.filled_by(64, i => Spot {
    x: @middle.x + @width * (F64(i % 16) - 7.5) / 16.0,
    y: @middle.y + @height * (F64(i / 16) - 1.5) / 4.0,
  })

  4 * spots.count(spot => lands.any((land, shore) => land != @words and is_on(shore, spot))) > 64
}

fn Name.covers(self, spot: Spot, margin: F64) -> Bool {
  (spot.x - @middle.x).abs() < @width / 2.0 + margin
    and (spot.y - @middle.y).abs() < @height / 2.0 + margin
}

// The lands whose name is shown, and either isn't astray or has a line that ends on her own rust.
fn rightly_named(names: [Name], lands: Map<Text, Set<Curve>>) -> List<Text> {
  names
    .filter(name => lands.has(name.words))
    .filter(name => match name.line {
      some(line) => name.covers(line.from, 5.0) and is_on(lands[name.words], line.to)
      none => not name.is_astray(lands)
    })
    .map(name => name.words)
}

fn expect_rightly_named(tab: BrowserTab, lands: [Str]) {
  named = rightly_named(names_shown(tab), lands_shown(tab))
  expect lands.filter(land => not named.has(land)) == []
}

test "lands that meet aren't named on somebody else" {
  set_time_limit(120s)
  (address, one, other) = each(
    ("/?scrape=1931-197-21&on=1975-07-03", "Antiquaysia", "Dripoli"),
    ("/?scrape=12544-157-8&on=1991-01-18", "Dripoli", "Yourope"),
  )
  tab = open_tab(address)
  expect tab.has_text(css(".headline"), "{one} meets {other}")
  expect_rightly_named(tab, [one, other])
}

test "Yourope's name doesn't pass for that of New Champagne, who is just below her" {
  expect_rightly_named(open_tab("/?scrape=1475-219-20&on=1958-03-03"), ["Yourope", "New Champagne"])
}

test "with no scrape, all fifteen lands are rightly named at Trolleynesia's debut" {
  tab = open_tab("/?on=1988-11-28")
  named = rightly_named(names_shown(tab), lands_shown(tab))
  expect named.has("Trolleynesia") and named.size == 15
}

test "Trolleynesia gives up her name and her line to the plaque, while she's pointed at" {
  set_time_limit(120s)
  tab = open_tab("/?on=1988-11-28")
  names = names_shown(tab)
  expect names.size == 23 and tab.count(css(".tie")) == 1
  expect line_from(tab, "Trolleynesia") is not none

  tab.point_at(css(".ship"), 590.0, 670.0)
  expect tab.texts(css(".plaque p"))[0] == "Trolleynesia, a speck of 3 sq ft"
  expect names_shown(tab) == names.filter(name => name.words != "Trolleynesia")
  expect tab.count(css(".place-name")) == 22 and tab.count(css(".tie")) == 0

  tab.hover("Play")
  expect names_shown(tab) == names
}

test "when the twelve names for seas have run out, the first is used again" {
  tab = open_tab("/?scrape=598-46-13&on=1991-07-16")
  expect tab.has_text(css(".headline"), "The Mediocre Sea, Again is surrounded")
  expect tab.texts(css(".place-name")).has("The Mediocre Sea, Again")
}

test "Tugoslavia is named on each day that she meets Yourope, though the ring has her middle" {
  set_time_limit(120s)
  tab = open_tab("/?scrape=13974-26-22")
  for day in day_of(1992, 11, 28)..=day_of(1992, 12, 28) {
    tab.type("Date", "{day}")
    expect tab.has_text(css(".headline"), "Tugoslavia meets Yourope")
    expect_rightly_named(tab, ["Tugoslavia", "Yourope"])
  }
}

test "New Champagne is named when she meets Yourope, between the ring and the bow" {
  tab = open_tab("/?scrape=809-211-29&on=1957-12-01")
  expect tab.has_text(css(".headline"), "New Champagne meets Yourope")
  expect_rightly_named(tab, ["New Champagne", "Yourope"])
}

fn Line.crosses(self, name: Name) -> Bool {
  List.filled_by(101, step => F64(step) / 100.0).any(along => {
    (x, y) = (@from.x + along * (@to.x - @from.x), @from.y + along * (@to.y - @from.y))
    name.covers(Spot { x, y }, 0.0)
  })
}

fn faults_on(tab: BrowserTab, day: Day) -> List<Text> {
  tab.type("Date", "{day}")
  (names, lands) = (names_shown(tab), lands_shown(tab))
  named = rightly_named(names, lands)
  var faults = lands.keys().filter(land => not named.has(land)).map(land => "who is {land}?")
  for name in names {
    line = name.line else continue
    faults.append(
      names.filter(other => line.crosses(other)).map(other => "{other.words} is crossed")
    )
  }

  faults.map(fault => "{tab.address()} on day {day}: {fault}")
}

test "with no scrape, every land is rightly named at each act, and no line crosses a name" {
  set_time_limit(5m)
  tab = open_tab("/")
  expect Voyage().acts.flat_map(act => faults_on(tab, act.day)) == []
}

test "so it is when a scrape crowds any land, from before her birth or after it" {
  set_time_limit(5m)
  land = each(0..visitor_land)
  birth = logged_damage[land]
  (column, row) = (column_of(birth.cells[0]), row_of(birth.cells[0]))
  spots = List
    .filled_by(20, i => (scatter(land, i) % 25 - 12, scatter(i, land) % 25 - 12))
    .filter_map(((across, down)) => steel_at(column + across, row + down))
  logged = Voyage()
  var faults = List<Text>()
  for (cell, day) in [(spots[0], birth.day / 3), (spots[1], birth.day + 200)] {
    scrape = Scrape { day, cell }
    tab = open_tab("/?scrape={write_scrape(scrape)}")

    // The ring is what leaves least room, so these are the acts that put it nearest to her.
    acts = logged.with_scrape(scrape).acts.filter(
      act => act.feat is :debut(star) | :in_vain(star, _, _)
          and (star == land or star == visitor_land)
        or act.feat is :touch(border) and border.other_land == visitor_land
    )
    for shown in acts.map(act => act.day) + [(day + last_day) / 2, last_day] {
      faults.append(faults_on(tab, shown))
    }

    tab.close()
  }

  expect faults == []
}
