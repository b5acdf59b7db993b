// Page tests of the lands' colours.
import colors
import test_tabs { BrowserTab, css, open_tab }
import ./rules/calendar { day_of, last_day }
import ./rules/docks { coat_count }
import ./rules/geography { steel_around }
import ./rules/hull { Land }
import ./rules/logbook { Shade, logged_damage, name_of, visitor_land }
import ./rules/plating { cell_count }
import ./rules/spread { weather }

with test_tabs

const tugoslavia = 3
const bargentina = 9

fn colour_of(tab: BrowserTab, land: Land) -> Text {
  tab.attribute(css("[data-land='{land}']"), "fill") else panic("land {land} has no colour")
}

test "Tugoslavia meets Bargentina in a different colour, which it has had all along" {
  tab = open_tab("/")
  tab.type("Date", "{day_of(1964, 1, 1)}")
  colour = colour_of(tab, tugoslavia)
  for day in [day_of(1988, 8, 30), day_of(1994, 1, 1)] {
    tab.type("Date", "{day}")
    expect colour_of(tab, tugoslavia) == colour and colour_of(tab, bargentina) != colour
  }
}

// Every pair of lands that are side by side, or corner to corner, on any coat of paint.
fn lands_that_ever_touch() -> List<(Land, Land)> {
  hull = weather(logged_damage)
  var pairs = Set<(Land, Land)>()
  for coat in 0..coat_count {
    for cell in 0..cell_count {
      rust = hull.rust_in(coat, cell) else continue
      for near in steel_around(cell, 1) {
        if hull.rust_in(coat, near) is some(other) and rust.land < other.land {
          _ = pairs.add((rust.land, other.land))
        }
      }
    }
  }

  pairs.keys()
}

// In Oklab, colours that are 0.02 apart can only just be told from each other.
const plain_difference = 0.12

fn difference(one: Str, other: Str) -> F64 {
  (a, b) = (oklab_of(one), oklab_of(other))
  [a.0 - b.0, a.1 - b.1, a.2 - b.2].sum(gap => gap * gap).sqrt()
}

fn oklab_of(colour: Str) -> (F64, F64, F64) {
  (colors.parse(colour) else panic("{colour} isn't a colour")).to_oklab()
}

test "any two logged lands that ever touch are drawn in plainly different colours" {
  set_time_limit(120s)
  tab = open_tab("/")
  tab.type("Date", "{last_day}")
  pairs = lands_that_ever_touch()
  expect pairs.has((tugoslavia, bargentina))
  alike =
    pairs.filter(((a, b)) => difference(colour_of(tab, a), colour_of(tab, b)) < plain_difference)
  expect alike.map(((a, b)) => "{name_of(a)} and {name_of(b)}") == []
}

test "each land keeps one colour, scrape or no scrape, and only Yourope is gold" {
  set_time_limit(120s)
  gold = "#f4b62c"
  tab = open_tab("/")
  tab.type("Date", "{last_day}")
  colours = List.filled_by(visitor_land, land => colour_of(tab, land))
  expect colours.all(colour => difference(colour, gold) >= plain_difference)

  tab.visit("/?scrape=1821-148-60")
  for year in 1959..=1994 by 5 {
    tab.type("Date", "{day_of(year, 1, 1)}")
    expect colour_of(tab, visitor_land) == gold
    for land, colour in colours {
      if tab.count(css("[data-land='{land}']")) > 0 { expect colour_of(tab, land) == colour }
    }
  }
}

test "both colours of a scratch stand out from every shade of rust, and from gold" {
  tab = open_tab("/?scrape=4000-84-40")
  for part in [".burr", ".bare-steel"] {
    colour = tab.attribute(css(".scratch {part}"), "stroke") else panic("{part} has no colour")
    expect Shade.all.all(shade => difference(colour, shade.colour) >= plain_difference)
  }
}
