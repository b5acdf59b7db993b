// Page tests of the switch that shows the visitor's conquests, and of what it draws.
import test_tabs { BrowserTab, css, open_tab }
import ./helpers { bill_shown, plaque_at, switch, usurpers_bill, yourope }
import ./rules/calendar { day_of, last_day }
import ./rules/hull { Land }
import ./rules/links { read_scrape }
import ./rules/logbook { name_of, visitor_land }
import ./rules/plating { Cell, column_of, row_of }
import ./rules/sketches { steel }
import ./rules/voyage { Voyage }
import ./tracing { Spot, curves_in, distance_inland }

with test_tabs

const heyday = day_of(1984, 4, 10)

fn open_conquests(scrape: Str, day: Int) -> BrowserTab {
  tab = open_tab("/?scrape={scrape}")
  tab.type("Date", "{day}")
  tab.click(switch)
  tab
}

// The feet whose middles are inside both the victim's hatching and the shape that clips it.
fn hatched(tab: BrowserTab, victim: Land) -> List<Cell> {
  ground = css(".seized[data-victim='{victim}']")
  if tab.count(ground) == 0 { return [] }
  var feet = steel
  for shape in [ground, css("#yourope-shape path")] {
    curves = curves_in(tab.attribute(shape, "d") else panic("it has no outline"))
    feet.retain(foot => {
      middle = Spot { x: F64(10 * column_of(foot)), y: F64(10 * row_of(foot)) }
      distance_inland(curves, middle) > 0.0
    })
  }

  feet
}

fn all_hatched(tab: BrowserTab) -> List<List<Cell>> {
  List.filled_by(visitor_land, victim => hatched(tab, victim))
}

test "the switch comes with a scrape, starts off, and goes off when the scrape is taken back" {
  set_time_limit(120s)
  tab = open_tab("/?scrape=598-46-13")
  tab.type("Date", "{heyday}")
  expect not tab.is_checked(switch) and tab.count(css(".seized")) == 0
  tab.click(switch)
  expect tab.count(css(".seized")) == 5
  tab.click(switch)
  expect tab.count(css(".seized")) == 0

  tab.click(switch)
  tab.click("Take back your scrape")
  expect not tab.is_visible(switch) and tab.count(css(".seized")) == 0
  tab.click("Make your one scrape")
  for key in ["up", "enter"] { tab.press(key) }
  expect tab.is_visible(switch) and not tab.is_checked(switch)
}

test "just 566 feet are hatched, none before the scrape, and the same on coming back" {
  set_time_limit(120s)
  tab = open_conquests("598-46-13", heyday)
  feet = all_hatched(tab)
  expect feet.sum(ground => ground.size) == 566
  tab.type("Date", "{day_of(1955, 8, 21)}")
  expect tab.is_checked(switch) and tab.count(css(".seized")) == 0
  tab.type("Date", "{heyday}")
  expect all_hatched(tab) == feet
}

test "a victim's hatched feet are those that are Yourope's, and would have been the victim's" {
  set_time_limit(120s)
  (link, day) = each(("598-46-13", heyday), ("598-46-13", 4098), ("398-120-50", last_day))
  logged = Voyage()
  chart = logged.with_scrape(read_scrape(link) else panic("not a scrape")).poster_on(day).chart
  before = logged.poster_on(day).chart
  tab = open_conquests(link, day)
  for victim, feet in all_hatched(tab) {
    expect feet == steel.filter(
      foot => chart.land_at(foot) == visitor_land and before.land_at(foot) == victim
    )
    lines = bill_shown(tab).filter(line => line.starts_with("Seized from {name_of(victim)}"))
    expect if feet.is_empty() { lines == [] } else { lines[0].ends_with(": {feet.size}") }
  }
}

test "the plaque names the victim at the first and last foot of each hatching" {
  set_time_limit(120s)
  tab = open_conquests("598-46-13", heyday)
  for victim, feet in all_hatched(tab) {
    for foot in [feet.first(), feet.last()].filter_map(foot => foot) {
      expect plaque_at(tab, column_of(foot), row_of(foot))
        == ["Yourope", "But for you, this would be {name_of(victim)}."]
    }
  }
}

fn poster_shown(tab: BrowserTab) -> (List<Text>, List<Text?>) {
  (
    tab.texts(css(".headline, .causes li, .place-name, .tally, .patter, .gazetteer td")),
    [
      tab.attribute(css(".coast"), "d"),
      tab.attribute(css(yourope), "d"),
      tab.attribute(css(yourope), "fill"),
      tab.attribute(css(".bare-steel"), "d"),
      tab.attribute(css(".ring"), "transform"),
    ],
  )
}

test "the switch changes no coast, area, name or headline, and draws nothing over a scratch" {
  set_time_limit(120s)
  tab = open_tab("/?scrape=598-46-13")
  tab.type("Date", "{heyday}")
  (poster, names) = (poster_shown(tab), tab.bounding_boxes(css(".place-name")))
  tab.click(switch)
  expect poster_shown(tab) == poster and tab.bounding_boxes(css(".place-name")) == names
  expect bill_shown(tab) == usurpers_bill
  expect tab.has_text(css(".headline"), "Two hemispheres will now touch")
  expect tab.count(css("g:has(.seized) ~ :is(.scratch, .ring)")) == 2
}

test "each of five victims has a hatching of its own" {
  set_time_limit(120s)
  tab = open_conquests("598-46-13", heyday)
  looks = [3, 4, 8, 9, 12].map(victim => {
    expect tab.attribute(css("[data-victim='{victim}']"), "fill") == "url(#hatch-{victim})"
    ["d", "stroke"].map(name => tab.attribute(css("#hatch-{victim} path"), name))
  })

  expect Set.of(looks).size == 5
}

test "the switch is beside the button, on a phone and on a wide screen" {
  set_time_limit(120s)
  tab = open_tab("/?scrape=598-46-13")
  for width in [390, 1024, 1440] {
    tab.resize(width, 800)
    (label, button) = (tab.bounding_box(css(".conquests")), tab.bounding_box(css(".scrape")))
    expect (label.y - button.y).abs() < 1.0 and label.x + label.width < button.x
    expect not tab.overflows_horizontally(css("html"))
  }
}

test "a wide screen shows Occupied Ladelaide on her ground, in type that can be read" {
  set_time_limit(120s)
  tab = open_conquests("598-46-13", heyday)
  tab.resize(1440, 900)
  expect tab.texts(css(".occupied-name"))[0] == "Occupied Ladelaide"
  (label, ground) =
    (tab.bounding_boxes(css(".occupied-name"))[0], tab.bounding_box(css("[data-victim='4']")))
  expect ground.x < label.x and label.x + label.width < ground.x + ground.width
  expect ground.y < label.y and label.y + label.height < ground.y + ground.height
  expect label.height > 20.0
  tab.click(switch)
  expect tab.count(css(".occupied-name")) == 0
}

test "the switch never squeezes the button's words out of it, or runs into the date" {
  set_time_limit(120s)
  tab = open_tab("/?scrape=598-46-13")
  for width in [320, 360, 701, 901] {
    tab.resize(width, 800)
    expect not tab.overflows_horizontally(css(".scrape"))
      and not tab.overflows_horizontally(css("html"))
    (date, label) = (tab.bounding_box(css(".dateline")), tab.bounding_box(css(".conquests")))
    expect date.x + date.width <= label.x or date.y + date.height <= label.y
  }
}
