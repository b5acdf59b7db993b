// Page tests of the bill for the visitor's scrape.
import test_tabs { BrowserTab, css, open_tab }
import ./helpers { bill_shown, go_to, plaque_at, usurpers_bill }
import ./rules/calendar { Day, day_of, last_day }

with test_tabs

fn bill_on(tab: BrowserTab, day: Day) -> List<Text> {
  go_to(tab, day)
  bill_shown(tab)
}

test "the bill lists the largest seizure first, and the earlier incident in a tie" {
  set_time_limit(120s)
  tab = open_tab("/?scrape=598-46-13")
  expect bill_on(tab, day_of(1984, 4, 10)) == usurpers_bill
  expect tab.texts(css("#poster ~ .panel h2")) == ["The Damages", "The full company"]
  expect bill_on(tab, day_of(1979, 8, 18)).filter(line => line.ends_with(": 31"))
    == ["Seized from Tugoslavia: 31", "Seized from Bargentina: 31"]
  expect bill_on(tab, day_of(1984, 4, 10)) == usurpers_bill
}

test "the bill has a line for rust that's let loose, and for rust that changes hands" {
  set_time_limit(120s)
  expect bill_on(open_tab("/?scrape=398-120-50"), last_day) == [
    "Seized from Antiquaysia: 494",
    "Seized from Quaysia: 455",
    "Discovered: 445",
    "Yourope: 1,394",
    "Let loose: 5",
    "Changed hands: 2",
    "Rust but for you: 9,295",
    "Rust thanks to you: 9,745",
  ]
}

test "the bill starts on the scrape's day, and the painters wear it down to nothing" {
  set_time_limit(120s)
  tab = open_tab("/?scrape=598-46-13")
  expect bill_on(tab, day_of(1955, 8, 21)) == [] and tab.count(css(".invoice")) == 0
  expect bill_on(tab, day_of(1955, 8, 22))
    == ["Discovered: 4", "Yourope: 4", "Rust but for you: 121", "Rust thanks to you: 125"]
  expect bill_on(tab, day_of(1965, 3, 22)).has("Seized from Ladelaide wiped off the map: 84")
  expect bill_on(tab, day_of(1965, 3, 23)).has("Seized from Ladelaide wiped off the map: 51")
  expect bill_on(tab, day_of(1965, 5, 27)) == ["Nothing to pay."]
}

test "a scrape that founds nothing has nothing to pay, and no scrape has no bill" {
  set_time_limit(120s)
  tab = open_tab("/?scrape=4000-84-40")
  expect bill_on(tab, day_of(1964, 12, 14)) == ["Nothing to pay."]
  expect bill_on(tab, last_day) == ["Nothing to pay."]
  tab.click("Take back your scrape")
  expect tab.count(css(".invoice")) == 0
}

test "the plaque says what one of Yourope's own feet would have been, and no other foot" {
  set_time_limit(120s)
  tab = open_tab("/?scrape=598-46-13")
  tab.type("Date", "{day_of(1984, 4, 10)}")
  expect plaque_at(tab, 48, 11) == ["Yourope", "But for you, this would be Ladelaide."]
  expect plaque_at(tab, 30, 11) == ["Yourope", "But for you, this would be Hispannerola."]
  expect plaque_at(tab, 45, 25) == ["Yourope", "But for you, this would be paint."]
  expect plaque_at(tab, 54, 44) == ["Bargentina"]
  expect plaque_at(tab, 29, 7) == ["Yourope"]

  tab.type("Date", "{day_of(1965, 5, 27)}")
  expect plaque_at(tab, 48, 11) == ["Yourope"] and tab.has_text(css(".plaque"), "drowned")
}
