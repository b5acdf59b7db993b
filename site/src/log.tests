// Page tests of the room that's left for the ship's log.
import test_tabs { BrowserTab, css, open_tab }
import ./rules/calendar { day_of }

with test_tabs

fn ends_above_the_picture(tab: BrowserTab) -> Bool {
  last = tab.bounding_box(css(".causes li:last-child"))
  last.y + last.height <= tab.bounding_box(css(".stage")).y + 0.5
}

test "on a phone, nothing is drawn over the last words of a log that runs to five lines" {
  set_time_limit(120s)
  tab = open_tab("/?scrape=598-46-13")
  tab.resize(390, 800)
  tab.type("Date", "{day_of(1958, 11, 4)}")
  expect tab.has_text(css(".causes li:last-child"), "No soup for lunch.")
  expect ends_above_the_picture(tab)
}

test "the two longest entries fit at any width, without moving the slider" {
  set_time_limit(120s)
  day = day_of(1974, 9, 28)
  tab = open_tab("/?scrape={day}-216-30")
  for width in [320, 360, 389, 390, 700, 701, 1440] {
    tab.resize(width, 800)
    tab.type("Date", "0")
    height = tab.bounding_box(css(".causes")).height
    tab.type("Date", "{day}")
    expect tab.has_text(css(".causes"), "Bottle broke") and tab.has_text(css(".causes"), "with key")
    expect ends_above_the_picture(tab)
    expect (tab.bounding_box(css(".causes")).height - height).abs() < 0.5
  }
}
