// Page tests of a scrape that's made on another act's day.
import test_tabs { css, open_tab, wait }
import ./helpers { headline_on, headline_shown }
import ./rules/calendar { day_of }

with test_tabs

test "a debut that a scrape displaces opens on the next day, over its own day's log" {
  tab = open_tab("/?scrape=398-120-50")
  expect headline_on(tab, day_of(1955, 2, 3)).starts_with("Introducing Yourope")
  expect headline_on(tab, day_of(1955, 2, 4)).starts_with("Introducing Quaysia")
  expect tab.texts(css(".causes li"))
    == ["Ship's log, 3 February 1955: Bumped quay. Soup for lunch."]
  expect headline_on(tab, day_of(1955, 6, 4)).starts_with("Introducing Quaysia")
  expect headline_on(tab, day_of(1955, 6, 5)).starts_with("Quaysia is now a duchy")
}

test "a drowning that a scrape displaces opens on the next day" {
  tab = open_tab("/?scrape=4084-230-10")
  expect headline_on(tab, day_of(1965, 3, 8)).starts_with("Introducing Yourope")
  for day in [day_of(1965, 3, 9), day_of(1965, 4, 13)] {
    expect headline_on(tab, day).starts_with("The known world will now drown")
  }

  expect headline_on(tab, day_of(1965, 5, 27)).starts_with("Not one speck of rust")
}

test "stepping and Play show both the scrape and the act that it displaced" {
  set_time_limit(120s)
  (link, displaced) =
    each(("398-120-50", "Introducing Quaysia"), ("4084-230-10", "The known world will now drown"))
  tab = open_tab("/?scrape={link}")
  tab.click("Next act")
  expect headline_shown(tab).starts_with(displaced)
  tab.click("Previous act")
  expect headline_shown(tab).starts_with("Introducing Yourope")

  tab.set_frame_rate(5)
  tab.click("Play")
  wait(2s)
  expect headline_shown(tab).starts_with("Introducing Yourope")
  wait(2s)
  expect headline_shown(tab).starts_with(displaced)
}

test "the finale gives way to a scrape on the last day" {
  tab = open_tab("/?scrape=14610-120-52")
  expect headline_on(tab, day_of(1994, 1, 1)).starts_with("Introducing Yourope")
}
