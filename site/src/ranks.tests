// Page tests of the headlines that give a land's rank.
import test_tabs { css, open_tab }
import ./helpers { Listing, headline_on, headline_shown, listing_of }
import ./rules/calendar { day_of }

with test_tabs

test "Yourope, which is joined to Quaysia, is a duchy wherever its rank is given" {
  set_time_limit(120s)
  tab = open_tab("/?scrape=1573-66-25")
  expect headline_on(tab, day_of(1959, 9, 12))
    == "Yourope is now a duchy visible from the cheap seats"
  expect tab.has_text(css(".patter"), "Your scrape, Yourope, is a duchy of 38 sq ft.")
  expect listing_of(tab, "Tugoslavia").now == "a duchy of 92 sq ft"
  tab.point_at(css(".ship"), 660.0, 250.0)
  expect tab.texts(css(".plaque p"))[0] == "Yourope, a duchy of 38 sq ft"
}

test "Yourope is billed as a kingdom from the day that it becomes one" {
  tab = open_tab("/?scrape=1821-148-60")
  expect headline_on(tab, day_of(1959, 5, 12))
    == "Yourope is now a duchy visible from the cheap seats"
  expect listing_of(tab, "Yourope").now == "a duchy of 149 sq ft"

  for (day, area) in [(day_of(1959, 5, 13), 151), (day_of(1959, 7, 4), 186)] {
    expect headline_on(tab, day)
      == "Yourope is now a kingdom as ignored by the crowned heads of Europe"
    expect listing_of(tab, "Yourope").now == "a kingdom of {area} sq ft"
  }
}

test "Yourope is billed as a continent at exactly 400 square feet, and no sooner" {
  set_time_limit(120s)
  tab = open_tab("/?scrape=1970-146-62")
  expect headline_on(tab, day_of(1960, 12, 16)).starts_with("Yourope is now a kingdom")
  expect listing_of(tab, "Yourope").now == "a kingdom of 399 sq ft"
  tab.press_in("Date", "shift+right")
  expect listing_of(tab, "Yourope").now == "a continent of 400 sq ft"

  for day in day_of(1960, 12, 17)..=day_of(1961, 2, 12) {
    expect headline_on(tab, day) == "Yourope is now a continent raised on salt water alone"
  }
}

test "a logged land's headline keeps up with its rank too" {
  tab = open_tab("/")
  expect headline_on(tab, day_of(1955, 10, 7)).starts_with("Quaysia is now a duchy")
  expect listing_of(tab, "Quaysia").now == "a duchy of 149 sq ft"
  expect headline_on(tab, day_of(1955, 10, 8)).starts_with("Quaysia is now a kingdom")
  expect listing_of(tab, "Quaysia").now == "a kingdom of 151 sq ft"

  tab.type("Date", "14610")
  expect tab.texts(css(".tally")) == ["Rust: 9,295 of 13,476 sq ft"]
}

test "each stop of Next act gives the rank in the land's row, and never the same twice running" {
  set_time_limit(5m)
  tab = open_tab("/?scrape=1821-148-60")
  var last = "", ranks_of_yourope = List<Text>()
  while not tab.is_disabled("Next act") {
    tab.click("Next act")
    headline = headline_shown(tab)
    if headline.cut_text(" is now ") is (name, some(billed)) {
      row = listing_of(tab, name).now
      rank = row.cut_text(" of ").0
      expect billed.starts_with(rank) and headline != last
      if name == "Yourope" { ranks_of_yourope.push(rank) }
    }

    last = headline
  }

  expect ranks_of_yourope == ["a kingdom", "a continent", "an empire"]
  expect tab.texts(css(".date, .tally")) == ["1 January 1994", "Rust: 9,521 of 13,476 sq ft"]
  expect listing_of(tab, "Yourope").now == "an empire of 1,096 sq ft"
}

test "Previous act goes back through the stops that Next act made" {
  tab = open_tab("/?scrape=1821-148-60")
  tab.click("Next act")
  expect tab.texts(css(".date")) == ["4 July 1959"]
  tab.click("Next act")
  expect tab.has_text(css(".headline"), "Introducing Sri Anchor")
  tab.click("Previous act")
  expect tab.texts(css(".date")) == ["4 July 1959"]
}

test "Yourope is billed as an empire on the day that it becomes one" {
  set_time_limit(120s)
  (link, day) = each(("3051-193-55", day_of(1976, 8, 11)), ("6952-33-43", day_of(1993, 7, 12)))
  tab = open_tab("/?scrape={link}")
  expect not headline_on(tab, day - 1).starts_with("Yourope is now an empire")
  expect listing_of(tab, "Yourope").now.starts_with("a continent")
  headline = headline_on(tab, day)
  expect listing_of(tab, "Yourope").now.starts_with("an empire")
  expect headline == "Yourope is now an empire on which the paint never sets"
}

test "an empire that's reached as a dry dock begins, and cut down the next day, waits to be billed" {
  set_time_limit(120s)
  tab = open_tab("/?scrape=2033-28-22")
  top_billing = "an empire on 8 March 1965"
  for (day, now) in [
    (day_of(1965, 3, 8), "an empire of 1,000 sq ft"),
    (day_of(1965, 3, 9), "a continent of 993 sq ft"),
  ] {
    expect headline_on(tab, day).starts_with("The known world will now drown")
    expect listing_of(tab, "Yourope") == Listing { now, top_billing }
  }

  for (day, news) in [
    (day_of(1967, 9, 28), "Sri Anchor rises again"),
    (day_of(1967, 9, 29), "Yourope is now an empire"),
  ] {
    expect headline_on(tab, day).starts_with(news)
    expect listing_of(tab, "Yourope").top_billing == top_billing
  }
}
