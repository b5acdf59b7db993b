// Page tests of the list's last column, which says how far each land will go.
import test_tabs { css, in_row, open_tab, wait }
import ./helpers { Listing, go_to, lands_listed, listing_of }
import ./rules/calendar { day_of, last_day }

with test_tabs

const usurper = "/?scrape=598-46-13&on=1984-04-10"

test "the last column gives each land's highest rank, on a day that's behind or ahead" {
  tab = open_tab("/")
  expect tab.texts(css(".gazetteer th"))
    == ["Logged", "The mate's remarks", "Appearing as", "Now", "Top billing"]
  expect listing_of(tab, "Quaysia").top_billing == "an empire on 7 December 1964"
  expect listing_of(tab, "Antiquaysia").top_billing == "an empire on 14 November 1968"
  expect listing_of(tab, "Hispannerola").top_billing == "a duchy on 2 March 1981"
  expect listing_of(tab, "Portugoole")
    == Listing { now: "a kingdom of 370 sq ft", top_billing: "a continent on 28 March 1989" }
}

test "a land has its top billing while it's a speck, and keeps it under the paint" {
  tab = open_tab("/?on=1955-02-03")
  (champagne, quaysia) = ("a kingdom on 5 March 1973", "an empire on 7 December 1964")
  expect lands_listed(tab) == ["New Champagne", "Quaysia"]
  expect listing_of(tab, "New Champagne").now.starts_with("a speck")
  expect listing_of(tab, "New Champagne").top_billing == champagne
  expect listing_of(tab, "Quaysia") == Listing { now: "a speck of 8 sq ft", top_billing: quaysia }

  go_to(tab, day_of(1965, 5, 27))
  expect listing_of(tab, "New Champagne")
    == Listing { now: "drowned under paint", top_billing: champagne }
  expect listing_of(tab, "Quaysia") == Listing { now: "drowned under paint", top_billing: quaysia }

  go_to(tab, last_day)
  expect listing_of(tab, "Tapmania").top_billing == "a speck on 7 April 1992"
}

test "pressing the date stops the show on that day's poster, whatever has the headline" {
  tab = open_tab("/")
  tab.click("Play")
  tab.click(in_row("Quaysia", "7 December 1964"))
  expect tab.texts(css(".date")) == ["7 December 1964"] and tab.is_visible("Play")
  expect listing_of(tab, "Quaysia").now == "an empire of 1,000 sq ft"
  expect tab.has_text(css(".headline"), "Portugoole dives to the keel")
  tab.press_in("Date", "shift+left")
  expect listing_of(tab, "Quaysia").now == "a continent of 999 sq ft"
}

test "Yourope has a top billing, and spoils her neighbours' until the scrape is taken back" {
  set_time_limit(120s)
  tab = open_tab(usurper)
  expect listing_of(tab, "Yourope").top_billing == "an empire on 10 January 1969"
  expect listing_of(tab, "Tugoslavia").top_billing == "a continent on 24 January 1975"
  expect listing_of(tab, "Bargentina").top_billing == "a kingdom on 27 December 1974"
  expect listing_of(tab, "Ladelaide").top_billing == "never appears"
  expect listing_of(tab, "Hispannerola").top_billing == "never appears"
  expect tab.count(css(".top-billing button")) == lands_listed(tab).size - 2

  tab.click("Take back your scrape")
  expect listing_of(tab, "Bargentina").top_billing == "a continent on 30 March 1983"
  expect listing_of(tab, "Ladelaide").top_billing == "a kingdom on 15 November 1968"
}

test "a usurped land keeps its top billing, and a direct hit never appears" {
  set_time_limit(120s)
  expect listing_of(open_tab("/?scrape=4140-15-21&on=1994-01-01"), "Tugoslavia")
    == Listing { now: "nowhere to be seen", top_billing: "a kingdom on 3 September 1962" }
  expect listing_of(open_tab("/?scrape=4000-84-40"), "Yourope").top_billing == "never appears"
}

test "on the eve of a scrape the list is as with no scrape, and the next day it's spoilt" {
  set_time_limit(120s)
  (plain, tab) = (open_tab("/"), open_tab("/?scrape=4140-15-21"))
  go_to(plain, 4139)
  go_to(tab, 4139)
  expect tab.texts(css(".gazetteer td")) == plain.texts(css(".gazetteer td"))
  expect listing_of(tab, "Tugoslavia").top_billing.starts_with("a continent")
  go_to(tab, 4140)
  expect listing_of(tab, "Tugoslavia").top_billing == "a kingdom on 3 September 1962"
}

test "each date in the column leads to a poster on which the land has just got that rank" {
  set_time_limit(120s)
  tab = open_tab(usurper)
  for name in lands_listed(tab) {
    go_to(tab, last_day)
    (rank, some(date)) = listing_of(tab, name).top_billing.cut_text(" on ") else continue
    tab.click(in_row(name, css(".top-billing button")))
    expect tab.texts(css(".date")) == [date] and listing_of(tab, name).now.starts_with("{rank} of ")
    tab.press_in("Date", "shift+left")
    expect not listing_of(tab, name).now.starts_with(rank)
  }
}

test "a phone's card shows the whole top billing, and its date brings the poster into view" {
  set_time_limit(120s)
  tab = open_tab("/")
  tab.resize(390, 800)
  expect tab.texts(in_row("Antiquaysia", css(".top-billing"))) == ["an empire on 14 November 1968"]
  words = tab.bounding_box(in_row("Antiquaysia", css(".top-billing")))
  cell = tab.bounding_box(in_row("Antiquaysia", css("td:last-child")))
  expect cell.x <= words.x and words.x + words.width <= cell.x + cell.width <= 390.0
  expect not tab.overflows_horizontally(css("html"))

  tab.click(in_row("Locksembourg", css(".top-billing button")))
  wait(2s)
  expect 0.0 <= tab.bounding_box(css(".headline")).y < 400.0
}

test "at any width the whole list is in view, with no sideways scrolling" {
  set_time_limit(120s)
  tab = open_tab("/?scrape=598-46-13&on=1994-01-01")
  for width in [320, 390, 768, 769, 900, 1023, 1024, 1440] {
    tab.resize(width, 800)
    room = tab.bounding_box(css(".gazetteer")).width
    expect tab.bounding_box(css(".gazetteer table")).width <= room + 0.5
    expect not tab.overflows_horizontally(css("html, .gazetteer td"))
  }
}

const highest_first: List<Text> = [
  "Quaysia", "Antiquaysia", "Yourope", "Sri Anchor", "Tugoslavia", "Portugoole", "Dripoli",
  "New Champagne", "Bargentina", "Buoyhemia", "Pianotagonia", "Locksembourg", "Floerida",
  "Ladelaide", "Hispannerola",
]

test "the column sorts by rank and then by day, and a tie goes to the earlier incident either way" {
  tab = open_tab(usurper)
  tab.click("Top billing")
  expect lands_listed(tab) == highest_first[13..] + highest_first[..13].reversed()
  tab.click("Top billing")
  expect lands_listed(tab) == highest_first

  // The order stays as the date moves, among the lands that have been logged.
  go_to(tab, day_of(1958, 11, 4))
  expect lands_listed(tab)
    == ["Quaysia", "Antiquaysia", "Yourope", "Tugoslavia", "New Champagne", "Ladelaide"]
}

test "a phone can sort its cards by top billing" {
  set_time_limit(120s)
  tab = open_tab(usurper)
  tab.resize(390, 800)
  tab.type("Sort by", "Top billing, descending")
  expect lands_listed(tab) == highest_first
}

test "Yourope wins a tie with a land whose incident came after the scrape" {
  tab = open_tab("/?scrape=13267-35-43&on=1994-01-01")
  expect listing_of(tab, "Yourope").top_billing == listing_of(tab, "Gullgaria").top_billing
  for _ in 0..2 {
    tab.click("Top billing")
    expect lands_listed(tab).join(", ").contains("Yourope, Gullgaria")
  }
}

test "under Now, Yourope still comes after the lands that have her area" {
  tab = open_tab("/?scrape=300-120-30&on=1965-05-27")
  tab.click("Now")
  expect lands_listed(tab).size == 9 and lands_listed(tab).last() == "Yourope"
}

test "under Logged, a scrape comes after the incident of its day, whichever way the list runs" {
  tab = open_tab("/?scrape=398-120-50&on=1956-01-17")
  expect lands_listed(tab) == ["New Champagne", "Quaysia", "Yourope", "Antiquaysia"]
  tab.click("Logged")
  expect lands_listed(tab) == ["Antiquaysia", "Quaysia", "Yourope", "New Champagne"]
}
