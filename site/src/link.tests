// Page tests of the link that shows a friend the bill.
import test_tabs { css, open_tab }
import ./helpers { bill_shown, date_shown, is_in_frame, open_at, switch, usurpers_bill, yourope }

with test_tabs

const boast = "/?scrape=598-46-13&on=1984-04-10&conquests=1"

test "the bill ends with a link to the scrape, the date and the switch" {
  set_time_limit(120s)
  tab = open_tab("/?scrape=598-46-13")
  tab.type("Date", "11057")
  expect tab.attribute("Show a friend", "href") == "/?scrape=598-46-13&on=1984-04-10"
  tab.click(switch)
  expect tab.attribute("Show a friend", "href") == boast
  tab.type("Date", "4164")
  expect bill_shown(tab) == ["Nothing to pay."]
  expect tab.attribute(css(".invoice > :last-child"), "href")
    == "/?scrape=598-46-13&on=1965-05-27&conquests=1"
}

test "a friend's phone opens on that date and bill, with Yourope hatched and in the picture" {
  set_time_limit(120s)
  tab = open_at(boast, 390, 800)
  expect date_shown(tab) == "10 April 1984" and bill_shown(tab) == usurpers_bill
  expect tab.is_checked(switch) and tab.count(css(".seized")) == 5
  (frame, land) = (tab.bounding_box(css(".stage")), tab.bounding_box(css(yourope)))
  expect frame.x < land.x and land.x + land.width < frame.x + frame.width
  expect not tab.overflows_horizontally(css("html"))

  tab.click("Take back your scrape")
  expect date_shown(tab) == "10 April 1984" and tab.address() == "/"
  expect tab.count(css(".invoice, .seized, .occupied-name, .conquests")) == 0
}

test "a link into dry dock shows a phone Yourope, and without the switch, the painters" {
  set_time_limit(120s)
  link = "/?scrape=0-170-40&on=1976-09-16"
  expect is_in_frame(open_at("{link}&conquests=1", 390, 800), yourope)
  expect is_in_frame(open_at(link, 390, 800), ".brush")
}

test "a date works without a scrape, and before the scrape's day" {
  set_time_limit(120s)
  (address, date) = each(
    ("/?on=1965-04-05", "5 April 1965"),
    ("/?scrape=598-46-13&on=1954-01-01", "1 January 1954"),
  )
  tab = open_tab(address)
  expect date_shown(tab) == date and tab.count(css(".invoice")) == 0
}

test "a date that's mangled, or outside the forty years, is ignored" {
  set_time_limit(120s)
  tab = open_tab("/?scrape=598-46-13&on={each("1983-02-29", "1994-01-02", "1984-4-10")}")
  expect date_shown(tab) == "22 August 1955" and not tab.is_checked(switch)
}

test "the switch needs a scrape in the link, and making one there leaves the date alone" {
  set_time_limit(120s)
  (on, date) = each(("soup", "10 April 1984"), ("1965-04-05", "5 April 1965"))
  tab = open_tab("/?on={on}&conquests=1")
  expect date_shown(tab) == date
  tab.click("Make your one scrape")
  for key in ["up", "enter"] { tab.press(key) }
  expect date_shown(tab) == date and not tab.is_checked(switch)
  tab.reload()
  expect date_shown(tab) == date and not tab.is_checked(switch)
}

test "taking back a scrape leaves the date where it was dragged, and not where the link had it" {
  set_time_limit(120s)
  tab = open_tab(boast)
  tab.type("Date", "3652")
  tab.click("Take back your scrape")
  expect date_shown(tab) == "1 January 1964"
}

test "following your own link, and going Back and Forward, show what each address says" {
  set_time_limit(120s)
  tab = open_tab("/?scrape=598-46-13")
  tab.type("Date", "11057")
  tab.click(switch)
  tab.click("Show a friend")
  expect tab.address() == boast and date_shown(tab) == "10 April 1984" and tab.is_checked(switch)
  tab.back()
  expect date_shown(tab) == "22 August 1955" and not tab.is_checked(switch)
  tab.forward()
  expect bill_shown(tab) == usurpers_bill and tab.is_checked(switch)

  tab.click("Take back your scrape")
  tab.click("Make your one scrape")
  tab.back()
  expect date_shown(tab) == "22 August 1955" and tab.count(css(".aiming")) == 0
}

test "Back and Forward open their addresses, though both have the scrape's own day" {
  set_time_limit(120s)
  tab = open_tab("/?scrape=598-46-13")
  tab.click("Show a friend")
  for address in ["/?scrape=598-46-13", "/?scrape=598-46-13&on=1955-08-22"] {
    tab.type("Date", "11057")
    tab.click(switch)
    expect date_shown(tab) == "10 April 1984" and tab.is_checked(switch)
    if address.contains("&on=") { tab.forward() } else { tab.back() }
    expect tab.address() == address
    expect date_shown(tab) == "22 August 1955" and not tab.is_checked(switch)
  }
}
