// Page tests of the visitor's one scrape.
import test_tabs { BrowserTab, css, open_tab, wait }

with test_tabs

fn click_hull(tab: BrowserTab, x: F64, y: F64) {
  tab.point_at(css(".ship"), x, y)
  tab.pointer_down()
  tab.pointer_up()
}

fn poster_on(tab: BrowserTab, day: Int) -> (Text?, List<Text>) {
  tab.type("Date", "{day}")
  (tab.attribute(css(".coast"), "d"), tab.texts(css(".headline, .causes li, .place-name, .tally")))
}

test "a scrape founds Yourope where and when it's made, and changes nothing earlier" {
  set_time_limit(120s)
  tab = open_tab("/")
  (eve, end) = (poster_on(tab, 499), poster_on(tab, 14_610))
  tab.type("Date", "500")
  tab.click("Make your one scrape")
  click_hull(tab, 500.0, 420.0)

  expect tab.address() == "/?scrape=500-50-42"
  expect tab.texts(css(".headline")) == ["Introducing Yourope a volunteer from the audience"]
  expect tab.has_text(css(".causes"), "16 May 1955: Member of public seen near hull with key.")
  expect tab.has_text(css(".patter"), "Your scrape, Yourope, is a speck of 4 sq ft.")
  expect poster_on(tab, 499) == eve and tab.has_text(css(".patter"), "not until 16 May 1955")
  expect poster_on(tab, 14_610) != end and tab.has_text(css(".patter"), "is an empire of")

  // There's no second scrape, but the first can be taken back.
  click_hull(tab, 1200.0, 520.0)
  expect tab.address() == "/?scrape=500-50-42"
  tab.click("Take back your scrape")
  expect poster_on(tab, 14_610) == end and tab.address() == "/"
}

test "a scraped date looks the same however it's reached, whatever scrapes were tried before" {
  set_time_limit(5m)
  days = [500, 4123, 4400, 14_610]
  friend = open_tab("/?scrape=500-50-42")
  expected = days.map(day => poster_on(friend, day))

  tab = open_tab("/?scrape=300-120-30")
  expect days.all(day => not expected.has(poster_on(tab, day)))
  tab.click("Take back your scrape")
  tab.type("Date", "500")
  tab.click("Make your one scrape")
  click_hull(tab, 500.0, 420.0)
  expect days.reversed().map(day => poster_on(tab, day)) == expected.reversed()
  tab.reload()
  expect days.map(day => poster_on(tab, day)) == expected
}

test "a click that misses the hull, or comes after a change of heart, doesn't use the scrape" {
  set_time_limit(120s)
  tab = open_tab("/")
  click_hull(tab, 1200.0, 520.0)
  tab.click("Make your one scrape")
  click_hull(tab, 700.0, -100.0)
  expect tab.is_visible("Think better of it")
  tab.press("escape")
  click_hull(tab, 1200.0, 520.0)
  tab.click("Make your one scrape")
  tab.click("Think better of it")
  click_hull(tab, 1200.0, 520.0)
  expect tab.address() == "/" and tab.is_visible("Make your one scrape")
}

test "dragging the zoomed ship doesn't scrape it, and a click then lands where it's aimed" {
  set_time_limit(120s)
  tab = open_tab("/")
  tab.click("Zoom in")
  wait(1s)
  tab.click("Make your one scrape")
  tab.point_at(css(".ship"), 1400.0, 300.0)
  tab.pointer_down()
  tab.point_at(css(".ship"), 1200.0, 300.0)
  tab.pointer_up()
  wait(2s)
  expect tab.address() == "/"
  click_hull(tab, 1500.0, 200.0)
  expect tab.address() == "/?scrape=11057-150-20"
}

test "a scrape can be made from the keyboard, and stops the show" {
  set_time_limit(120s)
  tab = open_tab("/")
  tab.click("Play")
  tab.click("Make your one scrape")
  for key in ["up", "up", "left", "enter"] { tab.press(key) }
  expect tab.address().ends_with("-118-32") and tab.is_visible("Play")
}

test "the keyboard can scrape a spot that's one foot from where it starts" {
  set_time_limit(120s)
  tab = open_tab("/")
  tab.click("Make your one scrape")
  for key in ["shift+right", "shift+down", "enter"] { tab.press(key) }
  expect tab.address() == "/?scrape=11057-121-37"
}

fn crosshairs(tab: BrowserTab) -> (Int, Int) {
  shift = tab.attribute(css(".reticle"), "transform") else panic("the crosshairs have no place")
  numbers = shift.replace("translate(", "").replace(")", "").split(' ').list()
  feet = numbers.map(word => (word.to_int() else panic("not a number")) / 10)
  (feet[0], feet[1])
}

test "the keyboard can scrape odd and even spots alike, out to each corner of the hull" {
  set_time_limit(5m)
  (column, row) = each((1, 4), (238, 1), (28, 68), (207, 68), (15, 35), (227, 44))
  tab = open_tab("/")
  tab.type("Date", "0")
  tab.click("Make your one scrape")
  tab.press("enter")
  while crosshairs(tab) != (column, row) {
    from = crosshairs(tab)
    if from.0 != column {
      tab.press(if from.0 < column { "shift+right" } else { "shift+left" })
    }

    if from.1 != row {
      tab.press(if from.1 < row { "shift+down" } else { "shift+up" })
    }

    to = crosshairs(tab)
    expect (to.0 - column).abs() + (to.1 - row).abs()
      < (from.0 - column).abs() + (from.1 - row).abs()
  }

  tab.press("enter")
  expect tab.address() == "/?scrape=0-{column}-{row}"
}

test "a link opens at its scrape, and a mangled link is ignored" {
  set_time_limit(120s)
  tab = open_tab("/?scrape=4000-84-40")
  expect tab.value("Date") == "4000"
  expect tab.texts(css(".headline"))
    == ["Quaysia takes a direct hit and, being rust, feels nothing"]
  expect tab.has_text(css(".patter"), "You scraped rust, which founds nothing.")

  mangled = open_tab("/?scrape=4000-0-0")
  expect mangled.is_visible("Make your one scrape")
}

test "nothing that a visitor does at random breaks the page" {
  set_time_limit(120s)
  open_tab("/").run_random_steps(30)
}
