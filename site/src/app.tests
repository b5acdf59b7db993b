import test_tabs { BrowserTab, css, open_tab, wait }
import ./helpers { lands_listed }

with test_tabs

test "returning to a date shows the same coastlines" {
  tab = open_tab("/")
  tab.type("Date", "3652")
  expect tab.texts(css(".date")) == ["1 January 1964"]
  coast = tab.attribute(css(".coast"), "d")
  for elsewhere in ["14610", "0", "4100"] {
    tab.type("Date", elsewhere)
    expect tab.attribute(css(".coast"), "d") != coast
    tab.type("Date", "3652")
    expect tab.attribute(css(".coast"), "d") == coast
  }
}

test "the page opens on the hemispheres, with both quays in the log" {
  tab = open_tab("/")
  expect tab.texts(css(".headline")) == ["Two hemispheres will now touch, without a net"]
  expect tab.texts(css(".causes li")) == [
    "Ship's log, 3 February 1955: Bumped quay. Soup for lunch.",
    "Ship's log, 17 January 1956: Bumped other quay. Same soup for lunch.",
  ]
}

test "dry dock drowns the world from the stern, and the old lands come back" {
  tab = open_tab("/")
  tab.type("Date", "4083")
  expect tab.count(css(".land")) == 8 and tab.count(css(".dry-dock")) == 0

  // Forty days in, the painters are amidships, past Tugoslavia, Ladelaide and Quaysia.
  tab.type("Date", "4123")
  expect tab.texts(css(".headline")) == ["The known world will now drown two men, one brush"]
  expect tab.attribute(css(".newest"), "width") == "1200"
  expect tab.count(css(".coat-0")) == 1 and tab.count(css(".newest.coat-1")) == 1
  expect tab.count(css(".land")) == 5 and tab.count(css(".dry-dock")) == 1

  tab.type("Date", "4164")
  expect tab.count(css(".land")) == 0 and tab.attribute(css(".coast"), "d") == ""
  expect tab.texts(css(".causes li"))
    == ["Ship's log, 27 May 1965: Painted over it. Kippers for lunch."]

  tab.type("Date", "4400")
  expect tab.texts(css(".headline")) == ["Quaysia rises again by popular demand"]
  expect tab.count(css(".land")) == 8
}

test "the acts can be stepped through from the launch to the finale" {
  set_time_limit(5m)
  tab = open_tab("/")
  tab.click("Back to the launch")
  expect tab.texts(css(".date")) == ["1 January 1954"] and tab.is_disabled("Previous act")
  tab.click("Next act")
  expect tab.texts(css(".headline")) == ["Introducing New Champagne a nation in miniature"]
  tab.click("Previous act")
  expect tab.texts(css(".headline")) == ["Not one speck of rust for a strictly limited season"]

  while not tab.is_disabled("Next act") {
    tab.click("Next act")
    expect tab.count(css(".headline .face")) == 2 and tab.count(css(".causes li")) > 0
  }

  expect tab.texts(css(".date")) == ["1 January 1994"]
  expect tab.texts(css(".headline")) == ["Antiquaysia takes a bow the greatest rust on earth"]
}

test "the tally counts the bottle's two square feet on the day that it breaks" {
  tab = open_tab("/")
  tab.type("Date", "161")
  expect tab.has_text(css(".tally"), "Rust: 0 of")
  tab.press_in("Date", "shift+right")
  expect tab.texts(css(".date")) == ["12 June 1954"] and tab.has_text(css(".tally"), "Rust: 2 of")
}

test "arrow keys move by thirty days, and stop at the launch" {
  tab = open_tab("/")
  tab.type("Date", "10")
  tab.press_in("Date", "left")
  expect tab.value("Date") == "0"
  tab.press_in("Date", "right")
  expect tab.value("Date") == "30"
}

test "the show plays until it's paused, dragged or over, and then starts again" {
  tab = open_tab("/")
  tab.set_frame_rate(5)
  tab.click("Play")
  wait(1s)
  tab.click("Pause")
  paused_on = tab.value("Date")
  wait(1s)
  expect tab.value("Date") == paused_on and tab.texts(css(".date")) != ["10 April 1984"]

  tab.click("Play")
  tab.type("Date", "14590")
  wait(1s)
  expect tab.value("Date") == "14590"

  tab.click("Play")
  wait(2s)
  expect tab.value("Date") == "14610"
  tab.click("Play")
  expect tab.has_text(css(".date"), "January 1954") and tab.is_visible("Pause")
}

test "the show doesn't play past a scrape that has the poster for only a day" {
  set_time_limit(120s)
  tab = open_tab("/?scrape=4083-120-50")
  tab.set_frame_rate(10)
  tab.type("Date", "4075")
  tab.click("Play")
  wait(1s)
  expect tab.texts(css(".headline")) == ["Introducing Yourope a volunteer from the audience"]
}

test "the act is pointed out on the hull, and its place is named" {
  tab = open_tab("/")
  expect tab.attribute(css(".ring"), "transform") == "translate(1100 380)"

  tab.type("Date", "650")
  expect tab.has_text(css(".headline"), "The daring Cape of Mild Hope")
  expect tab.texts(css(".place-name")) == ["Cape of Mild Hope", "Quaysia", "New Champagne"]

  tab.type("Date", "1430")
  expect tab.has_text(css(".headline"), "Quaysia is now a continent")
    and tab.count(css(".ring")) == 0
  expect tab.attribute(css(".starring"), "d") == tab.attribute(css("[data-land='1']"), "d")
}

test "pointing at a shore gives the incident that founded it" {
  set_time_limit(120s)
  tab = open_tab("/")
  tab.type("Date", "398")
  tab.point_at(css(".ship"), 860.0, 380.0)
  expect tab.texts(css(".plaque p"))
    == ["Quaysia, a speck of 8 sq ft", "Founded 3 February 1955: Bumped quay. Soup for lunch."]
  expect tab.attribute(css(".scene"), "transform") == "translate(880 400)"

  tab.point_at(css(".ship"), 1200.0, 300.0)
  expect tab.count(css(".plaque")) == 0

  tab.type("Date", "4200")
  tab.point_at(css(".ship"), 860.0, 380.0)
  expect tab.has_text(css(".plaque"), "Quaysia, drowned under paint")
  tab.hover("Play")
  expect tab.count(css(".plaque")) == 0
}

test "a finger or the arrow keys can point too" {
  set_time_limit(120s)
  tab = open_tab("/")
  tab.finger_down(css(".ship"), 540.0, 440.0)
  tab.finger_up()
  expect tab.has_text(css(".plaque"), "Founded 8 September 1970: Barge. Corned beef for lunch.")

  for _ in 0..15 { tab.press_in(css(".hull-control"), "right") }
  expect tab.attribute(css(".reticle"), "transform") == "translate(840 440)"
  expect tab.has_text(css(".plaque"), "Bumped quay.")
}

test "the company lists the damage so far, and each date goes back to its debut" {
  tab = open_tab("/?scrape=300-120-30")
  tab.type("Date", "0")
  expect tab.is_visible("Nothing to report.")

  tab.type("Date", "746")
  expect lands_listed(tab) == ["New Champagne", "Yourope", "Quaysia", "Antiquaysia"]

  tab.click("12 June 1954")
  expect tab.has_text(css(".headline"), "Introducing New Champagne")
  expect tab.texts(css(".gazetteer td")) == [
    "12 June 1954",
    "Ship named, belatedly. Bottle broke at third attempt. Sandwiches for lunch.",
    "New Champagne",
    "a speck of 2 sq ft",
    "a kingdom on 5 March 1973",
  ]
}

test "the quay's graze is drawn where the log has it, eight feet long" {
  tab = open_tab("/")
  tab.type("Date", "398")
  path = tab.attribute(css("[data-land='1']"), "d") else panic("Quaysia isn't drawn")
  numbers = path
    .replace("M", "")
    .replace("Z", "")
    .replace("Q", " ")
    .split(' ')
    .list()
    .map(word => word.to_int() else panic("not a number"))
  (xs, ys) = (numbers.filter(number => number > 600), numbers.filter(number => number <= 600))
  expect xs.min() == 836 and xs.max() == 914 and ys.min() == 396 and ys.max() == 404
  expect (tab.attribute(css(".coast"), "d") else "").contains(path)
}

// Reads the wood type letter by letter, where other tests read what a screen reader is given.
fn printed_lines(tab: BrowserTab) -> List<Text> {
  var lines = List<Text>()
  for line in 1..=tab.count(css(".headline .face")) {
    letters = ".headline svg > g:nth-child({line}) .face use"
    var text = ""
    for i in 1..=tab.count(css(letters)) {
      link = tab.attribute(css("{letters}:nth-child({i})"), "href") else panic("no letter is named")
      expect tab.count(css(".type-case {link}")) == 1
      text.push(u8(link.replace("#letter-", "").to_int() else panic("{link} isn't a letter")))
    }

    lines.push(text)
  }

  lines
}

test "the wood type spells out the headline, and changes with it" {
  set_time_limit(120s)
  tab = open_tab("/")
  expect printed_lines(tab) == ["TWO HEMISPHERES WILL NOW TOUCH,", "* WITHOUT A NET *"]
  tab.type("Date", "4400")
  expect printed_lines(tab) == ["QUAYSIA RISES AGAIN", "* BY POPULAR DEMAND *"]
  tab.resize(390, 800)
  expect printed_lines(tab) == ["QUAYSIA", "RISES AGAIN", "BY POPULAR DEMAND"]
}
