// Page tests of where the camera looks at sea. painters.tests has those for dry dock.
import test_tabs { BrowserTab, css, open_tab, wait }
import ./helpers {
  date_shown, headline_shown, is_in_frame, is_wholly_in_frame, open_at, shows_whole_ship, switch,
  yourope,
}
import ./rules/docks { dock_days }

with test_tabs

test "on a phone the poster fits, and the camera turns to the act" {
  set_time_limit(120s)
  tab = open_tab("/")
  tab.resize(390, 800)
  for day in ["162", "1244"] {
    tab.type("Date", day)
    wait(1s)
    ring = tab.bounding_box(css(".ring"))
    expect ring.x > 0.0 and ring.x + ring.width < 390.0 and ring.width > 45.0
    expect not tab.overflows_horizontally(css("html"))
  }
}

test "on a wide screen the whole ship is in the frame" {
  set_time_limit(120s)
  tab = open_tab("/")
  tab.resize(1440, 900)
  wait(1s)
  expect shows_whole_ship(tab)
}

test "a phone turns to the act that returns when a scrape is taken back" {
  set_time_limit(120s)
  tab = open_tab("/?scrape=1244-220-20")
  tab.resize(390, 800)
  wait(1s)
  tab.click("Take back your scrape")
  wait(1s)
  expect tab.has_text(css(".headline"), "Introducing Tugoslavia")
  expect is_in_frame(tab, ".ring")
}

fn shows_the_act(tab: BrowserTab) -> Bool {
  wait(1s)
  is_in_frame(tab, if tab.count(css(".ring")) > 0 { ".ring" } else { ".starring" })
}

test "a phone shows whatever has the headline, even if no act has opened to put it there" {
  set_time_limit(5m)

  // A scrape on new paint is held over as the largest land, until an old one overtakes it.
  (dock, link) = each((0, "4186-232-16"), (1, "8446-180-48"), (2, "11634-61-35"))
  tab = open_tab("/?scrape={link}")
  tab.resize(390, 800)
  wait(1s)
  var headlines = Set<Text>()
  for days in 220..=430 by 30 {
    tab.type("Date", "{dock_days[dock] + days}")
    expect shows_the_act(tab)
    _ = headlines.add(headline_shown(tab))
  }

  tab.click("Take back your scrape")
  expect shows_the_act(tab) and headlines.size >= 3
}

test "the keyboard's crosshairs can be seen when a narrow screen was showing the stern" {
  set_time_limit(120s)
  tab = open_tab("/")
  tab.resize(390, 800)
  wait(1s)
  tab.type("Date", "1244")
  wait(1s)
  tab.click("Make your one scrape")
  tab.press("left")
  expect is_in_frame(tab, ".reticle")
}

test "wherever the keys take the crosshairs, at any zoom, they stay in a frame that's full" {
  set_time_limit(5m)
  (width, zooms) = each((390, 0), (390, 1), (1440, 1), (1440, 3))
  tab = open_tab("/")
  tab.resize(width, 800)
  tab.type("Date", "162")
  wait(1s)
  for _ in 0..zooms {
    tab.click("Zoom in")
    wait(1s)
  }

  chosen = tab.bounding_box(css(".ship")).width
  tab.click("Make your one scrape")
  for (key, presses) in [("enter", 1), ("down", 16), ("up", 30), ("left", 59)] {
    for _ in 0..presses { tab.press(key) }
    (ship, frame) = (tab.bounding_box(css(".ship")), tab.bounding_box(css(".stage")))
    expect is_in_frame(tab, ".reticle") and (ship.width - chosen).abs() < 1.0
    expect ship.x < frame.x + 1.0 and ship.y < frame.y + 1.0
    expect ship.y + ship.height > frame.y + frame.height - 1.0
  }
}

test "the switch turns a phone to Yourope, until the next act turns it" {
  set_time_limit(120s)
  tab = open_tab("/?scrape=598-46-13")
  tab.resize(390, 800)
  wait(1s)
  tab.type("Date", "11057")
  expect shows_the_act(tab) and not is_in_frame(tab, yourope)
  tab.click(switch)
  tab.press_in("Date", "shift+right")
  wait(1s)
  expect is_in_frame(tab, yourope)

  // Sri Anchor makes her debut at the far end of the ship.
  for day in ["2271", "11057"] {
    tab.type("Date", day)
    expect shows_the_act(tab) and not is_in_frame(tab, yourope)
  }

  // This time, the camera has yet to turn to the act.
  tab.click(switch)
  tab.type("Date", "162")
  tab.type("Date", "11057")
  tab.click(switch)
  wait(1s)
  expect is_in_frame(tab, yourope)
}

test "turning the switch off moves nothing, and the next act then turns the picture" {
  set_time_limit(120s)
  tab = open_at("/?scrape=598-46-13&on=1984-04-10", 390, 800)
  expect not is_in_frame(tab, yourope)
  tab.click(switch)
  wait(1s)
  expect is_in_frame(tab, yourope)

  on_yourope = tab.bounding_box(css(".ship"))
  tab.click(switch)
  wait(2s)
  expect tab.bounding_box(css(".ship")) == on_yourope

  tab.click("Next act")
  wait(1s)
  expect date_shown(tab) == "10 October 1984"
  expect headline_shown(tab).starts_with("Quaysia meets Bargentina")
  expect is_in_frame(tab, ".ring") and tab.bounding_box(css(".ship")) != on_yourope
}

test "a switch that's turned on at a wide screen shows all of Yourope once the window is narrowed" {
  set_time_limit(120s)
  tab = open_at("/?scrape=598-46-13&on=1984-04-10", 1440, 900)
  tab.click(switch)
  wait(1s)
  expect shows_whole_ship(tab)
  tab.resize(390, 800)
  wait(1s)
  expect is_wholly_in_frame(tab, yourope)
}

test "the switch moves nothing while Yourope has no rust, or on a wide screen" {
  set_time_limit(120s)
  (width, day) = each((390, 597), (390, 4164), (1440, 11_057))
  tab = open_tab("/?scrape=598-46-13")
  tab.resize(width, 900)
  tab.type("Date", "{day}")
  wait(1s)
  tab.click("Zoom in")
  wait(1s)
  before = tab.bounding_box(css(".ship"))
  tab.click(switch)
  wait(1s)
  expect tab.bounding_box(css(".ship")) == before
}

test "in dry dock the switch turns a phone to Yourope, and the painters have it back the next day" {
  set_time_limit(120s)
  tab = open_tab("/?scrape=0-170-40")
  tab.resize(390, 800)
  wait(1s)
  tab.type("Date", "{dock_days[1] + 10}")
  tab.click(switch)
  wait(1s)
  expect is_in_frame(tab, yourope) and not is_in_frame(tab, ".brush")
  tab.press_in("Date", "shift+right")
  expect is_in_frame(tab, ".brush")
}
