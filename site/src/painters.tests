// Page tests of what the camera shows in dry dock.
import test_tabs { BrowserTab, css, open_tab, wait }
import ./helpers { go_to, is_wholly_in_frame, shows_whole_ship }
import ./rules/calendar { Day, day_of }
import ./rules/docks { days_in_dock, dock_days }

with test_tabs

fn settle_on(tab: BrowserTab, day: Day) {
  go_to(tab, day)
  wait(1s)
}

// Whether both men and the brush are wholly inside the frame.
fn shows_painters(tab: BrowserTab) -> Bool {
  tab.count(css(".painter, .brush")) == 3 and is_wholly_in_frame(tab, ".painter, .brush")
}

test "a phone shows two men and one brush early, midway and late in the first dry dock" {
  set_time_limit(120s)
  tab = open_tab("/")
  tab.resize(390, 800)
  for day in [day_of(1965, 3, 18), day_of(1965, 4, 16), day_of(1965, 5, 17)] {
    settle_on(tab, day)
    expect tab.has_text(css(".headline"), "two men, one brush") and shows_painters(tab)
  }
}

test "the painters are in a phone's frame on every day of a drag, with no time to settle" {
  set_time_limit(5m)
  tab = open_tab("/")
  tab.resize(390, 800)
  for day in dock_days[0]..dock_days[0] + days_in_dock {
    tab.type("Date", "{day}")
    expect shows_painters(tab)
  }
}

test "stepping into any dry dock, from either side, finds the painters" {
  set_time_limit(120s)
  tab = open_tab("/")
  tab.resize(390, 800)
  for first in dock_days {
    for (from, button) in [(first - 1, "Next act"), (first + days_in_dock, "Previous act")] {
      settle_on(tab, from)
      tab.click(button)
      expect shows_painters(tab)
    }
  }
}

test "a phone keeps up with the painters while the show plays" {
  set_time_limit(5m)
  tab = open_tab("/")
  tab.resize(390, 800)
  tab.set_frame_rate(10)
  settle_on(tab, dock_days[1] - 5)
  tab.click("Play")
  var sightings = 0
  for _ in 0..32 {
    wait(100ms)
    if tab.has_text(css(".headline"), "two men, one brush") {
      expect shows_painters(tab)
      sightings += 1
    }
  }

  expect sightings >= 25
}

test "a scrape in dry dock has the camera until the painters cover it and take the headline back" {
  set_time_limit(120s)
  tab = open_tab("/?scrape={dock_days[0] + 5}-200-40")
  tab.resize(390, 800)
  settle_on(tab, dock_days[0] + 79)
  expect tab.has_text(css(".headline"), "two men, one brush") and shows_painters(tab)

  settle_on(tab, dock_days[0] + 6)
  ring = tab.bounding_box(css(".ring"))
  expect tab.has_text(css(".headline"), "Introducing Yourope")
  expect ring.x > 0.0 and ring.x + ring.width < 390.0
}

test "the visitor can move the picture off the painters, until the date changes" {
  set_time_limit(120s)
  tab = open_tab("/")
  tab.resize(390, 800)
  settle_on(tab, day_of(1965, 4, 16))
  tab.point_at(css(".stage"), 340.0, 200.0)
  tab.pointer_down()
  tab.point_at(css(".stage"), 40.0, 200.0)
  tab.pointer_up()
  wait(2s)
  expect not shows_painters(tab)
  tab.press_in("Date", "shift+right")
  expect shows_painters(tab)
}

test "the camera follows the painters at whatever scale the visitor chose" {
  set_time_limit(120s)
  tab = open_tab("/")
  tab.resize(390, 800)
  settle_on(tab, dock_days[2] + 40)
  for (button, scale) in [("Zoom in", 4.6), ("Zoom in", 5.0), ("Show all", 1.0)] {
    tab.click(button)
    wait(1s)
    for days_in in [0, 20, 79] {
      settle_on(tab, dock_days[2] + days_in)
      (ship, frame) = (tab.bounding_box(css(".ship")), tab.bounding_box(css(".stage")))
      expect (ship.width - scale * frame.width).abs() < 1.0 and shows_painters(tab)
    }
  }
}

test "a wide screen shows the whole ship in dry dock, and doesn't follow when it's zoomed" {
  set_time_limit(120s)
  tab = open_tab("/")
  tab.resize(1440, 900)
  for days_in in [0, 79] {
    settle_on(tab, dock_days[0] + days_in)
    expect shows_whole_ship(tab) and shows_painters(tab)
  }

  tab.click("Zoom in")
  wait(1s)
  zoomed = tab.bounding_box(css(".ship"))
  settle_on(tab, dock_days[0] + 10)
  expect tab.bounding_box(css(".ship")) == zoomed
}
