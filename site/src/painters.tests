// Page tests of what the camera shows in dry dock.
import test_tabs { BrowserTab, css, open_tab, wait }
import ./rules/calendar { Day, day_of }

with test_tabs

fn open_phone(address: Str) -> BrowserTab {
  tab = open_tab(address)
  tab.resize(390, 800)
  tab
}

fn settle_on(tab: BrowserTab, day: Day) {
  tab.type("Date", "{day}")
  wait(1s)
}

// Whether both men and the brush are wholly inside the frame.
fn shows_painters(tab: BrowserTab) -> Bool {
  frame = tab.bounding_box(css(".stage"))
  parts = tab.bounding_boxes(css(".painter, .brush"))
  parts.size == 3
    and parts.all(
      part => frame.x <= part.x
        and part.x + part.width <= frame.x + frame.width
        and frame.y <= part.y
        and part.y + part.height <= frame.y + frame.height
    )
}

test "a phone shows two men and one brush early, midway and late in the first dry dock" {
  set_time_limit(120s)
  tab = open_phone("/")
  for day in [day_of(1965, 3, 18), day_of(1965, 4, 16), day_of(1965, 5, 17)] {
    settle_on(tab, day)
    expect tab.has_text(css(".headline"), "two men, one brush") and shows_painters(tab)
  }
}
