// Page tests of where the camera looks at sea. painters.tests has those for dry dock.
import test_tabs { BrowserTab, css, open_tab, wait }

with test_tabs

fn open_phone(address: Str) -> BrowserTab {
  tab = open_tab(address)
  tab.resize(390, 800)
  wait(1s)
  tab
}

fn is_in_frame(tab: BrowserTab, selector: Str) -> Bool {
  (frame, part) = (tab.bounding_box(css(".stage")), tab.bounding_box(css(selector)))
  frame.x < part.x + part.width / 2.0 < frame.x + frame.width
    and frame.y < part.y + part.height / 2.0 < frame.y + frame.height
}

test "a phone turns to the act that returns when a scrape is taken back" {
  set_time_limit(120s)
  tab = open_phone("/?scrape=1244-220-20")
  tab.click("Take back your scrape")
  wait(1s)
  expect tab.has_text(css(".headline"), "Introducing Tugoslavia")
  expect is_in_frame(tab, ".ring")
}
