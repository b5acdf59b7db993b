// Page tests that no button stands in front of the act.
import test_tabs { BoundingBox, BrowserTab, css, open_blank_tab, wait }

with test_tabs

fn open_at(address: Str, width: Int, height: Int) -> BrowserTab {
  tab = open_blank_tab()
  tab.add_touch_screen()
  tab.resize(width, height)
  tab.visit(address)
  wait(1s)
  tab
}

fn middle_of(box: BoundingBox) -> BoundingBox {
  BoundingBox { x: box.x + box.width / 2.0, y: box.y + box.height / 2.0, width: 1.0, height: 1.0 }
}

test "a scrape at the foot of the bow is behind no button, and Zoom in can still be pressed" {
  set_time_limit(120s)
  (scrape, width, height) =
    each(("3000-212-66", 320, 700), ("3000-212-66", 768, 1024), ("3000-214-65", 360, 800))
  tab = open_at("/?scrape={scrape}", width, height)
  (frame, buttons) = (tab.bounding_box(css(".stage")), tab.bounding_boxes(css("button")))
  for part in [
    tab.bounding_box(css("[data-land='17']")),
    middle_of(tab.bounding_box(css(".ring"))),
  ] {
    expect frame.overlaps(part) and not buttons.any(button => button.overlaps(part))
  }

  before = tab.bounding_box(css(".ship")).width
  tab.tap("Zoom in")
  wait(1s)
  expect tab.bounding_box(css(".ship")).width > 1.9 * before
}
