// Page tests that no button stands in front of the act.
import test_tabs { BoundingBox, BrowserTab, css, wait }
import ./helpers { open_at, yourope }
import ./rules/coast { centre_of }
import ./rules/sketches { steel }

with test_tabs

fn middle_of(box: BoundingBox) -> BoundingBox {
  BoundingBox { x: box.x + box.width / 2.0, y: box.y + box.height / 2.0, width: 1.0, height: 1.0 }
}

test "a scrape at the foot of the bow is behind no button, and Zoom in can still be pressed" {
  set_time_limit(120s)
  (scrape, width, height) =
    each(("3000-212-66", 320, 700), ("3000-212-66", 768, 1024), ("3000-214-65", 360, 800))
  tab = open_at("/?scrape={scrape}", width, height, has_touch: true)
  (frame, buttons) = (tab.bounding_box(css(".stage")), tab.bounding_boxes(css("button")))
  for part in [tab.bounding_box(css(yourope)), middle_of(tab.bounding_box(css(".ring")))] {
    expect frame.overlaps(part) and not buttons.any(button => button.overlaps(part))
  }

  before = tab.bounding_box(css(".ship")).width
  tab.tap("Zoom in")
  wait(1s)
  expect tab.bounding_box(css(".ship")).width > 1.9 * before
}

// The ring can be on any foot, and the camera isn't always on the ring. So no foot may be hidden.
fn feet_behind_buttons(tab: BrowserTab) -> Int {
  ship = tab.bounding_box(css(".ship"))
  buttons = tab.bounding_boxes(css("button")).filter(button => button.overlaps(ship))
  scale = ship.width / 2580.0
  steel.count(cell => {
    at = centre_of(cell)
    (x, y) = (ship.x + scale * F64(at.x + 90 - 5), ship.y + scale * F64(at.y + 222 - 5))
    foot = BoundingBox { x, y, width: 10.0 * scale, height: 10.0 * scale }
    buttons.any(button => button.overlaps(foot))
  })
}

const widths = [320, 344, 360, 390, 480, 600, 700, 701, 768, 844, 900, 960, 1100, 1440, 2560]

test "at any width, no button hides a foot of the hull, wherever the camera turns by itself" {
  set_time_limit(5m)

  // The camera is on the bow, on the stern, and then on Yourope while the ring is elsewhere.
  address =
    each("/?scrape=3000-212-66", "/?on=1957-05-29", "/?scrape=598-46-13&on=1988-11-28&conquests=1")
  tab = open_at(address, 1440, 900, has_touch: true)
  for width in widths {
    tab.resize(width, 900)
    wait(1s)
    expect (width, feet_behind_buttons(tab)) == (width, 0)
  }
}

test "at any width, the zoom's buttons keep their size, and are clear of the slider and its notices" {
  set_time_limit(120s)
  tab = open_at("/?scrape=14000-120-52", 1440, 900, has_touch: true)
  for width in widths {
    tab.resize(width, 900)
    (poster, below) = (tab.bounding_box(css(".poster")), tab.bounding_box(css(".timeline")))
    buttons = tab.bounding_boxes(css(".stage button"))
    expect buttons.map(button => (button.width.round(), button.height.round()))
      == List.filled(3, (32.0, 32.0))
    expect buttons.all(
      button => button.x + button.width < poster.x + poster.width and not button.overlaps(below)
    )
  }
}
