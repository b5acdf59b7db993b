// Page tests that what the ring of lights points out isn't hidden behind the rest of the picture.
import test_tabs { BrowserTab, css, open_tab, wait }
import ./rules/docks { days_in_dock, dock_days }
import ./rules/places { limelight }
import ./rules/voyage { Voyage }

with test_tabs

// Counts the solid shapes that are drawn after the rust, and whose boxes hold the ring's centre.
// The pin that marks a cape's tip is meant to be there.
fn shapes_in_the_way(tab: BrowserTab, selector: Str) -> Int {
  ring = tab.bounding_box(css(".ring"))
  (x, y) = (ring.x + ring.width / 2.0, ring.y + ring.height / 2.0)
  later = "g:has(> .coast) ~ *"
  shapes = css(":is({later}, {later} *):is({selector}):not(.ring *, .pin, [opacity^='0.'] *)")
  if tab.count(shapes) == 0 { return 0 }
  tab.bounding_boxes(shapes)
    .count(box => box.x <= x <= box.x + box.width and box.y <= y <= box.y + box.height)
}

test "a scrape beside the brush isn't hidden behind a painter" {
  set_time_limit(120s)
  tab = open_tab("/?scrape=4123-111-36")
  expect tab.has_text(css(".headline"), "Introducing Yourope") and tab.count(css(".painter")) == 2
  expect shapes_in_the_way(tab, ".painter *") == 0
}

test "a scrape on the very edge of the stem isn't hidden under the hull's outline" {
  set_time_limit(120s)
  tab = open_tab("/?scrape=500-227-44")
  expect tab.has_text(css(".patter"), "a speck of 1 sq ft") and tab.count(css(".hull-edge")) == 1
  expect shapes_in_the_way(tab, ".hull-edge") == 0
}

const any_shape = "path, circle, ellipse, rect, polygon, text, use, image"

test "nothing at all is drawn over a ringed act" {
  set_time_limit(5m)
  (tab, voyage) = (open_tab("/"), Voyage())
  ringed = voyage.acts.filter(act => limelight(voyage.poster_on(act.day)) is :ring(_))
  for act in ringed {
    tab.type("Date", "{act.day}")
    expect shapes_in_the_way(tab, any_shape) == 0
  }

  expect ringed.size > 40
}

test "nothing at all is drawn over a scrape on new paint, as the painters go by" {
  set_time_limit(5m)
  for (column, row) in [(1, 4), (6, 14), (57, 44), (118, 20), (150, 68), (226, 14), (237, 8)] {
    // A scrape on the dock's first day would have the ring for only that day.
    painted = dock_days[1] + max(1, column / 3)
    tab = open_tab("/?scrape={painted}-{column}-{row}")
    for day in painted..min(painted + 9, dock_days[1] + days_in_dock) {
      tab.type("Date", "{day}")
      expect shapes_in_the_way(tab, any_shape) == 0
    }

    tab.close()
  }
}

test "nothing at all is drawn over a scrape at the stern, on the day that the painters begin" {
  set_time_limit(120s)
  tab = open_tab("/?scrape={dock_days[1]}-1-4")
  expect shapes_in_the_way(tab, any_shape) == 0
  tab.type("Date", "{dock_days[1] + 1}")
  expect tab.has_text(css(".headline"), "will now drown") and tab.count(css(".ring")) == 0
}

test "a phone shows a scratch in the ring, with nothing drawn over it, out to the hull's edge" {
  set_time_limit(5m)
  (link, day) = each(("4000-84-40", 4000), ("598-46-13", 1768), ("11057-186-68", 11_057))
  tab = open_tab("/?scrape={link}")
  tab.resize(390, 800)
  tab.type("Date", "{day}")
  wait(1s)
  (frame, mark) = (tab.bounding_box(css(".stage")), tab.bounding_box(css(".scratch")))
  expect frame.x < mark.x and mark.x + mark.width < frame.x + frame.width
  expect frame.y < mark.y and mark.y + mark.height < frame.y + frame.height
  expect shapes_in_the_way(tab, any_shape) == tab.count(css(".scratch path"))

  // Even a single foot is five pixels wide.
  units = tab.attribute(css(".burr"), "stroke-width")?.to_float() else panic("it has no width")
  expect units * tab.bounding_box(css(".ship")).width / 2580.0 >= 5.0
}
