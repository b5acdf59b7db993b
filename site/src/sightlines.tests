// Page tests that what the ring of lights points out isn't hidden behind the rest of the picture.
import test_tabs { BrowserTab, css, open_tab }

with test_tabs

// Counts the solid shapes that are drawn after the rust, and whose boxes hold the ring's centre.
fn shapes_in_the_way(tab: BrowserTab, selector: Str) -> Int {
  ring = tab.bounding_box(css(".ring"))
  (x, y) = (ring.x + ring.width / 2.0, ring.y + ring.height / 2.0)
  later = "g:has(> .coast) ~ *"
  tab.bounding_boxes(css(":is({later}, {later} *):is({selector}):not(.ring *, [opacity^='0.'] *)"))
    .count(box => box.x <= x <= box.x + box.width and box.y <= y <= box.y + box.height)
}

test "a scrape beside the brush isn't hidden behind a painter" {
  set_time_limit(120s)
  tab = open_tab("/?scrape=4123-111-36")
  expect tab.has_text(css(".headline"), "Introducing Yourope") and tab.count(css(".painter")) == 2
  expect shapes_in_the_way(tab, ".painter *") == 0
}

test "a scrape on the very edge of the stem isn't hidden under the hull's outline" {
  set_time_limit(120s)
  tab = open_tab("/?scrape=500-227-44")
  expect tab.has_text(css(".patter"), "a speck of 1 sq ft") and tab.count(css(".hull-edge")) == 1
  expect shapes_in_the_way(tab, ".hull-edge") == 0
}
