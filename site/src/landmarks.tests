// Page tests that the ship and her markings are drawn where the rules have them.
import test_tabs { BoundingBox, BrowserTab, css, open_tab }
import ./helpers { headline_shown }
import ./rules/feats { Landmark }
import ./rules/links { read_scrape }
import ./rules/plating { Cell, cell_count, column_of, columns, row_of, rows, steel_at }
import ./rules/sceptic { Boast, boast_in }
import ./rules/voyage { Voyage }

with test_tabs

// Where the browser has put something, in feet, so that a cell is at its column and row.
fn box_in_feet(tab: BrowserTab, selector: Str) -> BoundingBox {
  view_box = tab.attribute(css(".ship"), "viewBox") else panic("the ship has no viewBox")
  [left, top, width, _] = feet_in(view_box) else panic("a viewBox has four numbers")
  (ship, box) = (tab.bounding_box(css(".ship")), tab.bounding_box(css(selector)))
  scale = width / ship.width
  BoundingBox {
    x: left + (box.x - ship.x) * scale,
    y: top + (box.y - ship.y) * scale,
    width: box.width * scale,
    height: box.height * scale,
  }
}

fn feet_in(numbers: Str) -> List<F64> {
  numbers.split(' ').list().map(word => (word.to_float() else panic("not a number")) / 10.0)
}

fn middle_of(box: BoundingBox) -> (F64, F64) { (box.x + box.width / 2.0, box.y + box.height / 2.0) }
fn place_of(cell: Cell) -> (F64, F64) { (F64(column_of(cell)), F64(row_of(cell))) }

fn feet_between(a: (F64, F64), b: (F64, F64)) -> F64 {
  ((a.0 - b.0) * (a.0 - b.0) + (a.1 - b.1) * (a.1 - b.1)).sqrt()
}

fn is_inside(place: (F64, F64), box: BoundingBox) -> Bool {
  box.x <= place.0 <= box.x + box.width and box.y <= place.1 <= box.y + box.height
}

fn places_of(landmark: Landmark) -> List<(F64, F64)> {
  List.filled_by(cell_count, i => Cell(i)).filter(cell => landmark.includes(cell)).map(place_of)
}

fn average(places: [(F64, F64)]) -> (F64, F64) {
  (places.sum(place => place.0) / F64(places.size), places.sum(place => place.1) / F64(places.size))
}

// The corners of a path that's made of straight lines.
fn corners_of(tab: BrowserTab, selector: Str) -> List<(F64, F64)> {
  path = tab.attribute(css(selector), "d") else panic("{selector} isn't a path")
  path
    .replace("M", "")
    .replace("Z", "")
    .split('L')
    .list()
    .map(feet_in)
    .map(pair => (pair[0], pair[1]))
}

test "the ship's name is painted over the cells that count as the name, on every coat" {
  set_time_limit(120s)
  tab = open_tab("/")
  places = places_of(:ship_name)
  for day in [0, 4123, 4200, 8400, 11_600] {
    tab.type("Date", "{day}")
    expect tab.is_visible("ADEQUATE")
    name = box_in_feet(tab, ".ship-name")
    expect places.all(place => is_inside(place, name))
    expect feet_between(average(places), middle_of(name)) < 0.5

    // The cells run from the first letter to the last, and a steeper tilt would lift those off
    // them.
    expect places.any(place => place.0 < name.x + 2.0)
    expect places.any(place => place.0 > name.x + name.width - 2.0)
    expect name.height < 7.0
  }
}

test "the load line is painted round the cells that count as the load line, on every coat" {
  set_time_limit(120s)
  tab = open_tab("/")
  places = places_of(:load_line)
  for day in [0, 4123, 4200, 8400, 11_600] {
    tab.type("Date", "{day}")
    expect tab.is_visible(css(".load-line"))
    (disc, bar) = (box_in_feet(tab, ".load-line circle"), box_in_feet(tab, ".load-line path"))
    expect places.all(place => feet_between(place, middle_of(disc)) < disc.width / 2.0)
    expect places.any(place => feet_between(place, middle_of(disc)) > disc.width / 2.0 - 0.5)
    expect [disc, bar].all(part => feet_between(average(places), middle_of(part)) < 0.5)
  }
}

test "the markings are over the paint and under the rust, so that rust can be seen to eat them" {
  tab = open_tab("/")
  for marking in [".ship-name", ".load-line"] {
    expect tab.count(css(".newest ~ {marking} ~ .coast")) == 1
  }
}

test "when a headline says that rust has reached something, the ring is on its drawing" {
  set_time_limit(120s)
  link = "0-120-60"
  tab = open_tab("/?scrape={link}")
  voyage = Voyage().with_scrape(read_scrape(link) else panic("the link is mangled"))
  (hull, edge) = (box_in_feet(tab, ".hull-edge"), corners_of(tab, ".hull-edge"))
  var seen = Set<Boast>()
  for act in voyage.acts.filter(act => act.feat is :arrival(_, _, _)) {
    tab.type("Date", "{act.day}")
    boast = boast_in(headline_shown(tab))
    ring = middle_of(box_in_feet(tab, ".ring"))
    is_at_edge = edge.any(corner => feet_between(corner, ring) < 1.5)
    expect match boast {
      :ship_name => is_inside(ring, box_in_feet(tab, ".ship-name"))
      :load_line => is_inside(ring, box_in_feet(tab, ".load-line circle"))
      :keel => is_at_edge and ring.1 > hull.y + hull.height - 1.0
      :rail => is_at_edge and ring.1 < hull.y + 9.0
      :stem => is_at_edge and ring.0 > hull.x + hull.width - 20.0
      else => false
    }

    _ = seen.add(boast)
  }

  expect seen.size == Landmark.all.size
}

test "all the steel that can rust is inside the drawn hull, and above the waves in front of it" {
  set_time_limit(120s)
  tab = open_tab("/")
  edge = corners_of(tab, ".hull-edge")
  expect corners_of(tab, "#hull-shape path") == edge
  for column in 0..columns {
    heights = edge.filter(corner => corner.0 == F64(column)).map(corner => corner.1)
    for row in 0..rows {
      if steel_at(column, row) is none { continue }
      expect heights.any(y => y <= F64(row)) and heights.any(y => y >= F64(row))
    }
  }

  hull = box_in_feet(tab, ".hull-edge")
  for wave in [".middle-wave", ".front-wave"] {
    expect box_in_feet(tab, wave).y > hull.y + hull.height
  }
}
