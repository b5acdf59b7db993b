// Turns a chart's cells into outlines.
import ./calendar { Day }
import ./chart { Chart, chart_on }
import ./damages { Bill }
import ./docks { coat_on }
import ./hull { Hull, Land }
import ./plating { Cell, cell_count, column_of, columns, is_steel, row_of, sides_and_corners }
import ./spread { days_to_creep }

// The poster is drawn in tenths of a cell.
pub const units_a_cell = 10

pub data Point { x: Int, y: Int }
pub data Outline { land: Land, points: List<Point> }

pub fn centre_of(cell: Cell) -> Point {
  Point { x: column_of(cell) * units_a_cell, y: row_of(cell) * units_a_cell }
}

// Where rust meets paint, whichever land it belongs to.
pub fn coastlines(chart: Chart) -> List<Outline> {
  walk_edges(chart.rust.map(rust => rust.map(_ => Land(0))), (from, to) => reach(chart, from, to))
}

pub fn territories(chart: Chart) -> List<Outline> {
  walk_edges(chart.rust.map(rust => rust?.land), (from, to) => reach(chart, from, to))
}

// The ground that Yourope has seized, with each victim as the land of its outlines.
pub fn seized_territories(chart: Chart, bill: Bill) -> List<Outline> {
  // In Chromium, every coast is walked at half the speed unless all these lists come from `map`.
  walk_edges(bill.victims.map(victim => victim), (from, to) => reach(chart, from, to))
}

pub fn drowned_coastlines(chart: Chart) -> List<Outline> {
  walk_edges(chart.drowned.map(land => land.map(_ => Land(0))), (_, _) => units_a_cell / 2)
}

// How far the shore lies from a rusty cell's centre toward its neighbour's. This goes by the rust
// that's there today, and not by when the neighbour really falls, which a later scrape could
// change.
fn reach(chart: Chart, from: Cell, to: Cell) -> Int {
  // A shore is clear of its own cell's centre, and stops short of the paint's.
  claim if chart.is_sea(to) and chart.rust[from] is some(rust) and rust.since <= chart.day {
    0 < result < units_a_cell
  }

  if not is_steel(to) { return units_a_cell + 3 }
  if chart.rust[to] is not none { return units_a_cell / 2 }
  rust = chart.rust[from] else panic("a shore has rust on its inner side")
  wait = max(expected_fall(chart, to), chart.day + 1) - rust.since
  4 + 6 * (chart.day - rust.since) / wait
}

fn expected_fall(chart: Chart, cell: Cell) -> Int {
  claim every step in sides_and_corners { result <= fall_from(chart, cell + step, cell) }
  claim any step in sides_and_corners { result == fall_from(chart, cell + step, cell) }

  var day = Int.max_value()
  for step in sides_and_corners {
    if chart.rust[cell + step] is some(rust) {
      day = min(day, rust.since + days_to_creep(rust, cell + step, cell, chart.drowned[cell]))
    }
  }

  day
}

spec fn fall_from(chart: Chart, from: Cell, cell: Cell) -> Int {
  rust = chart.rust[from] else return Int.max_value()
  rust.since + days_to_creep(rust, from, cell, chart.drowned[cell])
}

// A shore only advances on the paint that it faces, unless the painters come within a foot of that.
pub proof fn a_shore_never_draws_back(hull: Hull, from: Cell, to: Cell, day: Day, later: Day) {
  require day <= later and sides_and_corners.has(from - to)
  require sides_and_corners.all(step => 0 <= to + step < cell_count)
  require hull.rust_on(from, day) is not none and hull.rust_on(to, later) is none
  require coat_on(to, day) == coat_on(to, later)
  require every step in sides_and_corners { coat_on(to + step, day) == coat_on(to + step, later) }
  claim if reach(chart_on(hull, day), from, to) returns before
      and reach(chart_on(hull, later), from, to) returns after {
    before <= after
  }

  (then, now) = (chart_on(hull, day), chart_on(hull, later))
  prove every step in sides_and_corners {
    then.rust[to + step] is none or identical(then.rust[to + step], now.rust[to + step])
  }

  if expected_fall(then, to) returns first_guess
      and expected_fall(now, to) returns second_guess
      and hull.rust_on(from, day) is some(rust) {
    // More rust round a cell can only bring its fall nearer.
    prove second_guess <= first_guess
    progress_grows(
      day - rust.since,
      first_guess - rust.since,
      later - rust.since,
      second_guess - rust.since,
    )
  }
}

proof fn progress_grows(age: Int, wait: Int, later_age: Int, later_wait: Int) {
  require 0 <= age <= later_age and later_wait <= wait
  claim 6 * age / max(wait, age + 1) <= 6 * later_age / max(later_wait, later_age + 1)
}

// Left, up, right and down, so that the next heading is a turn to the right.
const headings = [(-1, 0), (0, -1), (1, 0), (0, 1)]
const left = 0

fn beside(cell: Cell, heading: Int) -> Cell {
  cell + headings[heading].0 + headings[heading].1 * columns
}

// Walks once round every edge between an owner's cells and anything else, with the owner on the
// right. Cells that meet only at a corner are joined, since rust crosses there.
fn walk_edges(owners: [Land?], distance: fn(Cell, Cell) -> Int) -> List<Outline> {
  var outlines = List<Outline>()
  var is_left_walked = List.filled(cell_count, false)
  for start in 1..cell_count {
    land = owners[start] else continue
    if owners[start - 1] == land or is_left_walked[start] { continue }

    var points = List<Point>(), edge = Edge { cell: start, outward: left }
    while points.is_empty() or edge.cell != start or edge.outward != left {
      if edge.outward == left { is_left_walked[edge.cell] = true }
      points.push(edge.point(distance(edge.cell, beside(edge.cell, edge.outward))))
      edge = edge.next(owners)
    }

    outlines.push(Outline { land, points })
  }

  outlines
}

data Edge { cell: Cell, outward: Int }

fn Edge.point(self, distance: Int) -> Point {
  centre = centre_of(@cell)
  (across, down) = headings[@outward]
  Point { x: centre.x + across * distance, y: centre.y + down * distance }
}

fn Edge.next(self, owners: [Land?]) -> Edge {
  forward = (@outward + 1) % 4
  ahead = beside(@cell, forward)
  corner = beside(ahead, @outward)
  if owners[corner] == owners[@cell] { return Edge { cell: corner, outward: (@outward + 3) % 4 } }
  if owners[ahead] == owners[@cell] { return Edge { cell: ahead, outward: @outward } }
  Edge { cell: @cell, outward: forward }
}

// An SVG path that rounds off each corner of the outlines.
pub fn path_of(outlines: [Outline]) -> Text {
  var path = ""
  for outline in outlines {
    points = outline.points
    start = halfway(points[points.size - 1], points[0])
    path.add("M{start.x} {start.y}")
    for i, point in points {
      end = halfway(point, points[(i + 1) % points.size])
      path.add("Q{point.x} {point.y} {end.x} {end.y}")
    }

    path.add("Z")
  }

  path
}

fn halfway(a: Point, b: Point) -> Point { Point { x: (a.x + b.x) / 2, y: (a.y + b.y) / 2 } }
