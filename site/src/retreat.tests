// Tests that no stretch of the drawn coast retreats, except under paint. They read the SVG path.
import test_tabs { css, open_tab }
import ./rules/calendar { Day, last_day }
import ./rules/coast { coastlines, path_of }
import ./rules/docks { dock_days }
import ./rules/logbook { Scrape }
import ./rules/plating { Cell, bottom_edge, bow, cell_at, stern, top_edge }
import ./rules/sketches { atoll, block, sketch }
import ./rules/voyage { Voyage }
import ./tracing { Curve, Spot, curves_in, distance_inland, foot }

// A path's numbers are whole, so rounding can move a curve by up to half a unit.
const rounding = 0.5

// An outline runs past the hull's edge, where it may cross itself, and the page clips that off.
fn is_on_hull(spot: Spot) -> Bool {
  (column, row) = (spot.x / foot, spot.y / foot)
  stern <= column <= bow and top_edge(column) <= row <= bottom_edge(column)
}

fn spots_only_on(coast: Set<Curve>, other: Set<Curve>) -> List<Spot> {
  coast.keys()
    .filter(curve => not other.has(curve))
    .flat_map(curve => [curve.at(0.0), curve.at(0.5)])
    .filter(is_on_hull)
}

// Where the old shore is now at sea, or the new shore is on what was land.
fn retreats(before: Set<Curve>, after: Set<Curve>) -> List<Spot> {
  spots_only_on(before, after).filter(spot => distance_inland(after, spot) < -rounding)
    + spots_only_on(after, before).filter(spot => distance_inland(before, spot) > rounding)
}

// A cell's shore lies up to 1.3 feet behind it. Ahead, a foot of shore is rounded off by the cut.
fn outside_of_paint(spots: [Spot], from: F64, to: F64) -> List<Spot> {
  spots.filter(spot => not from - 1.3 * foot <= spot.x <= to + foot)
}

// The painters do three feet a day for eighty days.
fn days_of_painting(day: Day) -> Int? {
  dock_days.map(first => day - first).first_where(days => 0 <= days < 80)
}

// Looks on every day that's in or next to a dry dock or the scrape, and otherwise every `stride`.
fn expect_retreats_only_under_paint(voyage: Voyage, stride: Int) {
  first_day = voyage.scrape.map(scrape => max(0, scrape.day - 1)) else 0
  var before = curves_in(path_of(coastlines(voyage.poster_on(first_day).chart)))
  var drowned = 0
  for day in first_day + 1..=last_day {
    is_eventful = day < first_day + 60 or dock_days.any(first => first - 2 <= day <= first + 81)
    if not is_eventful and day % stride != 0 { continue }
    after = curves_in(path_of(coastlines(voyage.poster_on(day).chart)))
    var lost = retreats(before, after)
    if days_of_painting(day) is some(days) {
      drowned += lost.size
      lost = outside_of_paint(lost, F64(3 * days) * foot, F64(3 * days + 3) * foot)
    }

    expect lost.map(spot => "{spot.x}, {spot.y} on day {day}") == []
    before = after
  }

  expect drowned > 0
}

fn coast_of(cells: List<Cell>) -> Set<Curve> { curves_in(path_of(coastlines(sketch([cells])))) }

test "a retreat is noticed even if the land grows elsewhere, or keeps its outer shore" {
  square = coast_of(block(100, 30, 6, 6))
  expect retreats(square, coast_of(block(100, 30, 20, 6))).is_empty()
  expect not retreats(square, coast_of(block(101, 30, 20, 6))).is_empty()
  expect not retreats(square, coast_of(atoll())).is_empty()
  expect not retreats(square, coast_of([])).is_empty()
}

test "with no scrape, each shore retreats only where that day's paint is" {
  set_time_limit(5m)
  expect_retreats_only_under_paint(Voyage(), 15)
}

test "with a scrape, each shore retreats only where that day's paint is" {
  set_time_limit(5m)
  logged = Voyage()
  scrapes = [
    Scrape { day: 500, cell: cell_at(235, 8) },  // At the bow.
    Scrape { day: 2000, cell: cell_at(108, 40) },  // Between two lands.
    Scrape { day: dock_days[0], cell: cell_at(1, 4) },  // Across the paint's edge, at the stern.
    Scrape { day: dock_days[1] + 100, cell: cell_at(88, 31) },  // On a drowned continent.
    Scrape { day: dock_days[2] + 5, cell: cell_at(225, 30) },  // Ahead of the painters.
  ]
  for scrape in scrapes {
    expect_retreats_only_under_paint(logged.with_scrape(scrape), 90)
  }
}

test "on the page, the coast retreats only where the new coat is drawn" with test_tabs {
  set_time_limit(5m)
  first = dock_days[0]
  tab = open_tab("/?scrape={first + 39}-118-20")
  tab.type("Date", "{first - 1}")
  var before = curves_in(tab.attribute(css(".coast"), "d") else "")
  var painted = 0.0, drowned = 0
  for day in first..first + 80 {
    tab.type("Date", "{day}")
    after = curves_in(tab.attribute(css(".coast"), "d") else "")
    edge = (tab.attribute(css(".newest"), "width") else "").to_float() else panic("no new coat")
    lost = retreats(before, after)
    expect outside_of_paint(lost, painted, edge) == []
    drowned += lost.size
    before = after
    painted = edge
  }

  expect drowned > 0 and before.size > 0
}
