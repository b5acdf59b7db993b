import ./chart { chart_on }
import ./docks { dock_days }
import ./hull { Damage }
import ./logbook { logged_damage }
import ./plating { cell_at }
import ./spread { weather }

// Counts the outlines' crossings to the right of a cell's centre, as a browser would to fill them.
fn encloses(outlines: [Outline], cell: Cell) -> Bool {
  at = centre_of(cell)
  var crossings = 0
  for outline in outlines {
    for i, a in outline.points {
      b = outline.points[(i + 1) % outline.points.size]
      if (a.y > at.y) == (b.y > at.y) { continue }
      if F64(a.x) + F64((at.y - a.y) * (b.x - a.x)) / F64(b.y - a.y) > F64(at.x) { crossings += 1 }
    }
  }

  crossings % 2 == 1
}

test "a new speck is a small ring round its cell" {
  hull = weather([Damage { day: 5, cells: [cell_at(90, 30)], fatigue: 0 }])
  expect path_of(coastlines(chart_on(hull, 4))) == ""
  expect path_of(coastlines(chart_on(hull, 5)))
    == "M898 302Q896 300 898 298Q900 296 902 298Q904 300 902 302Q900 304 898 302Z"
}

test "the outlines enclose the rust, and nothing else" {
  chart =
    chart_on(weather(logged_damage), each(2000, dock_days[1] + 30, dock_days[1] + 500, 14_610))
  coasts = coastlines(chart)
  quaysia = territories(chart).filter(outline => outline.land == 1)
  drowned = drowned_coastlines(chart)
  for cell in 0..cell_count by 7 {
    if not is_steel(cell) { continue }
    expect encloses(coasts, cell) == (chart.rust[cell] is not none)
    expect encloses(quaysia, cell) == (chart.land_at(cell) == 1)
    expect encloses(drowned, cell) == (chart.drowned[cell] is not none)
  }
}

// By the shoelace formula. An inland sea is walked the other way round, and so counts against it.
fn twice_the_area(outlines: [Outline]) -> Int {
  var total = 0
  for outline in outlines {
    for i, a in outline.points {
      b = outline.points[(i + 1) % outline.points.size]
      total += a.x * b.y - b.x * a.y
    }
  }

  total
}

test "the drawn land never shrinks while the ship is at sea" {
  hull = weather(logged_damage)
  var before = 0
  for day in 0..=14_610 by 20 {
    now = twice_the_area(coastlines(chart_on(hull, day)))
    expect now >= before or dock_days.any(first => first <= day < first + 100)
    before = now
  }

  expect before > 0
}
