import ./calendar { day_of, last_day }
import ./docks { dock_days }
import ./hull { Damage, Rust }
import ./logbook { Scrape, logged_damage }
import ./plating { Cell, cell_at, cell_count }
import ./sketches { block }
import ./spread { weather }

// A hull with one land, which rusts just where it's struck, and never spreads.
fn struck(day: Day, cells: List<Cell>) -> Hull {
  var hull = Hull([Damage { day, cells, fatigue: 0 }])
  for cell in cells {
    expect hull.admit(cell, Rust { land: 0, since: day, cause: :struck })
  }

  hull
}

test "a rank is reached at exactly its area, on the first day or the last" {
  (area, rank) = each(
    (1, Rank.speck),
    (19, Rank.speck),
    (20, Rank.duchy),
    (149, Rank.duchy),
    (150, Rank.kingdom),
    (399, Rank.kingdom),
    (400, Rank.continent),
    (999, Rank.continent),
    (1000, Rank.empire),
  )
  day = each(0, last_day)
  expect top_billing_of(struck(day, block(80, 20, 50, 20)[..area]), 0) == TopBilling { rank, day }
}

test "a land with no rust has no top billing" { expect top_billing_of(struck(100, []), 0) is none }

test "a rank that's held for one day before the brush comes is kept" {
  // The painters reach column 90 on their thirty-first day.
  day = dock_days[0] + 29
  expect top_billing_of(struck(day, block(90, 20, 1, 20)), 0) == TopBilling { rank: :duchy, day }
}

test "a foot that rusts on the day that another is painted doesn't make up a rank" {
  day = dock_days[0] + 29
  cells = block(92, 20, 1, 1) + block(93, 20, 1, 18)
  var hull = struck(day, cells)
  expect hull.admit(cells[1] + 1, Rust { land: 0, since: day + 1, cause: :crept(cells[1]) })
  expect top_billing_of(hull, 0) == TopBilling { rank: :speck, day }
}

test "Quaysia is an empire under every coat, and has the day of the first" {
  hull = weather(logged_damage)
  areas = hull.areas_by_day(1)
  expect dock_days.all(first => areas[first - 1] >= 1000 and areas[first + 80] == 0)
  expect top_billing_of(hull, 1) == TopBilling { rank: :empire, day: day_of(1964, 12, 7) }
}

// This counts the feet on each day, where the real one adds up each day's gains and losses.
fn top_billings_by_looking(hull: Hull) -> List<TopBilling?> {
  var tops: List<TopBilling?> = List.filled(hull.damage.size, none)
  for day in 0..=last_day {
    var areas = List.filled(hull.damage.size, 0)
    for cell in 0..cell_count {
      if hull.rust_on(cell, day) is some(rust) { areas[rust.land] += 1 }
    }

    for land, area in areas {
      for rank in Rank.all {
        if area >= rank.least_area > (tops[land]?.rank.least_area else 0) {
          tops[land] = TopBilling { rank, day }
        }
      }
    }
  }

  tops
}

test "each land's top billing is the one that's found by looking at the hull every day" {
  set_time_limit(5m)
  hull = weather(logged_damage + [Scrape { day: 598, cell: cell_at(46, 13) }.damage()])
  expect List.filled_by(hull.damage.size, land => top_billing_of(hull, land))
    == top_billings_by_looking(hull)
}

test "the lowest prominence of each rank is above the highest of the rank below" {
  order =
    Rank.all.flat_map(rank => [last_day, 1, 0].map(day => prominence(TopBilling { rank, day })))
  expect prominence(none) < order[0]
  for i in 1..order.size { expect order[i - 1] < order[i] }
}
