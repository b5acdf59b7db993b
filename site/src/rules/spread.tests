import ./calendar { last_day }
import ./plating { cell_at }

const dent = Damage { day: 100, cells: [cell_at(90, 30)], fatigue: 30 }

fn rusty_cells(hull: Hull, day: Day) -> List<Int> {
  List.filled_by(cell_count, cell => cell).filter(cell => hull.rust_on(cell, day) is not none)
}

test "an undamaged ship never rusts" { expect rusty_cells(weather([]), last_day).is_empty() }

test "a dent grows, drowns in dry dock, and comes back whole" {
  hull = weather([dent])
  expect rusty_cells(hull, 99).is_empty()
  expect rusty_cells(hull, 100) == [cell_at(90, 30)]

  old_land = rusty_cells(hull, dock_days[0] - 1)
  expect old_land.size > 100
  return_day = dock_days[0] + days_in_dock + paint_guarantee
  expect rusty_cells(hull, return_day - 1).is_empty()
  expect rusty_cells(hull, return_day).has(cell_at(90, 30))
  expect old_land.all(cell => hull.rust_on(cell, return_day + 1500) is not none)
}

test "damage that is added later has the same history as if it had been logged all along" {
  day = each(0, 100, 2000, dock_days[0] + 10, dock_days[0] + 33, dock_days[0] + 200, last_day)
  scrape = Damage { day, cells: [cell_at(98, 31), cell_at(99, 31), cell_at(102, 31)], fatigue: 60 }
  expect weather_again(weather([dent]), scrape) == weather([dent, scrape])
}
