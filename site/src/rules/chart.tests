import ./docks { dock_days }
import ./logbook { logged_damage }
import ./spread { weather }

test "every logged incident founds a land on its own day" {
  hull = weather(logged_damage)
  for land, damage in logged_damage {
    expect chart_on(hull, damage.day - 1).area(land) == 0
    expect chart_on(hull, damage.day).area(land) == damage.cells.size
  }
}

test "the lands are listed by size, and add up to all of the rust" {
  chart = chart_on(weather(logged_damage), dock_days[0] - 1)
  areas = chart.lands().map(land => chart.area(land))
  expect areas.size == 8 and areas == areas.sorted().reversed()
  expect areas.sum() == chart.rusted_area()
}

test "a land's areas by day are those of its charts, at sea and under the brush" {
  hull = weather(logged_damage)
  areas = hull.areas_by_day(1)
  for day in 0..=14_610 by 10 { expect areas[day] == chart_on(hull, day).area(1) }
}
