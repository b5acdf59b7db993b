import ../rules/calendar { last_day }
import ../rules/docks { dock_days }
import ../rules/geography { steel_around }
import ../rules/logbook { name_of }
import ../rules/voyage { Voyage }

// Each coat has the most rust on its last day.
test "lands within six feet are hatched in different colours, and if they touch, different strokes" {
  set_time_limit(120s)
  logged = Voyage()
  var alike = Set<Text>()
  for day in dock_days.map(first => first - 1) + [last_day] {
    chart = logged.poster_on(day).chart
    for cell, speck in chart.rust {
      land = speck?.land else continue
      for near in steel_around(cell, 6) {
        other = chart.land_at(near) else continue
        if other <= land { continue }
        share_strokes = strokes_for(shade_of(land)) == strokes_for(shade_of(other))
        if dye_of(land) == dye_of(other) or (share_strokes and steel_around(cell, 1).has(near)) {
          _ = alike.add("{name_of(land)} and {name_of(other)}")
        }
      }
    }
  }

  expect alike.keys() == []
}
