import ./hull { Damage }
import ./logbook { logged_damage }
import ./sketches { block, sketch }
import ./spread { weather }

test "the forty years have every kind of act, each of which is visible when it opens" {
  hull = weather(logged_damage)
  acts = book_acts(hull, [], 0)
  for i, act in acts {
    expect act.feat.is_visible(chart_on(hull, act.day))
    expect i == 0 or acts[i - 1].day < act.day
  }

  expect acts[0] == Act { day: 0, feat: :spotless }
  expect acts.last() == Act { day: last_day, feat: :finale(2) }
  expect acts.count(act => act.feat is :debut(_)) == logged_damage.size
  expect acts.filter(act => act.feat is :deluge).map(act => act.day) == dock_days
  expect acts.count(act => act.feat is :hemispheres(_)) == 1
  expect acts.any(act => act.feat is :arrival(_, :ship_name, _))
  expect acts.count(act => act.feat is :encore(_)) >= 9
  expect acts.count(act => act.feat is :cape(_, _)) >= 8
  expect acts.count(act => act.feat is :sea(_, _)) >= 5
}

test "an act that can't be seen any more gives way to the largest land" {
  chart = sketch([block(50, 20, 2, 2), block(70, 20, 3, 3)])
  expect top_of_the_bill([Act { day: 0, feat: :debut(0) }], chart) == :debut(0)
  expect top_of_the_bill([Act { day: 0, feat: :promotion(0, :empire) }], chart) == :reign(1)
  expect top_of_the_bill([], chart) == :reign(1)
}

test "a land that outgrows its billing gets the rank that it has now, however far up that is" {
  acts = [Act { day: 0, feat: :promotion(0, :duchy) }]
  expect top_of_the_bill(acts, sketch([block(40, 20, 149, 1)])) == :promotion(0, :duchy)
  expect top_of_the_bill(acts, sketch([block(40, 20, 150, 1)])) == :promotion(0, :kingdom)
  expect top_of_the_bill(acts, sketch([block(40, 20, 100, 10)])) == :promotion(0, :empire)
}

test "an empire whose first day is taken is billed on the next, and only once" {
  instant_empire = Damage { day: 10, cells: block(40, 20, 50, 20), fatigue: 250 }
  acts = book_acts(weather(logged_damage + [instant_empire]), [], 0)
  expect acts[1] == Act { day: 10, feat: :debut(visitor_land) }
  expect acts.filter(act => act.feat == :promotion(visitor_land, :empire)).map(act => act.day)
    == [11]
}
