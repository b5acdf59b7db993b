import ./calendar { day_of, last_day }
import ./docks { days_in_dock, dock_days }
import ./plating { cell_at }
import ./sketches { scattered_cell }
import ./spread { paint_guarantee }

test "a scrape changes its own day, but not the day before" {
  logged = Voyage()
  for day in [1, 398, dock_days[0], dock_days[0] + 60, last_day] {
    scraped = logged.with_scrape(Scrape { day, cell: cell_at(120, 50) })
    expect scraped.poster_on(day - 1) == logged.poster_on(day - 1)
    expect scraped.poster_on(day).headliner == :debut(visitor_land)
    expect scraped.poster_on(day).chart.area(visitor_land) == 4
  }
}

test "an early scrape in open sea becomes an empire, and a late one doesn't" {
  logged = Voyage()
  early = logged.with_scrape(Scrape { day: 0, cell: cell_at(50, 42) })
  expect early.acts.any(act => act.feat == :promotion(visitor_land, :empire))
  late = logged.with_scrape(Scrape { day: 14_000, cell: cell_at(120, 50) })
  expect late.poster_on(last_day).chart.area(visitor_land) < 150
}

test "a scrape on rust founds nothing, ever" {
  logged = Voyage()
  scraped = logged.with_scrape(Scrape { day: 4000, cell: cell_at(84, 40) })
  expect scraped.poster_on(4000).headliner == :in_vain(visitor_land, 1, cell_at(84, 40))
  expect scraped.poster_on(last_day).chart == logged.poster_on(last_day).chart
}

test "a scrape can get to the scene of a later incident first" {
  scraped = Voyage().with_scrape(Scrape { day: 0, cell: cell_at(56, 44) })
  expect scraped.poster_on(logged_damage[9].day).headliner
    == :in_vain(9, visitor_land, cell_at(54, 44))
}

test "a scrape across the edge of the new paint hasn't risen again as she leaves dock" {
  first = dock_days[each(0..3)]

  // The painters have done 120 columns, so two feet of this are on new paint and two will drown.
  scraped = Voyage().with_scrape(Scrape { day: first + 39, cell: cell_at(118, 20) })
  leaving = scraped.poster_on(first + days_in_dock)
  expect leaving.chart.area(visitor_land) > 0 and leaving.chart.drowned.has(visitor_land)
  expect leaving.headliner == :reign(visitor_land)
}

test "nor does such a scrape rise again by creeping over the paint on its drowned half" {
  scraped = Voyage().with_scrape(Scrape { day: dock_days[0], cell: cell_at(1, 4) })
  leaving = scraped.poster_on(dock_days[0] + days_in_dock)
  expect leaving.chart.drowned[cell_at(3, 6)] == visitor_land
  expect leaving.chart.land_at(cell_at(3, 6)) == visitor_land
  expect leaving.headliner == :reign(visitor_land)
}

test "wherever the scrape is, no poster shows the visitor an empire that hasn't been announced" {
  set_time_limit(5m)
  logged = Voyage()
  var empires = 0
  for trial in 0..30 {
    cell = scattered_cell(trial, (7, 8))
    voyage = logged.with_scrape(Scrape { day: trial * 300, cell })
    for act in voyage.acts[1..] {
      eve = voyage.poster_on(act.day - 1)
      if eve.chart.area(visitor_land) < 1000 { continue }
      expect eve.acts.any(billed => billed.feat == :promotion(visitor_land, :empire))
      empires += 1
      break
    }
  }

  expect empires >= 5
}

fn is_never_cancelled(feat: Feat) -> Bool { feat is :debut(_) | :deluge }

test "whichever debut or drowning a scrape displaces, it's on the next day's poster" {
  set_time_limit(5m)
  logged = Voyage()
  acts = logged.acts.filter(act => is_never_cancelled(act.feat))
  expect acts.size == logged_damage.size + dock_days.size
  for act in acts {
    // At the stern, far from the brush, and on the very spot of the incident.
    scene = if act.feat is :debut(land) { logged_damage[land].cells[0] } else { cell_at(3, 6) }
    for cell in [cell_at(1, 4), cell_at(230, 10), scene] {
      voyage = logged.with_scrape(Scrape { day: act.day, cell })
      expect voyage.poster_on(act.day).headliner is :debut(own) | :in_vain(own, _, _)
        and own == visitor_land
      expect voyage.acts.has(Act { day: act.day + 1, feat: act.feat })
      expect voyage.poster_on(act.day + 1).headliner == act.feat
    }
  }
}

test "a direct hit on a debut's or a drowning's day moves that act, and no other" {
  set_time_limit(5m)
  logged = Voyage()

  // From 1958 this is deep in Quaysia, where a scrape changes nothing on the hull.
  cell = cell_at(84, 40)
  for i, act in logged.acts {
    if not is_never_cancelled(act.feat) or act.day < 1461 { continue }
    both: List<Act> = [
      Act { day: act.day, feat: :in_vain(visitor_land, 1, cell) },
      Act { day: act.day + 1, feat: act.feat },
    ]
    expect logged.with_scrape(Scrape { day: act.day, cell }).acts
      == logged.acts[..i] + both + logged.acts[i + 1..]
  }
}

test "any other act gives way to a scrape, and isn't billed on the next day" {
  logged = Voyage()
  leaving = dock_days[0] + days_in_dock
  for day in [0, 520, leaving, leaving + paint_guarantee, last_day] {
    expect logged.acts.any(act => act.day == day)
    voyage = logged.with_scrape(Scrape { day, cell: cell_at(120, 52) })
    expect voyage.acts.filter(act => day <= act.day <= day + 1)
      == [Act { day, feat: :debut(visitor_land) }]
  }
}

test "a scrape spoils its neighbours' top billings from its own day, and no sooner" {
  voyage = Voyage().with_scrape(Scrape { day: 598, cell: cell_at(46, 13) })
  (ladelaide, bargentina) = (4, 9)
  for day in [0, 597] {
    tops = voyage.poster_on(day).top_billings
    expect tops[ladelaide] == TopBilling { rank: :kingdom, day: day_of(1968, 11, 15) }
    expect tops[bargentina] == TopBilling { rank: :continent, day: day_of(1983, 3, 30) }
    expect tops[visitor_land] is none
  }

  for day in [598, last_day] {
    tops = voyage.poster_on(day).top_billings
    expect tops[ladelaide] is none
    expect tops[bargentina] == TopBilling { rank: :kingdom, day: day_of(1974, 12, 27) }
    expect tops[visitor_land] == TopBilling { rank: :empire, day: day_of(1969, 1, 10) }
  }
}
