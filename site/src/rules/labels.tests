import ./logbook { Scrape }
import ./plating { cell_at }
import ./sketches { block, sketch }
import ./voyage { Voyage }

fn expect_named(voyage: Voyage) {
  for act in voyage.acts {
    poster = voyage.poster_on(act.day)
    placed = labels(poster)
    for i, label in placed {
      expect not placed[..i].any(other => other.box.overlaps(label.box))
      for cell in poster.chart.scratches() {
        expect not label.box.overlaps(Rectangle { centre: centre_of(cell), width: 20, height: 20 })
      }
    }

    news = headline_for(poster.headliner).news
    names = poster.chart.lands().map(name_of) + capes_and_seas(poster).map(place => place.name)
    for name in names.filter(name => news.contains(without_article(name))) {
      expect placed.map(label => label.name).has(name)
    }
  }
}

test "names never overlap, and a place that the headline names is named on the hull" {
  expect_named(Voyage())
}

test "that holds for scrapes all round the edge of the hull, where there's least room" {
  set_time_limit(5m)
  logged = Voyage()
  places = [
    (3, 5), (25, 34), (35, 36), (30, 67), (120, 9), (194, 17), (204, 10), (208, 19), (228, 9),
    (236, 2), (228, 36), (212, 64),
  ]
  for (column, row) in places {
    for day in [800, 4400] {
      expect_named(logged.with_scrape(Scrape { day, cell: cell_at(column, row) }))
    }
  }
}

test "a freshly painted hull has no names on it" {
  expect labels(Voyage().poster_on(8400)).is_empty()
}

test "a land that's billed up in the bows is named, though the ring leaves little room" {
  poster = Voyage().with_scrape(Scrape { day: 825, cell: cell_at(228, 9) }).poster_on(3120)
  expect headline_for(poster.headliner).news == "Yourope eats the ship's name"
  expect labels(poster).map(label => label.name).has("Yourope")
}

test "a name keeps off a scratch, even one at the very middle of its land" {
  set_time_limit(5m)
  logged = Voyage()
  for day in [3000, 12_500] {
    chart = logged.poster_on(day).chart
    for _, cell in capitals(chart, chart.lands()) {
      scrape = Scrape { day, cell }
      voyage = logged.with_scrape(scrape)
      reaches_paint = scrape.damage().cells.any(foot => chart.is_sea(foot))
      expect voyage.poster_on(day).chart.scratched[cell] == not reaches_paint
      expect_named(voyage)
    }
  }
}

test "a land that's buried under another's name, or shut in by names, is still named" {
  logged = Voyage()
  (scrape_day, column, row, day, name) = each(
    (1636, 49, 12, 3222, "Ladelaide"),
    (7246, 26, 11, 10_052, "Tugoslavia"),
    (438, 227, 13, 2512, "Yourope"),
    (262, 1, 16, 7930, "Tugoslavia"),
    (3882, 163, 10, 8283, "Dripoli"),
    (11_556, 27, 14, 13_779, "Hispannerola"),
    (3126, 38, 68, 7539, "Buoyhemia"),
    (2485, 203, 16, 12_384, "Sri Anchor"),
  )
  voyage = logged.with_scrape(Scrape { day: scrape_day, cell: cell_at(column, row) })
  poster = voyage.poster_on(day)
  named = labels(poster).map(label => label.name)
  expect named.has(name) and poster.chart.lands().all(land => named.has(name_of(land)))
}

test "a cape that has no room beside it is tied if it's in the headline, and else left off" {
  (chart, tip) = (sketch([block(100, 30, 21, 6)]), cell_at(120, 32))
  crowd = Rectangle { centre: centre_of(tip), width: 220, height: 220 }
  place = Place { name: "Moot Point", kind: :cape, cell: tip }
  request = Request { place, size: 23, clearance: 16, is_billed: true }
  placed = fit([request], chart, [crowd])
  expect placed.map(label => label.tie?.to) == [centre_of(tip)]
    and not placed[0].box.overlaps(crowd)
  expect fit([Request { ..request, is_billed: false }], chart, [crowd]) == []
}
