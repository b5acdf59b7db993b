import ./calendar { day_of, last_day }
import ./logbook { Scrape }
import ./plating { cell_at, sides, steel_area }
import ./voyage { Voyage }

test "the hemispheres touch because of two quays" {
  poster = Voyage().poster_on(day_of(1984, 5, 1))
  expect headline_for(poster.headliner) == bill("Two hemispheres will now touch,", "without a net")
  expect causes(poster) == [
    LogEntry { day: day_of(1955, 2, 3), wording: "Bumped quay. Soup for lunch." },
    LogEntry { day: day_of(1956, 1, 17), wording: "Bumped other quay. Same soup for lunch." },
  ]
}

test "every headline has a cause that is already in the log, and a lunch" {
  voyage = Voyage()
  for day in 0..=last_day by 61 {
    entries = causes(voyage.poster_on(day))
    expect not entries.is_empty()
    expect entries.all(entry => entry.day <= day and entry.wording.ends_with(" for lunch."))
  }
}

test "a share of the ship that's billed late is still true" {
  (scrape, day, percent, news) = each(
    (Scrape { day: 728, cell: cell_at(45, 52) }, 6093, 38, "Over a quarter of the ship is rust"),
    (Scrape { day: 9494, cell: cell_at(64, 17) }, 14_429, 71, "Over half of the ship is rust"),
  )
  poster = Voyage().with_scrape(scrape).poster_on(day)
  expect 100 * poster.chart.rusted_area() / steel_area == percent
  expect headline_for(poster.headliner).news == news
}

test "a land that was scraped on the keel doesn't dive to it, and leaves that act for another" {
  voyage = Voyage().with_scrape(Scrape { day: 469, cell: cell_at(36, 68) })
  news = voyage.acts.map(act => headline_for(act.feat).news)
  expect news.filter(line => line.contains("keel")) == ["Portugoole dives to the keel"]
}

test "the Sea of Undercoat is blamed on a land on its shore, and not on the largest" {
  poster = Voyage().poster_on(day_of(1984, 12, 19))
  expect headline_for(poster.headliner).news == "The Sea of Undercoat is surrounded"
  :sea(sea, _) = poster.headliner else panic("a sea has the headline")
  water = sea.water_on(poster.chart) else panic("it hasn't dried up")
  shore = water.flat_map(cell => sides.filter_map(step => poster.chart.land_at(cell + step)))
  expect Set.of(shore).keys().map(name_of).sorted() == ["New Champagne", "Sri Anchor"]
  expect poster.chart.largest_land().map(name_of) == "Antiquaysia"
  expect causes(poster).map(entry => entry.wording)
    == ["Anchor came up sideways. Rissoles for lunch."]
}
