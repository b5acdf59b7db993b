// Runs the whole show with scrapes at scattered places and dates, and reads every poster.
import ../views/wood_type { alphabet }
import ./calendar { last_day }
import ./docks { dock_days }
import ./enquiries { fortunes }
import ./grain { scatter }
import ./headlines { causes, headline_for }
import ./labels { labels }
import ./links { write_scrape }
import ./logbook { Scrape, entry_of, name_of, visitor_land }
import ./place_names { without_article }
import ./places { capes_and_seas, centre_of_attention }
import ./plating { cell_at, is_steel }
import ./sceptic { Boast, boast_in, is_borne_out }
import ./sketches { scattered_cell }
import ./voyage { Poster, Voyage }

// This goes by the words of the headline, as a reader would, and not by the feat behind them.
fn expect_honest(poster: Poster) {
  headline = headline_for(poster.headliner)
  news = headline.news
  expect (news + headline.flourish).upper_ascii().bytes.all(letter => alphabet.has(letter))

  entries = causes(poster)
  expect not entries.is_empty() and entries.all(entry => entry.day <= poster.chart.day)
  for land in 0..=visitor_land {
    if not news.contains(name_of(land)) { continue }
    expect poster.chart.rust.any(rust => rust?.land == land)
    if rank_given(news) is some(rank) { expect fortunes(poster.chart, land).starts_with(rank) }
    expect entries.any(entry => entry.wording == entry_of(land).wording())
  }

  rusted = poster.chart.rust.count(rust => rust is not none)
  if news.starts_with("Not one speck") { expect rusted == 0 }
  if news.starts_with("Over a quarter") { expect rusted > 3369 }
  if news.starts_with("Over half") { expect rusted > 6738 }
  if news.starts_with("Over three quarters") { expect rusted > 10_107 }

  if centre_of_attention(poster) is some(cell) {
    expect poster.chart.is_sea(cell) == news.ends_with("is surrounded")
    if poster.chart.land_at(cell) is some(land) {
      expect entries.any(entry => entry.wording == entry_of(land).wording())
    }

    if news.ends_with("is surrounded") or news.starts_with("The daring") {
      places = capes_and_seas(poster).filter(place => news.contains(without_article(place.name)))
      expect places.any(place => place.cell == cell)
    }
  }

  names = labels(poster).map(label => label.name)
  expect Set.of(names).size == names.size
}

fn rank_given(news: Str) -> Text? {
  titles: List<Text> = ["a speck", "a duchy", "a kingdom", "a continent", "an empire"]
  titles.first_where(title => news.contains(title))
}

// Reads each act on its first and last days, and returns what was announced.
fn read_posters_after(logged: Voyage, scrape: Scrape) -> List<Text> {
  voyage = logged.with_scrape(scrape)
  var announced = List<Text>(), untrue = List<Text>()
  for act in voyage.acts.filter(act => act.day >= scrape.day) {
    for day in [act.day, max(0, act.day - 1)] {
      poster = voyage.poster_on(day)
      expect_honest(poster)
      news = headline_for(poster.headliner).news
      if not is_borne_out(voyage, poster) {
        untrue.push("{news}, on day {day} with the scrape {write_scrape(scrape)}")
      }

      announced.push(news)
    }
  }

  expect untrue == []
  announced
}

test "wherever the scrape is, each headline's words are true of the hull" {
  set_time_limit(120s)
  logged = Voyage()
  days = [0, 162, dock_days[0] + 5, dock_days[0] + 79, dock_days[1] + 100, dock_days[2] + 229]
  for trial in 0..24 {
    day = days.get(trial) else (scatter(trial, 1) * last_day / 1000)
    cell = scattered_cell(trial, (2, 3))
    _ = read_posters_after(logged, Scrape { day, cell })
  }
}

// Scrapes each place at the launch, as the painters pass it, and on some other day.
fn read_posters_for(places: [(Int, Int)]) -> List<Text> {
  logged = Voyage()
  var announced = List<Text>()
  for i, (column, row) in places {
    cell = cell_at(column, row)
    expect is_steel(cell)
    painted = dock_days[i % 3] + column / 3
    for day in [0, painted - i % 2, scatter(cell, 1) * last_day / 1000] {
      announced.append(read_posters_after(logged, Scrape { day, cell }))
    }
  }

  announced
}

test "each headline's words are true of a scrape at the bow" {
  set_time_limit(5m)

  // From the very tip, down the stem to the forefoot, and then by the name, the gull and the
  // bottle.
  announced = read_posters_for([
    (238, 1), (238, 3), (235, 16), (229, 38), (219, 60), (207, 68), (213, 21), (227, 5), (216, 30),
  ])
  expect announced.has("Yourope balances on the bow")
  expect announced.has("Yourope eats the ship's name")
}

test "each headline's words are true of a scrape at the stern" {
  set_time_limit(5m)

  // From the taffrail, round the counter to the heel, and then by the tug and the spanner.
  announced = read_posters_for([
    (1, 4), (1, 16), (6, 30), (15, 36), (16, 47), (28, 68), (6, 12), (14, 24), (27, 8),
  ])
  expect announced.has("Yourope climbs to the rail")
  expect announced.has("Yourope takes a direct hit")
  expect announced.has("Yourope rises again")
}

test "every kind of headline gets read" {
  logged = Voyage()
  announced = [
    (0, cell_at(120, 60)),
    (0, cell_at(213, 21)),
    (dock_days[0], cell_at(1, 4)),
  ].flat_map(((day, cell)) => read_posters_after(logged, Scrape { day, cell }))
  expect Boast.all.filter(boast => not announced.any(news => boast_in(news) == boast)) == []
}
