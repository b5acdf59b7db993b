// Runs the whole show with scrapes at scattered places and dates, and reads every poster.
import ../views/wood_type { alphabet }
import ./calendar { last_day }
import ./docks { dock_days }
import ./enquiries { fortunes }
import ./grain { scatter }
import ./headlines { causes, headline_for }
import ./labels { labels }
import ./logbook { Scrape, entry_of, name_of, visitor_land }
import ./place_names { without_article }
import ./places { capes_and_seas, centre_of_attention }
import ./plating { cell_at }
import ./voyage { Poster, Voyage }

// This goes by the words of the headline, as a reader would, and not by the feat behind them.
fn expect_honest(poster: Poster) {
  headline = headline_for(poster.headliner)
  news = headline.news
  expect (news + headline.flourish).upper_ascii().bytes.all(letter => alphabet.has(letter))

  entries = causes(poster)
  expect not entries.is_empty() and entries.all(entry => entry.day <= poster.chart.day)
  for land in 0..=visitor_land {
    if not news.contains(name_of(land)) { continue }
    expect poster.chart.rust.any(rust => rust?.land == land)
    if rank_given(news) is some(rank) { expect fortunes(poster.chart, land).starts_with(rank) }
    expect entries.any(entry => entry.wording == entry_of(land).wording())
  }

  rusted = poster.chart.rust.count(rust => rust is not none)
  if news.starts_with("Not one speck") { expect rusted == 0 }
  if news.starts_with("One quarter") { expect rusted >= 3369 }
  if news.starts_with("Fully half") { expect rusted >= 6738 }
  if news.starts_with("Three quarters") { expect rusted >= 10_107 }

  if centre_of_attention(poster) is some(cell) {
    expect poster.chart.is_sea(cell) == news.ends_with("is surrounded")
    if poster.chart.land_at(cell) is some(land) {
      expect entries.any(entry => entry.wording == entry_of(land).wording())
    }

    if news.ends_with("is surrounded") or news.starts_with("The daring") {
      places = capes_and_seas(poster).filter(place => news.contains(without_article(place.name)))
      expect places.any(place => place.cell == cell)
    }
  }

  names = labels(poster).map(label => label.name)
  expect Set.of(names).size == names.size
}

fn rank_given(news: Str) -> Text? {
  titles: List<Text> = ["a speck", "an island", "a kingdom", "a continent", "an empire"]
  titles.first_where(title => news.contains(title))
}

test "wherever the scrape is, each headline's words are true of the hull" {
  set_time_limit(120s)
  logged = Voyage()
  days = [0, 162, dock_days[0] + 5, dock_days[0] + 79, dock_days[1] + 100, dock_days[2] + 229]
  for trial in 0..24 {
    day = days.get(trial) else (scatter(trial, 1) * last_day / 1000)
    cell = cell_at(30 + scatter(trial, 2) % 175, 9 + scatter(trial, 3) % 60)
    voyage = logged.with_scrape(Scrape { day, cell })
    for act in voyage.acts.filter(act => act.day >= day) {
      expect_honest(voyage.poster_on(act.day))
      expect_honest(voyage.poster_on(max(0, act.day - 1)))
    }
  }
}
