import ./calendar { day_of }
import ./docks { days_in_dock, dock_days }
import ./grain { scatter }
import ./headlines { headline_for }
import ./logbook { Scrape }
import ./plating { cell_at, column_of }
import ./sketches { acts_on, scattered_cell }

test "stepping visits each act once, even one that lasts a day" {
  acts = acts_on([0, 80, 81, last_day])
  expect next_stop(acts, 0) == 80 and next_stop(acts, 80) == 141
  expect next_stop(acts, 81) == last_day and next_stop(acts, last_day) is none
  expect previous_stop(acts, last_day) == 141 and previous_stop(acts, 5000) == 80
  expect previous_stop(acts, 80) == 40 and previous_stop(acts, 79) is none
}

fn news_on(voyage: Voyage, day: Day) -> Text { headline_for(voyage.poster_on(day).headliner).news }

test "stepping either way skips just the stops that repeat a land's rank" {
  set_time_limit(120s)
  logged = Voyage()
  var skipped = 0
  for trial in 0..20 {
    cell = scattered_cell(trial, (5, 6))
    voyage = logged.with_scrape(Scrape { day: trial * 180, cell })
    stops = best_days(voyage.acts)
    var last = stops[0]
    for stop in stops[1..] {
      news = news_on(voyage, stop)
      if news.contains(" is now ") and news == news_on(voyage, last) {
        skipped += 1
        continue
      }

      expect step_forward(voyage, last) == stop and step_back(voyage, stop) == last
      last = stop
    }

    expect step_back(voyage, stops[0]) is none and step_forward(voyage, last) is none
  }

  expect skipped > 0
}

test "whether the next act is a repeat goes by the headline on the day that's shown" {
  voyage = Voyage().with_scrape(Scrape { day: 1970, cell: cell_at(146, 62) })
  expect step_forward(voyage, day_of(1960, 12, 16)).map(day => news_on(voyage, day))
    == "Yourope is now a continent"
  expect step_forward(voyage, day_of(1960, 12, 17)).map(day => news_on(voyage, day))
    == "Yourope dives to the keel"
}

test "stepping through a dry dock shows each headline that's new on any of its days" {
  set_time_limit(5m)
  logged = Voyage()
  var moved = 0
  for trial in 0..24 {
    (first, cell) = (dock_days[trial % 3], scattered_cell(trial, (7, 9)))

    // The painters reach the scrape within a month, and end its act early.
    day = max(first, first + column_of(cell) / 3 - 1 - scatter(trial, 8) % 30)
    voyage = logged.with_scrape(Scrape { day, cell })
    last = first + days_in_dock
    billed = Set.of(List.filled_by(days_in_dock, days => news_on(voyage, first + days))).keys()
    var stops = List<Day>(), at = first - 1
    while step_forward(voyage, at) is some(stop) and stop < last {
      stops.push(stop)
      at = stop
    }

    expect Set.of(stops.map(stop => news_on(voyage, stop))).keys() == billed
    for i in 1..stops.size { expect step_back(voyage, stops[i]) == stops[i - 1] }
    expect step_back(voyage, last) == at

    // A later day of the drowning leads back to the scrape's act, if that came between.
    if day > first and news_on(voyage, last - 1) == billed[0] {
      expect step_back(voyage, last - 1) == at
    }

    // Only a stop that wouldn't show its act is moved.
    for planned in best_days(voyage.acts).filter(planned => first <= planned < last) {
      shows_act = news_on(voyage, planned) == news_on(voyage, opening_day(voyage.acts, planned))
      expect stops.has(planned) == shows_act
      if not shows_act { moved += 1 }
    }
  }

  expect moved > 5
}
