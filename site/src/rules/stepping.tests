import ./calendar { day_of }
import ./docks { days_in_dock, dock_days }
import ./grain { scatter }
import ./headlines { headline_for }
import ./logbook { Scrape }
import ./plating { cell_at, column_of }
import ./programme { opening_day }
import ./sketches { acts_on, scattered_cell }

fn best_days(acts: [Act]) -> List<Day> {
  List.filled_by(acts.size, number => best_day(acts, number))
}

test "each act has a day of its own to stop on, even one that lasts a day" {
  acts = acts_on([0, 80, 81, last_day])
  expect best_days(acts) == [40, 80, 141, last_day]
  expect [0, 79, 80, 81, 5000, last_day].map(day => act_booked_on(acts, day)) == [0, 0, 1, 2, 2, 3]
}

fn news_on(voyage: Voyage, day: Day) -> Text { headline_for(voyage.poster_on(day).headliner).news }

test "stepping either way skips just the stops that repeat a land's rank" {
  set_time_limit(120s)
  logged = Voyage()
  var skipped = 0
  for trial in 0..20 {
    cell = scattered_cell(trial, (5, 6))
    voyage = logged.with_scrape(Scrape { day: trial * 180, cell })
    stops = best_days(voyage.acts)
    var last = stops[0]
    for stop in stops[1..] {
      news = news_on(voyage, stop)
      if news.contains(" is now ") and news == news_on(voyage, last) {
        skipped += 1
        continue
      }

      expect step_forward(voyage, last) == stop and step_back(voyage, stop) == last
      last = stop
    }

    expect step_back(voyage, stops[0]) is none and step_forward(voyage, last) is none
  }

  expect skipped > 0
}

test "each button is enabled just when its step goes somewhere, at either end of the programme" {
  logged = Voyage()
  scrape_day = each(0, 1, last_day - 1, last_day)
  voyage = logged.with_scrape(Scrape { day: scrape_day, cell: cell_at(120, 52) })
  for act in voyage.acts[..3] + voyage.acts[voyage.acts.size - 2..] {
    for day in [max(0, act.day - 1), act.day] {
      expect can_step_back(voyage, day) == (step_back(voyage, day) is not none)
      expect can_step_forward(day) == (step_forward(voyage, day) is not none)
    }
  }
}

test "whether the next act is a repeat goes by the headline on the day that's shown" {
  voyage = Voyage().with_scrape(Scrape { day: 1970, cell: cell_at(146, 62) })
  expect step_forward(voyage, day_of(1960, 12, 16)).map(day => news_on(voyage, day))
    == "Yourope is now a continent"
  expect step_forward(voyage, day_of(1960, 12, 17)).map(day => news_on(voyage, day))
    == "Yourope dives to the keel"
}

test "stepping through a dry dock shows each headline that's new on any of its days" {
  set_time_limit(5m)
  logged = Voyage()
  var moved = 0
  for trial in 0..24 {
    (first, cell) = (dock_days[trial % 3], scattered_cell(trial, (7, 9)))

    // The painters reach the scrape within a month, and end its act early.
    day = max(first, first + column_of(cell) / 3 - 1 - scatter(trial, 8) % 30)
    voyage = logged.with_scrape(Scrape { day, cell })
    last = first + days_in_dock
    billed = Set.of(List.filled_by(days_in_dock, days => news_on(voyage, first + days))).keys()
    var stops = List<Day>(), at = first - 1
    while step_forward(voyage, at) is some(stop) and stop < last {
      stops.push(stop)
      at = stop
    }

    expect Set.of(stops.map(stop => news_on(voyage, stop))).keys() == billed
    for i in 1..stops.size { expect step_back(voyage, stops[i]) == stops[i - 1] }
    expect step_back(voyage, last) == at

    // A later day of the drowning leads back to the scrape's act, if that came between.
    if day > first and news_on(voyage, last - 1) == billed[0] {
      expect step_back(voyage, last - 1) == at
    }

    // Only a stop that wouldn't show its act is moved.
    for planned in best_days(voyage.acts).filter(planned => first <= planned < last) {
      shows_act = news_on(voyage, planned) == news_on(voyage, opening_day(voyage.acts, planned))
      expect stops.has(planned) == shows_act
      if not shows_act { moved += 1 }
    }
  }

  expect moved > 5
}
