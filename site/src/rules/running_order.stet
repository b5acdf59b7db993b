// Getting about the programme: stepping from act to act, and playing it through.
import ./calendar { Day, last_day }
import ./programme { Act }

const seconds_an_act = 2.8

// Stepping stops a little way into an act, when there's more to see than on its first day.
fn best_days(acts: [Act]) -> List<Day> {
  acts.map(act => Day(act.day + min(60, (closing_day(acts, act.day) - act.day) / 2)))
}

fn opening_day(acts: [Act], day: Day) -> Day { acts.last_where(act => act.day <= day)?.day else 0 }

fn closing_day(acts: [Act], day: Day) -> Day {
  acts.first_where(act => act.day > day)?.day else last_day
}

pub fn next_stop(acts: [Act], day: Day) -> Day? {
  best_days(acts).get(acts.count(act => act.day <= day))
}

pub fn previous_stop(acts: [Act], day: Day) -> Day? {
  best_days(acts).get(acts.count(act => act.day <= day) - 2)
}

// Time runs at whatever speed leaves each headline up for long enough to read.
pub fn days_a_second(acts: [Act], day: Day) -> F64 {
  F64(max(1, closing_day(acts, day) - opening_day(acts, day))) / seconds_an_act
}
