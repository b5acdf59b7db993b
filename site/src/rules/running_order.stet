// Getting about the programme: stepping from act to act, and playing it through.
import ./calendar { Day, last_day }
import ./programme { Act }
import ./voyage { Voyage }

const seconds_an_act = 2.8

// Stepping stops a little way into an act, when there's more to see than on its first day.
fn best_days(acts: [Act]) -> List<Day> {
  acts.map(act => Day(act.day + min(60, (closing_day(acts, act.day) - act.day) / 2)))
}

fn opening_day(acts: [Act], day: Day) -> Day { acts.last_where(act => act.day <= day)?.day else 0 }

fn closing_day(acts: [Act], day: Day) -> Day {
  acts.first_where(act => act.day > day)?.day else last_day
}

pub fn next_stop(acts: [Act], day: Day) -> Day? {
  best_days(acts).get(acts.count(act => act.day <= day))
}

pub fn previous_stop(acts: [Act], day: Day) -> Day? {
  best_days(acts).get(acts.count(act => act.day <= day) - 2)
}

// A land that outgrows its rank can steal the next act's headline, and stepping skips the repeat.
pub fn step_forward(voyage: Voyage, day: Day) -> Day? {
  claim if result is some(reached) and voyage.poster_on(day).headliner is :promotion(land, rank) {
    voyage.poster_on(reached).headliner != :promotion(land, rank)
  }

  var stop = try next_stop(voyage.acts, day)
  while bills_same_rank(voyage, day, stop) { stop = try next_stop(voyage.acts, stop) }
  stop
}

pub fn step_back(voyage: Voyage, day: Day) -> Day? {
  stop = try previous_stop(voyage.acts, first_billed(voyage, day))
  first_billed(voyage, stop)
}

// Goes back over any stops that bill the same land at the same rank as this day does.
fn first_billed(voyage: Voyage, day: Day) -> Day {
  var first = day
  while previous_stop(voyage.acts, first) is some(stop) and bills_same_rank(voyage, day, stop) {
    first = stop
  }

  first
}

fn bills_same_rank(voyage: Voyage, day: Day, other_day: Day) -> Bool {
  headliner = voyage.poster_on(day).headliner
  headliner is :promotion(_, _) and voyage.poster_on(other_day).headliner == headliner
}

// Time runs at whatever speed leaves each headline up for long enough to read.
pub fn days_a_second(acts: [Act], day: Day) -> F64 {
  F64(max(1, closing_day(acts, day) - opening_day(acts, day))) / seconds_an_act
}
