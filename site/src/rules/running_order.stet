// Getting about the programme: stepping from act to act, and playing it through.
import ./calendar { Day, last_day }
import ./programme { Act, is_in_order, is_showing }
import ./voyage { Voyage }

const seconds_an_act = 2.8

// Stepping stops a little way into an act, when there's more to see than on its first day.
fn best_days(acts: [Act]) -> List<Day> {
  acts.map(act => Day(act.day + min(60, (closing_day(acts, act.day) - act.day) / 2)))
}

fn opening_day(acts: [Act], day: Day) -> Day { acts.last_where(act => act.day <= day)?.day else 0 }

fn closing_day(acts: [Act], day: Day) -> Day {
  acts.first_where(act => act.day > day)?.day else last_day
}

pub fn next_stop(acts: [Act], day: Day) -> Day? {
  claim if is_in_order(acts) {
    if result is some(stop) {
      any number in 0..acts.size {
        is_next(acts, number, day) and is_showing(acts, number, stop)
      }
    } else {
      every act in acts { act.day <= day }
    }
  }

  proof opened_acts_come_first(acts, day)
  best_days(acts).get(acts.count(act => act.day <= day))
}

// Whether this is the first act to open after `day`.
spec fn is_next(acts: [Act], number: Int, day: Day) -> Bool {
  day < acts[number].day and (number == 0 or acts[number - 1].day <= day)
}

proof fn opened_acts_come_first(acts: [Act], day: Day) {
  claim if is_in_order(acts) {
    every number in 0..acts.size {
      (acts[number].day <= day) == (number < acts.count(act => act.day <= day))
    }
  }

  if acts.size > 0 { opened_acts_come_first(acts[..acts.size - 1], day) }
}

pub fn previous_stop(acts: [Act], day: Day) -> Day? {
  best_days(acts).get(acts.count(act => act.day <= day) - 2)
}

// A land that outgrows its rank can steal the next act's headline, and stepping skips the repeat.
pub fn step_forward(voyage: Voyage, day: Day) -> Day? {
  claim if result is some(reached) and voyage.poster_on(day).headliner is :promotion(land, rank) {
    voyage.poster_on(reached).headliner != :promotion(land, rank)
  }

  // Until the last day, it always gets to an act that hadn't yet opened.
  claim (result is none) == (day == last_day)
  claim if result is some(reached) {
    any act in voyage.acts { day < act.day <= reached }
  }

  claim if result is some(reached) { skips_only_repeats(voyage, day, reached) }
  claim if result is some(reached) { is_worth_stopping_on(voyage, reached) }

  var stop = try next_stop(voyage.acts, day)
  while bills_same_rank(voyage, day, stop) {
    // Each turn passes over one more act, which has just been seen to be a repeat.
    invariant skips_only_repeats(voyage, day, stop)
    decreases last_day - stop

    stop = try next_stop(voyage.acts, stop)
  }

  stop
}

// Each act that both opens and closes between the two days repeats the first day's headline.
spec fn skips_only_repeats(voyage: Voyage, from: Day, to: Day) -> Bool {
  every number in 0..voyage.acts.size - 1 {
    if from < voyage.acts[number].day and voyage.acts[number + 1].day <= to {
      voyage.poster_on(from).headliner is :promotion(land, rank)
        and voyage.acts[number].feat is :promotion(booked, _)
        and booked == land
        and any day: Day {
          is_showing(voyage.acts, number, day)
            and voyage.poster_on(day).headliner == :promotion(land, rank)
        }
    }
  }
}

// Whether the day's headline is this act's. A promotion may have gone on to a higher rank.
spec fn is_on_the_poster(voyage: Voyage, number: Int, day: Day) -> Bool {
  is_showing(voyage.acts, number, day)
    and voyage.poster_on(day) returns _
    and (voyage.poster_on(day).headliner == voyage.acts[number].feat
      or (voyage.acts[number].feat is :promotion(booked, _)
        and voyage.poster_on(day).headliner is :promotion(land, _)
        and land == booked))
}

// If the act that's booked for this day is ever on the poster, it's on this day's.
spec fn is_worth_stopping_on(voyage: Voyage, stop: Day) -> Bool {
  every number in 0..voyage.acts.size {
    every day: Day {
      if is_showing(voyage.acts, number, stop) and is_on_the_poster(voyage, number, day) {
        is_on_the_poster(voyage, number, stop)
      }
    }
  }
}

pub fn step_back(voyage: Voyage, day: Day) -> Day? {
  claim if result is some(reached) { reached < day and is_worth_stopping_on(voyage, reached) }

  // An act that's on a poster in between is on one at either end, or repeats the rank there.
  claim every number in 0..voyage.acts.size {
    every between in (result else 0)..day {
      if is_on_the_poster(voyage, number, between) {
        is_on_the_poster(voyage, number, day)
          or (result is some(reached) and is_on_the_poster(voyage, number, reached))
          or repeats(voyage, number, day)
          or (result is some(reached) and repeats(voyage, number, reached))
      }
    }
  }

  stop = try previous_stop(voyage.acts, first_billed(voyage, day))
  first_billed(voyage, stop)
}

// Whether, on one of its days, this act bills the land and the rank that are billed on `day`.
spec fn repeats(voyage: Voyage, number: Int, day: Day) -> Bool {
  any other_day: Day {
    is_showing(voyage.acts, number, other_day) and has_same_rank(voyage, day, other_day)
  }
}

spec fn has_same_rank(voyage: Voyage, day: Day, other_day: Day) -> Bool {
  voyage.poster_on(day) returns _
    and voyage.poster_on(other_day) returns _
    and voyage.poster_on(day).headliner is :promotion(land, rank)
    and voyage.poster_on(other_day).headliner == :promotion(land, rank)
}

// Goes back over any stops that bill the same land at the same rank as this day does.
fn first_billed(voyage: Voyage, day: Day) -> Day {
  var first = day
  while previous_stop(voyage.acts, first) is some(stop) and bills_same_rank(voyage, day, stop) {
    first = stop
  }

  first
}

fn bills_same_rank(voyage: Voyage, day: Day, other_day: Day) -> Bool {
  headliner = voyage.poster_on(day).headliner
  headliner is :promotion(_, _) and voyage.poster_on(other_day).headliner == headliner
}

// Where the show has got to after one more frame. These days have fractions.
pub fn play_on(acts: [Act], exact_day: F64, seconds: F64) -> F64 {
  day = exact_day.to_int_clamped(0, last_day)

  // A frame stops where the next act opens, since that has a speed of its own.
  min(exact_day + seconds * days_a_second(acts, day), F64(closing_day(acts, day)))
}

// Time runs at whatever speed leaves each headline up for long enough to read.
fn days_a_second(acts: [Act], day: Day) -> F64 {
  F64(max(1, closing_day(acts, day) - opening_day(acts, day))) / seconds_an_act
}
