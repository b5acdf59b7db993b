// Stepping from act to act.
import ./calendar { Day, last_day }
import ./programme { Act, closing_day, is_booked, is_in_order, opening_day }
import ./voyage { Voyage }

// Stepping stops a little way into an act, when there's more to see than on its first day.
fn best_days(acts: [Act]) -> List<Day> {
  acts.map(act => Day(act.day + min(60, (closing_day(acts, act.day) - act.day) / 2)))
}

pub fn next_stop(acts: [Act], day: Day) -> Day? {
  claim if is_in_order(acts) {
    if result is some(stop) {
      any number in 0..acts.size { is_next(acts, number, day) and is_booked(acts, number, stop) }
    } else {
      every act in acts { act.day <= day }
    }
  }

  proof opened_acts_come_first(acts, day)
  best_days(acts).get(acts.count(act => act.day <= day))
}

// Whether this is the first act to open after `day`.
spec fn is_next(acts: [Act], number: Int, day: Day) -> Bool {
  day < acts[number].day and (number == 0 or acts[number - 1].day <= day)
}

proof fn opened_acts_come_first(acts: [Act], day: Day) {
  claim if is_in_order(acts) {
    every number in 0..acts.size {
      (acts[number].day <= day) == (number < acts.count(act => act.day <= day))
    }
  }

  if acts.size > 0 { opened_acts_come_first(acts[..acts.size - 1], day) }
}

// The stop of the latest act to have opened, which may be on either side of `day`.
fn latest_stop(acts: [Act], day: Day) -> Day? {
  claim if is_in_order(acts) {
    every number in 0..acts.size {
      is_booked(acts, number, day) == (result is some(stop) and is_booked(acts, number, stop))
    }
  }

  proof opened_acts_come_first(acts, day)
  best_days(acts).get(acts.count(act => act.day <= day) - 1)
}

pub fn previous_stop(acts: [Act], day: Day) -> Day? {
  claim if is_in_order(acts) {
    if result is some(stop) {
      any number in 1..acts.size {
        is_booked(acts, number, day) and is_booked(acts, number - 1, stop)
      }
    } else {
      every number in 1..acts.size { day < acts[number].day }
    }
  }

  proof opened_acts_come_first(acts, day)
  best_days(acts).get(acts.count(act => act.day <= day) - 2)
}

// An act can leave the poster early, as when it's painted over. If it isn't there on the day that
// was planned, the stop is on the first day that it is.
fn in_time(voyage: Voyage, planned: Day) -> Day {
  claim is_worth_stopping_on(voyage, result)
  claim every number in 0..voyage.acts.size {
    is_booked(voyage.acts, number, result) == is_booked(voyage.acts, number, planned)
  }

  claim every number in 0..voyage.acts.size {
    if is_on_the_poster(voyage, number, planned) {
      result == planned
    } else if is_booked(voyage.acts, number, planned) {
      every day: Day {
        if is_on_the_poster(voyage, number, day) { result <= day }
      }
    }
  }

  if has_its_act(voyage, planned) { return planned }
  for day in opening_day(voyage.acts, planned)..closing_day(voyage.acts, planned) {
    invariant every number in 0..voyage.acts.size {
      every earlier in 0..day {
        not (is_booked(voyage.acts, number, planned) and is_on_the_poster(voyage, number, earlier))
      }
    }

    if has_its_act(voyage, day) { return day }
  }

  planned
}

// Only a land's own promotion puts a rank on the poster.
fn has_its_act(voyage: Voyage, day: Day) -> Bool {
  claim every number in 0..voyage.acts.size {
    if is_booked(voyage.acts, number, day) { result == is_on_the_poster(voyage, number, day) }
  }

  headliner = voyage.poster_on(day).headliner
  headliner is :promotion(_, _) or headliner == voyage.acts.last_where(act => act.day <= day)?.feat
}

// A land that outgrows its rank can steal the next act's headline, and stepping skips the repeat.
pub fn step_forward(voyage: Voyage, day: Day) -> Day? {
  claim if result is some(reached) and voyage.poster_on(day).headliner is :promotion(land, rank) {
    voyage.poster_on(reached).headliner != :promotion(land, rank)
  }

  // Until the last day, it always gets to an act that hadn't yet opened.
  claim (result is none) == (day == last_day)
  claim if result is some(reached) {
    any act in voyage.acts { day < act.day <= reached }
  }

  claim if result is some(reached) { skips_only_repeats(voyage, day, reached) }
  claim if result is some(reached) { is_worth_stopping_on(voyage, reached) }

  var stop = in_time(voyage, try next_stop(voyage.acts, day))
  while bills_same_rank(voyage, day, stop) {
    // Each turn passes over one more act, which has just been seen to be a repeat.
    invariant skips_only_repeats(voyage, day, stop) and is_worth_stopping_on(voyage, stop)
    decreases last_day - stop

    stop = in_time(voyage, try next_stop(voyage.acts, stop))
  }

  stop
}

// Each act that both opens and closes between the two days repeats the first day's headline.
spec fn skips_only_repeats(voyage: Voyage, from: Day, to: Day) -> Bool {
  every number in 0..voyage.acts.size - 1 {
    if from < voyage.acts[number].day and voyage.acts[number + 1].day <= to {
      voyage.poster_on(from).headliner is :promotion(land, rank)
        and voyage.acts[number].feat is :promotion(booked, _)
        and booked == land
        and any day: Day {
          is_booked(voyage.acts, number, day)
            and voyage.poster_on(day).headliner == :promotion(land, rank)
        }
    }
  }
}

// Whether the day's headline is this act's. A promotion may have gone on to a higher rank.
spec fn is_on_the_poster(voyage: Voyage, number: Int, day: Day) -> Bool {
  is_booked(voyage.acts, number, day)
    and voyage.poster_on(day) returns _
    and (voyage.poster_on(day).headliner == voyage.acts[number].feat
      or (voyage.acts[number].feat is :promotion(booked, _)
        and voyage.poster_on(day).headliner is :promotion(land, _)
        and land == booked))
}

// If the act that's booked for this day is ever on the poster, it's on this day's.
spec fn is_worth_stopping_on(voyage: Voyage, stop: Day) -> Bool {
  every number in 0..voyage.acts.size {
    every day: Day {
      if is_booked(voyage.acts, number, stop) and is_on_the_poster(voyage, number, day) {
        is_on_the_poster(voyage, number, stop)
      }
    }
  }
}

pub fn step_back(voyage: Voyage, day: Day) -> Day? {
  claim if result is some(reached) { reached < day and is_worth_stopping_on(voyage, reached) }

  // An act that's on a poster in between is on one at either end, or repeats the rank there.
  claim every number in 0..voyage.acts.size {
    every between in (result else 0)..day {
      if is_on_the_poster(voyage, number, between) {
        is_on_the_poster(voyage, number, day)
          or (result is some(reached) and is_on_the_poster(voyage, number, reached))
          or repeats(voyage, number, day)
          or (result is some(reached) and repeats(voyage, number, reached))
      }
    }
  }

  stop = try stop_before(voyage, first_billed(voyage, day))
  first_billed(voyage, stop)
}

// Whether, on one of its days, this act bills the land and the rank that are billed on `day`.
spec fn repeats(voyage: Voyage, number: Int, day: Day) -> Bool {
  any other_day: Day {
    is_booked(voyage.acts, number, other_day) and has_same_rank(voyage, day, other_day)
  }
}

spec fn has_same_rank(voyage: Voyage, day: Day, other_day: Day) -> Bool {
  voyage.poster_on(day) returns _
    and voyage.poster_on(other_day) returns _
    and voyage.poster_on(day).headliner is :promotion(land, rank)
    and voyage.poster_on(other_day).headliner == :promotion(land, rank)
}

// The latest act is behind us too, once it has left the poster.
fn stop_before(voyage: Voyage, day: Day) -> Day? {
  claim if result is some(stop) { stop < day and is_worth_stopping_on(voyage, stop) }
  claim every number in 0..voyage.acts.size {
    every between in (result else 0)..day {
      if is_on_the_poster(voyage, number, between) {
        is_on_the_poster(voyage, number, day)
          or (result is some(stop) and is_on_the_poster(voyage, number, stop))
      }
    }
  }

  if not has_its_act(voyage, day) and latest_stop(voyage.acts, day) is some(planned) {
    stop = in_time(voyage, min(planned, day))
    if stop < day { return stop }
  }

  in_time(voyage, try previous_stop(voyage.acts, day))
}

// Goes back over any stops that bill the same land at the same rank as this day does.
fn first_billed(voyage: Voyage, day: Day) -> Day {
  claim has_only_repeats(voyage, result, day)

  var first = day
  while stop_before(voyage, first) is some(stop) and bills_same_rank(voyage, day, stop) {
    invariant has_only_repeats(voyage, first, day)

    first = stop
  }

  first
}

spec fn has_only_repeats(voyage: Voyage, first: Day, day: Day) -> Bool {
  first == day
    or (first < day
      and is_worth_stopping_on(voyage, first)
      and has_same_rank(voyage, day, first)
      and every number in 0..voyage.acts.size {
        every between in first..=day {
          if is_on_the_poster(voyage, number, between) { repeats(voyage, number, day) }
        }
      })
}

fn bills_same_rank(voyage: Voyage, day: Day, other_day: Day) -> Bool {
  headliner = voyage.poster_on(day).headliner
  headliner is :promotion(_, _) and voyage.poster_on(other_day).headliner == headliner
}
