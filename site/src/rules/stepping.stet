// Stepping from act to act. Each act has one stop, which `stop_for` finds. The buttons go from stop
// to stop, and pass over any that would only repeat the rank that's on the poster.
import ./calendar { Day, last_day }
import ./programme { Act, closing_day, is_booked, is_in_order }
import ./voyage { Voyage }

const most_days_in = 60

// These two say whether a step would go anywhere. They're asked on every frame of a drag, so they
// don't take the step, which works out several posters.
pub fn can_step_forward(day: Day) -> Bool { day < last_day }
pub fn can_step_back(voyage: Voyage, day: Day) -> Bool { act_booked_on(voyage.acts, day) > 0 }

// A land that outgrows its rank can steal the next act's headline, and stepping skips the repeat.
pub fn step_forward(voyage: Voyage, day: Day) -> Day? {
  claim if result is some(reached) and voyage.poster_on(day).headliner is :promotion(land, rank) {
    voyage.poster_on(reached).headliner != :promotion(land, rank)
  }

  // Until the last day, it always gets to an act that hadn't yet opened.
  claim (result is none) == (day == last_day)
  claim (result is not none) == can_step_forward(day)
  claim if result is some(reached) {
    any act in voyage.acts { day < act.day <= reached }
  }

  claim if result is some(reached) { skips_only_repeats(voyage, day, reached) }
  claim if result is some(reached) { is_worth_stopping_on(voyage, reached) }

  for number in act_booked_on(voyage.acts, day) + 1..voyage.acts.size {
    invariant every skipped in 0..number {
      if day < voyage.acts[skipped].day { repeats(voyage, skipped, day) }
    }

    stop = stop_for(voyage, number)
    if not bills_same_rank(voyage, day, stop) { return stop }
  }

  none
}

// Where several stops running bill the same rank, stepping forward lands on the first. So this
// leaves the run that it's in, and goes to the first stop of the run before.
pub fn step_back(voyage: Voyage, day: Day) -> Day? {
  claim if result is some(reached) { reached < day and is_worth_stopping_on(voyage, reached) }

  // An act that's on a poster in between is on one at either end, or repeats the rank there.
  claim every number in 0..voyage.acts.size {
    every between in (result else 0)..day {
      if is_on_the_poster(voyage, number, between) {
        is_on_the_poster(voyage, number, day)
          or (result is some(reached) and is_on_the_poster(voyage, number, reached))
          or repeats(voyage, number, day)
          or (result is some(reached) and repeats(voyage, number, reached))
      }
    }
  }

  stop = try stop_before(voyage, start_of_repeats(voyage, day))
  start_of_repeats(voyage, stop)
}

// Goes back over any stops that bill the same land at the same rank as this day does.
fn start_of_repeats(voyage: Voyage, day: Day) -> Day {
  claim has_only_repeats(voyage, result, day)

  var first = day
  while stop_before(voyage, first) is some(stop) and bills_same_rank(voyage, day, stop) {
    invariant has_only_repeats(voyage, first, day)

    first = stop
  }

  first
}

// The stop of the act before. Once the day's own act has left the poster, it's that one's instead.
fn stop_before(voyage: Voyage, day: Day) -> Day? {
  claim if result is some(stop) { stop < day and is_worth_stopping_on(voyage, stop) }
  claim every number in 0..voyage.acts.size {
    every between in (result else 0)..day {
      if is_on_the_poster(voyage, number, between) {
        is_on_the_poster(voyage, number, day)
          or (result is some(stop) and is_on_the_poster(voyage, number, stop))
      }
    }
  }

  number = act_booked_on(voyage.acts, day)
  if number >= 0 and not shows_its_booked_act(voyage, day) {
    stop = stop_for(voyage, number, aim_no_later_than: day)
    if stop < day { return stop }
  }

  if number > 0 { stop_for(voyage, number - 1) } else { none }
}

// Stepping aims for a day that's a little way into the act. An act can leave the poster early, as
// when it's painted over, and if it isn't there that day, the stop is on the first day that it is.
fn stop_for(voyage: Voyage, number: Int, aim_no_later_than: Day = last_day) -> Day {
  proved require 0 <= number < voyage.acts.size and voyage.acts[number].day <= aim_no_later_than
  spec aimed_at = min(best_day(voyage.acts, number), aim_no_later_than)
  claim is_booked(voyage.acts, number, result) and is_worth_stopping_on(voyage, result)
  claim if is_on_the_poster(voyage, number, aimed_at) {
    result == aimed_at
  } else {
    every day: Day {
      if is_on_the_poster(voyage, number, day) { result <= day }
    }
  }

  aim = min(best_day(voyage.acts, number), aim_no_later_than)
  if shows_its_booked_act(voyage, aim) { return aim }
  for day in voyage.acts[number].day..closing_day(voyage.acts, aim) {
    invariant every earlier in 0..day { not is_on_the_poster(voyage, number, earlier) }

    if shows_its_booked_act(voyage, day) { return day }
  }

  aim
}

// Part way through an act, there's more to see than on its first day.
fn best_day(acts: [Act], number: Int) -> Day {
  proved require 0 <= number < acts.size
  claim if is_in_order(acts) { is_booked(acts, number, result) }

  opening = acts[number].day
  opening + min(most_days_in, (closing_day(acts, opening) - opening) / 2)
}

// The act's position in the programme, or -1 if none has opened.
fn act_booked_on(acts: [Act], day: Day) -> Int {
  claim -1 <= result < acts.size
  claim if is_in_order(acts) {
    every number in 0..acts.size { (acts[number].day <= day) == (number <= result) }
  }

  proof opened_acts_come_first(acts, day)
  acts.count(act => act.day <= day) - 1
}

proof fn opened_acts_come_first(acts: [Act], day: Day) {
  claim if is_in_order(acts) {
    every number in 0..acts.size {
      (acts[number].day <= day) == (number < acts.count(act => act.day <= day))
    }
  }

  if acts.size > 0 { opened_acts_come_first(acts[..acts.size - 1], day) }
}

// Whether the day's headline is that of the act that's booked for it, and not a stand-in such as
// the drowning. Any rank counts, since only a land's own promotion puts one on the poster.
fn shows_its_booked_act(voyage: Voyage, day: Day) -> Bool {
  claim every number in 0..voyage.acts.size {
    if is_booked(voyage.acts, number, day) { result == is_on_the_poster(voyage, number, day) }
  }

  headliner = voyage.poster_on(day).headliner
  headliner is :promotion(_, _) or headliner == voyage.acts.last_where(act => act.day <= day)?.feat
}

fn bills_same_rank(voyage: Voyage, day: Day, other_day: Day) -> Bool {
  headliner = voyage.poster_on(day).headliner
  headliner is :promotion(_, _) and voyage.poster_on(other_day).headliner == headliner
}

// The rest of this file defines the words that the claims use.

// Whether the day's headline is this act's. A promotion may have gone on to a higher rank.
spec fn is_on_the_poster(voyage: Voyage, number: Int, day: Day) -> Bool {
  is_booked(voyage.acts, number, day)
    and voyage.poster_on(day) returns _
    and (voyage.poster_on(day).headliner == voyage.acts[number].feat
      or (voyage.acts[number].feat is :promotion(booked, _)
        and voyage.poster_on(day).headliner is :promotion(land, _)
        and land == booked))
}

// If the act that's booked for this day is ever on the poster, it's on this day's.
spec fn is_worth_stopping_on(voyage: Voyage, stop: Day) -> Bool {
  every number in 0..voyage.acts.size {
    every day: Day {
      if is_booked(voyage.acts, number, stop) and is_on_the_poster(voyage, number, day) {
        is_on_the_poster(voyage, number, stop)
      }
    }
  }
}

// Each act that both opens and closes between the two days repeats the first day's headline.
spec fn skips_only_repeats(voyage: Voyage, from: Day, to: Day) -> Bool {
  every number in 0..voyage.acts.size - 1 {
    if from < voyage.acts[number].day and voyage.acts[number + 1].day <= to {
      voyage.poster_on(from).headliner is :promotion(land, rank)
        and voyage.acts[number].feat is :promotion(booked, _)
        and booked == land
        and any day: Day {
          is_booked(voyage.acts, number, day)
            and voyage.poster_on(day).headliner == :promotion(land, rank)
        }
    }
  }
}

// Whether, on one of its days, this act bills the land and the rank that are billed on `day`.
spec fn repeats(voyage: Voyage, number: Int, day: Day) -> Bool {
  any other_day: Day {
    is_booked(voyage.acts, number, other_day) and has_same_rank(voyage, day, other_day)
  }
}

spec fn has_same_rank(voyage: Voyage, day: Day, other_day: Day) -> Bool {
  voyage.poster_on(day) returns _
    and voyage.poster_on(other_day) returns _
    and voyage.poster_on(day).headliner is :promotion(land, rank)
    and voyage.poster_on(other_day).headliner == :promotion(land, rank)
}

// Each act that's on a poster from `first` to `day` repeats the rank that's billed on `day`.
spec fn has_only_repeats(voyage: Voyage, first: Day, day: Day) -> Bool {
  first == day
    or (first < day
      and is_worth_stopping_on(voyage, first)
      and has_same_rank(voyage, day, first)
      and every number in 0..voyage.acts.size {
        every between in first..=day {
          if is_on_the_poster(voyage, number, between) { repeats(voyage, number, day) }
        }
      })
}
