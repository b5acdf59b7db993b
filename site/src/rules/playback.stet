// Play's clock, which gives each act the same time, however many days it has.
import ./calendar { Day, last_day }
import ./programme { Act, closing_day, opening_day }

const seconds_an_act = 2.8

// Where the show has got to after one more frame. These days have fractions.
pub fn play_on(acts: [Act], exact_day: F64, seconds: F64) -> F64 {
  day = exact_day.to_int_clamped(0, last_day)

  // A frame stops where the next act opens, since that has a speed of its own.
  min(exact_day + seconds * days_a_second(acts, day), F64(closing_day(acts, day)))
}

// Time runs at whatever speed leaves each headline up for long enough to read.
fn days_a_second(acts: [Act], day: Day) -> F64 {
  F64(max(1, closing_day(acts, day) - opening_day(acts, day))) / seconds_an_act
}
