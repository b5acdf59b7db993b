import ./sketches { acts_on }

test "a long act plays faster than a short one" {
  acts = acts_on([0, 28, 308])
  expect days_a_second(acts, 27).round() == 10.0 and days_a_second(acts, 28).round() == 100.0
}

type Run = Int where 1 <= it <= 600
type FrameRate = Int where 4 <= it <= 120

test "each act plays for long enough to read, whatever comes before it" (
  runs: (Run, Run, Run),
  rate: FrameRate,
) {
  days: List<Day> = [0, runs.0, runs.0 + runs.1, runs.0 + runs.1 + runs.2]
  acts = acts_on(days)
  var exact_day = 0.0
  for closing in days[1..] {
    var seconds = 0.0
    while exact_day < F64(closing) and seconds < 10.0 {
      exact_day = play_on(acts, exact_day, 1.0 / F64(rate))
      seconds += 1.0 / F64(rate)
    }

    expect 2.5 < seconds < 3.5
  }
}
