fn acts_on(days: [Day]) -> List<Act> { days.map(day => Act { day, feat: :spotless }) }

test "stepping visits each act once, even one that lasts a day" {
  acts = acts_on([0, 80, 81, last_day])
  expect next_stop(acts, 0) == 80 and next_stop(acts, 80) == 141
  expect next_stop(acts, 81) == last_day and next_stop(acts, last_day) is none
  expect previous_stop(acts, last_day) == 141 and previous_stop(acts, 5000) == 80
  expect previous_stop(acts, 80) == 40 and previous_stop(acts, 79) is none
}

test "a long act plays faster than a short one" {
  acts = acts_on([0, 28, 308])
  expect days_a_second(acts, 27).round() == 10.0 and days_a_second(acts, 28).round() == 100.0
}
