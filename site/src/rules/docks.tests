test "the new coat ends exactly where the painters are" {
  dock = each(0..3)
  day = dock_days[dock] + each(0, 1, 40, 78)
  painted = columns_painted(day) else panic("she should be in dock")
  expect coat_on(painted - 1, day) == dock + 1
  expect coat_on(painted, day) == dock
}

test "she leaves dock once the bow is painted" {
  first = dock_days[0]
  expect columns_painted(first - 1) is none and newest_coat(first - 1) == 0
  expect columns_painted(first + 79) == 240
  expect columns_painted(first + 80) is none
}
