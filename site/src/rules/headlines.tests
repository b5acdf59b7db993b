import ./calendar { day_of, last_day }
import ./voyage { Voyage }

test "the hemispheres touch because of two quays" {
  poster = Voyage().poster_on(day_of(1984, 5, 1))
  expect headline_for(poster.headliner) == bill("Two hemispheres will now touch,", "without a net")
  expect causes(poster) == [
    LogEntry { day: day_of(1955, 2, 3), wording: "Bumped quay. Soup for lunch." },
    LogEntry { day: day_of(1956, 1, 17), wording: "Bumped other quay. Same soup for lunch." },
  ]
}

test "every headline has a cause that is already in the log, and a lunch" {
  voyage = Voyage()
  for day in 0..=last_day by 61 {
    entries = causes(voyage.poster_on(day))
    expect not entries.is_empty()
    expect entries.all(entry => entry.day <= day and entry.wording.ends_with(" for lunch."))
  }
}
