test "every incident is on the hull, in order of date, with a name of its own" {
  expect logged_damage.all(damage => not damage.cells.is_empty())
  days = logged_damage.map(damage => damage.day)
  expect days == days.sorted()
  expect Set.of(List.filled_by(visitor_land + 1, land => name_of(land))).size == visitor_land + 1
}

test "the quay is logged as the brief has it" {
  expect entry_of(1).wording() == "Bumped quay. Soup for lunch."
}

test "a scrape at the keel stops at the edge of the steel" {
  expect Scrape { day: 9, cell: cell_at(100, 68) }.damage().cells == [cell_at(100, 68)]
}
