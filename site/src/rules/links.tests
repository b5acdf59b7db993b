import ./calendar { last_day }
import ./plating { is_steel }

test "a scrape reads back as it was written, unless it misses the hull" (scrape: Scrape) {
  expect read_scrape(write_scrape(scrape))
    == if is_steel(scrape.cell) { some(scrape) } else { none }
}

test "a mangled scrape is no scrape" {
  expect read_scrape(each("", "5-120", "5-120-30-1", "14611-120-30", "5-360-30", "x-120-30"))
    is none
}

test "each day of the forty years reads back as it was written" {
  for day in 0..=last_day { expect read_day("{date_of(day)}") == day }
}

test "anything but a real date of the forty years, in just that form, is no date" {
  expect read_day(
    each(
      "",
      "soup",
      "1983-02-29",
      "1953-12-31",
      "1994-01-02",
      "1984-4-10",
      "84-04-10",
      "1984/04/10",
      "1984-04-10 ",
      " 1984-04-10",
      "1984-04-10T00:00",
      "+984-04-10",
      "1984-+4-10",
      "1984-04-00",
      "01984-04-10",
      "11057",
    )
  ) is none
}
