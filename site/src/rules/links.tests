import ./plating { is_steel }

test "a scrape reads back as it was written, unless it misses the hull" (scrape: Scrape) {
  expect read_scrape(write_scrape(scrape))
    == if is_steel(scrape.cell) { some(scrape) } else { none }
}

test "a mangled scrape is no scrape" {
  expect read_scrape(each("", "5-120", "5-120-30-1", "14611-120-30", "5-360-30", "x-120-30"))
    is none
}
