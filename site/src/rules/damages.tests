import ./calendar { Day, day_of, last_day }
import ./docks { dock_days }
import ./logbook { Scrape, name_of }
import ./plating { cell_at }
import ./sketches { scattered_cell }
import ./voyage { Voyage }

const usurper = Scrape { day: 598, cell: cell_at(46, 13) }

fn bill_for(scrape: Scrape, day: Day) -> Bill {
  logged = Voyage()
  logged.with_scrape(scrape).poster_on(day).bill(logged) else panic("there's no bill")
}

fn victims(bill: Bill) -> List<(Text, Int, Bool)> {
  bill.seizures.map(seizure => (name_of(seizure.victim), seizure.area, seizure.is_wiped_out))
}

test "a scrape that swallows two countries and bites three more is billed for all five" {
  bill = bill_for(usurper, day_of(1984, 4, 10))
  expect victims(bill) == [
    ("Ladelaide", 225, true),
    ("Bargentina", 177, false),
    ("Hispannerola", 72, true),
    ("Tugoslavia", 68, false),
    ("Buoyhemia", 24, false),
  ]
  expect (bill.discovered, bill.yourope()) == (932, 1498)
  expect (bill.let_loose, bill.changed_hands, bill.spared) == (0, 0, 3)
  expect (bill.rust_but_for_you, bill.rust_thanks_to_you) == (7730, 8659)
}

test "a tie goes to the earlier incident" {
  tied = victims(bill_for(usurper, day_of(1979, 8, 18))).filter(victim => victim.1 == 31)
  expect tied.map(victim => victim.0) == ["Tugoslavia", "Bargentina"]
}

test "a scrape is billed for what other lands do because of it" {
  bill = bill_for(Scrape { day: 398, cell: cell_at(120, 50) }, last_day)
  expect victims(bill) == [("Antiquaysia", 494, false), ("Quaysia", 455, false)]
  expect (bill.discovered, bill.yourope()) == (445, 1394)
  expect (bill.let_loose, bill.changed_hands, bill.spared) == (5, 2, 0)
  expect (bill.rust_but_for_you, bill.rust_thanks_to_you) == (9295, 9745)
}

test "there's no bill without a scrape, or before its day" {
  logged = Voyage()
  expect logged.poster_on(last_day).bill(logged) is none
  expect logged.with_scrape(usurper).poster_on(usurper.day - 1).bill(logged) is none
}

test "drowned ground counts as paint, and a scratch for nothing" {
  for (day, area) in [(day_of(1965, 3, 22), 84), (day_of(1965, 3, 23), 51)] {
    expect victims(bill_for(usurper, day)).has(("Ladelaide", area, true))
  }

  expect bill_for(usurper, day_of(1965, 5, 27)).has_nothing_to_pay()
  expect bill_for(Scrape { day: 4000, cell: cell_at(84, 40) }, 4000).has_nothing_to_pay()
}

test "wherever the scrape is, the bill balances against the two posters" {
  set_time_limit(120s)
  logged = Voyage()
  for trial in 0..12 {
    cell = scattered_cell(trial, (11, 12))
    scrape = Scrape { day: trial * 700, cell }
    voyage = logged.with_scrape(scrape)
    for day in [scrape.day, dock_days[1] + 40, dock_days[2] - 1, dock_days[2] + 400, last_day] {
      (poster, before) = (voyage.poster_on(day), logged.poster_on(day).chart)
      bill = poster.bill(logged) else panic("there's no bill")
      differing = List
        .filled_by(cell_count, foot => foot)
        .count(foot => poster.chart.land_at(foot) != before.land_at(foot))
      expect bill.yourope() + bill.let_loose + bill.changed_hands + bill.spared == differing
      expect bill.has_nothing_to_pay() == (differing == 0)
      expect bill.yourope() == poster.chart.area(visitor_land)
      expect poster.chart.rusted_area() - before.rusted_area()
        == bill.discovered + bill.let_loose - bill.spared
    }
  }
}
