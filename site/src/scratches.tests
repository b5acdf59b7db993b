// Page tests of the scratch that's left by damage that founds nothing.
import test_tabs { BrowserTab, css, open_tab }
import ./rules/calendar { Day, day_of }

with test_tabs

// The column and row of each foot that a scratch is drawn through.
fn scratched_on(tab: BrowserTab, day: Day) -> List<(Int, Int)> {
  tab.type("Date", "{day}")
  if tab.count(css(".scratch")) == 0 { return [] }
  path = tab.attribute(css(".scratch .bare-steel"), "d") else panic("the scratch has no line")
  feet = path
    .replace("M", " ")
    .replace("L", " ")
    .trim()
    .split(' ')
    .list()
    .map(word => ((word.to_int() else panic("not a number")) + 5) / 10)
  Set.of(List.filled_by(feet.size / 2, i => (feet[2 * i], feet[2 * i + 1]))).keys()
}

const on_quaysia: List<(Int, Int)> = [(84, 40), (85, 41), (86, 42), (87, 43)]

test "a direct hit leaves a scratch in the ring, which is only a mark on Quaysia" {
  set_time_limit(120s)
  tab = open_tab("/?scrape=4000-84-40")
  expect scratched_on(tab, day_of(1964, 12, 13)) == []
  expect scratched_on(tab, day_of(1964, 12, 14)) == on_quaysia
  expect tab.attribute(css(".ring"), "transform") == "translate(840 400)"
  expect tab.has_text(css(".tally"), "Rust: 2,490 of")
  expect not tab.texts(css(".place-name")).has("Yourope")
  tab.point_at(css(".ship"), 850.0, 410.0)
  expect tab.texts(css(".plaque strong")) == ["Quaysia"]
}

test "a scratch outlasts its headline, goes foot by foot under the brush, and doesn't come back" {
  set_time_limit(120s)
  tab = open_tab("/?scrape=4000-84-40")
  expect scratched_on(tab, day_of(1965, 4, 4)) == on_quaysia
  expect tab.has_text(css(".headline"), "The known world will now drown")
  expect scratched_on(tab, day_of(1965, 4, 5)) == [(87, 43)]
  expect scratched_on(tab, day_of(1965, 4, 6)) == []
  expect scratched_on(tab, day_of(1967, 9, 10)) == []
  for (column, row) in on_quaysia {
    tab.point_at(css(".ship"), F64(10 * column), F64(10 * row))
    expect tab.has_text(css(".plaque"), "Quaysia, an empire of")
  }
}

test "an incident that the scrape forestalled leaves a scratch, and the scrape leaves none" {
  set_time_limit(120s)
  tab = open_tab("/?scrape=598-46-13")
  expect scratched_on(tab, 598) == [] and scratched_on(tab, day_of(1958, 11, 3)) == []
  expect scratched_on(tab, day_of(1958, 11, 4)) == [(46, 14), (47, 14)]
  expect tab.has_text(css(".headline"), "Yourope takes a direct hit")
  expect scratched_on(tab, day_of(1965, 3, 22)) == [(46, 14), (47, 14)]
  expect scratched_on(tab, day_of(1965, 3, 23)) == []
}
