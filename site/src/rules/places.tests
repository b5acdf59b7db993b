import ./plating { cell_at }
import ./sketches { block, sketch }

test "a land's capital is her most central foot, whichever other lands are asked for" {
  chart = sketch([block(20, 20, 3, 3), block(100, 30, 9, 5)])
  (first, second) = (cell_at(21, 21), cell_at(104, 32))
  expect capitals(chart, [1, 2, 0]).map((land, cell) => (land, cell)) == [(1, second), (0, first)]
  expect capital_of(chart, 0) == first and capital_of(chart, 1) == second
  expect capital_of(chart, 2) is none
}
