import ./plating { cell_at }
import ./sketches { block, sketch }

test "pointing into a strait finds the nearer shore, and open sea finds nothing" {
  chart = sketch([block(80, 20, 5, 20), block(89, 20, 4, 4)])
  expect land_pointed_at(chart, cell_at(86, 21)) == 0
  expect land_pointed_at(chart, cell_at(87, 21)) == 1
  expect land_pointed_at(chart, cell_at(77, 21)) == 0
  expect land_pointed_at(chart, cell_at(76, 21)) is none
}

test "a land's fortunes give its rank and its area" {
  chart = sketch([block(80, 20, 30, 40), block(130, 20, 4, 4)])
  expect fortunes(chart, 0) == "an empire of 1,200 sq ft"
  expect fortunes(chart, 1) == "a speck of 16 sq ft"
}
