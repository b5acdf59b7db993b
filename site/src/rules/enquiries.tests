import ./headlines { headline_for }
import ./plating { cell_at }
import ./sketches { block, sketch }

test "pointing into a strait finds the nearer shore, and open sea finds nothing" {
  chart = sketch([block(80, 20, 5, 20), block(89, 20, 4, 4)])
  expect land_pointed_at(chart, cell_at(86, 21)) == 0
  expect land_pointed_at(chart, cell_at(87, 21)) == 1
  expect land_pointed_at(chart, cell_at(77, 21)) == 0
  expect land_pointed_at(chart, cell_at(76, 21)) is none
}

test "a land's fortunes give its rank and its area" {
  chart = sketch([block(80, 20, 30, 40), block(130, 20, 4, 4)])
  expect fortunes(chart, 0) == "an empire of 1,200 sq ft"
  expect fortunes(chart, 1) == "a speck of 16 sq ft"
}

// These words speak of size alone, so they stay true of a land that has neighbours.
table word_for(area: Int) -> Str {
  1..=19    => "a speck"
  20..=149  => "a duchy"
  150..=399 => "a kingdom"
  400..=999 => "a continent"
  else      => "an empire"
}

test "a land of any size has the owner's word for it, whether or not it's joined to another" {
  area = each(1, 19, 20, 149, 150, 399, 400, 999, 1000)
  strait = each(0, 5)
  chart = sketch([block(80, 20, 50, 20)[..area], block(70 - strait, 20, 10, 10)])
  expect fortunes(chart, 0) == "{word_for(area)} of {area.with_commas()} sq ft"
  expect rank_of(area).map(rank => headline_for(:promotion(0, rank)).news)
    == "New Champagne is now {word_for(area)}"
}
