import ./chart { chart_on }
import ./geography { inland_seas }
import ./logbook { logged_damage }
import ./plating { cell_at }
import ./sketches { atoll, block, sketch }
import ./spread { paint_guarantee, weather }

test "ranks begin at their least areas" {
  expect rank_of(0) is none
  expect rank_of(19) == :speck and rank_of(20) == :duchy
  expect rank_of(999) == :continent and rank_of(1000) == :empire
}

test "two small lands may touch, but only two empires are hemispheres" {
  border = Border { land: 0, cell: cell_at(99, 30), other_land: 1, other_cell: cell_at(100, 30) }
  unequal = sketch([block(75, 20, 25, 40), block(100, 30, 5, 5)])
  expect Feat.touch(border).is_visible(unequal) and not Feat.hemispheres(border).is_visible(unequal)
  expect Feat.hemispheres(border)
    .is_visible(sketch([block(75, 20, 25, 40), block(100, 20, 25, 40)]))
}

test "nothing is announced of a land that isn't there, or that is too small" {
  chart = sketch([block(50, 20, 4, 5), block(70, 20, 10, 15)])
  expect Feat.debut(1).is_visible(chart) and not Feat.debut(2).is_visible(chart)
  expect Feat.promotion(1, :kingdom).is_visible(chart)
  expect not Feat.promotion(0, :kingdom).is_visible(chart)
  expect not Feat.encore(1).is_visible(chart) and not Feat.spotless.is_visible(chart)
  expect standing_attraction(chart) == :reign(1)
  expect standing_attraction(sketch([])) == :spotless
}

test "a land rises again when it blisters back, and not while the painters are half way over it" {
  (hull, first) = (weather(logged_damage), dock_days[each(0..3)])
  half_drowned = chart_on(hull, first + 28)
  expect half_drowned.area(1) > 0 and half_drowned.drowned.has(1)
  expect not Feat.encore(1).is_visible(half_drowned)

  return_day = first + days_in_dock + paint_guarantee
  expect not Feat.encore(1).is_visible(chart_on(hull, return_day - 1))
  expect Feat.encore(1).is_visible(chart_on(hull, return_day))
}

test "a sea isn't billed once the land that it's blamed on has been cut off from its shore" {
  [sea] = inland_seas(sketch([atoll()])) else panic("expected one sea")
  expect Feat.sea(sea, 0).is_visible(sketch([atoll()]))

  elsewhere = sketch([block(20, 20, 9, 9), atoll()])
  expect sea.water_on(elsewhere) is not none and not Feat.sea(sea, 0).is_visible(elsewhere)
}
