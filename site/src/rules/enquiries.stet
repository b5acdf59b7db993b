// What someone learns by pointing at the hull.
import ./chart { Chart }
import ./damages { Bill }
import ./feats { rank_of }
import ./geography { steel_around }
import ./hull { Land }
import ./logbook { name_of, visitor_land }
import ./plating { Cell, distance_squared }

// A shore is a thin thing to hit, so pointing this many feet out to sea still counts.
const territorial_waters = 3

// The land at this cell, or else the one whose shore is nearest, or else the one under the paint.
pub fn land_pointed_at(chart: Chart, cell: Cell) -> Land? {
  claim if chart.rust[cell] is some(rust) { result == rust.land }

  if chart.land_at(cell) is some(land) { return land }
  shore = steel_around(cell, territorial_waters)
    .filter(near => chart.rust[near] is not none)
    .min_by(near => distance_squared(near, cell))
  if shore is some(nearest) { chart.land_at(nearest) } else { chart.drowned[cell] }
}

// How a land is getting on, as in "a duchy of 31 sq ft".
pub fn fortunes(chart: Chart, land: Land) -> Text {
  area = chart.area(land)
  if rank_of(area) is some(rank) { return "{rank.title} of {area.with_commas()} sq ft" }
  if chart.drowned.has(land) { "drowned under paint" } else { "nowhere to be seen" }
}

// What one of Yourope's own feet would have been. Any other foot has no such story.
pub fn but_for_you(chart: Chart, bill: Bill, cell: Cell) -> Text? {
  claim (result is none) == (chart.rust[cell]?.land != visitor_land)

  if chart.land_at(cell) != visitor_land { return none }
  if bill.victims[cell] is some(victim) { name_of(victim) } else { "paint" }
}
