// The things that a headline can announce, and what has to be on the hull for each to be true.
import ./calendar { Day, last_day }
import ./chart { Chart }
import ./docks { columns_painted, days_in_dock, dock_days }
import ./geography {
  Border, Cape, Sea, is_landlocked, is_on_shore_of, juts_out, smallest_land_with_capes,
}
import ./hull { Hull, Land }
import ./plating {
  Cell, are_neighbours, cell_count, column_of, columns, is_steel, row_of, sides, steel_area,
}

pub table Rank | least_area: Int | title: Str {
  speck        | 1               | "a speck"
  duchy        | 20              | "a duchy"
  kingdom      | 150             | "a kingdom"
  continent    | 400             | "a continent"
  empire       | 1000            | "an empire"
}

pub fn rank_of(area: Int) -> Rank? {
  claim every rank: Rank { (result == rank) == has_rank(area, rank) }

  Rank.all.last_where(rank => rank.least_area <= area)
}

pub table Share  | quarters: Int {
  quarter        | 1
  half           | 2
  three_quarters | 3
}

pub type Landmark = keel | rail | load_line | ship_name | stem

pub fn Landmark.includes(self, cell: Cell) -> Bool {
  (column, row) = (column_of(cell), row_of(cell))
  match self {
    :keel => row == 68
    :rail => row < 10 and is_steel(cell) and not is_steel(cell - columns)
    :load_line => 118 <= column <= 122 and 51 <= row <= 53
    :ship_name => 203 <= column <= 223 and 13 <= row <= 14
    :stem => column > 220 and row > 10 and is_steel(cell) and not is_steel(cell + 1)
  }
}

pub type Feat =
  | spotless
  | deluge
  | debut(land: Land)
  | in_vain(incident: Land, land: Land, cell: Cell)
  | encore(land: Land)
  | promotion(land: Land, rank: Rank)
  | touch(border: Border)
  | hemispheres(border: Border)
  | cape(cape: Cape, number: Size)
  | sea(sea: Sea, number: Size)
  | arrival(land: Land, landmark: Landmark, cell: Cell)
  | share(share: Share)
  | reign(land: Land)
  | finale(land: Land)

pub fn Feat.is_visible(self, chart: Chart) -> Bool {
  claim if result { is_true(self, chart) }

  match self {
    :spotless => chart.rusted_area() == 0
    :deluge => columns_painted(chart.day) is not none
    :debut(land) => chart.area(land) > 0
    :in_vain(_, land, cell) => chart.land_at(cell) == land and chart.scratched[cell]
    :encore(land) => columns_painted(chart.day) is none and chart.has_blistered_back(land)
    :promotion(land, rank) => rank_of(chart.area(land)) == rank
    :touch(border) => border.is_on(chart)
    :hemispheres(border) => border.is_on(chart)
      and min(chart.area(border.land), chart.area(border.other_land)) >= Rank.empire.least_area
    :cape(cape, _) =>
      cape.tip_on(chart) is not none and chart.area(cape.land) >= smallest_land_with_capes
    :sea(sea, _) => sea.water_on(chart) is some(water)
      and water.any(cell => sides.any(step => chart.land_at(cell + step) == sea.land))
    :arrival(land, landmark, cell) => chart.land_at(cell) == land and landmark.includes(cell)
    :share(share) => 0 < 4 * chart.rusted_area() - share.quarters * steel_area <= steel_area
    :reign(land) | :finale(land) => chart.largest_land() == land
  }
}

// A promotion keeps up with a land that has outgrown the rank that it was booked with.
pub fn Feat.updated(self, chart: Chart) -> Feat {
  if self is :promotion(land, booked)
      and rank_of(chart.area(land)) is some(rank)
      and rank.least_area > booked.least_area {
    return :promotion(land, rank)
  }

  self
}

// Something that can be announced whatever the chart shows.
pub fn standing_attraction(chart: Chart) -> Feat {
  claim is_true(result, chart)

  if columns_painted(chart.day) is not none { return :deluge }
  if chart.largest_land() is some(land) { :reign(land) } else { :spotless }
}

// What each announcement promises the public, in terms of the cells that they can see.
pub spec fn is_true(feat: Feat, chart: Chart) -> Bool {
  match feat {
    :spotless => every rust in chart.rust { rust is none }
    :deluge => is_in_dock(chart)
    :debut(land) => cells_held(chart, land) > 0
    :in_vain(_, land, cell) => chart.rust[cell]?.land == land and chart.scratched[cell]
    :encore(land) => not is_in_dock(chart) and any cell in 0..cell_count {
      chart.rust[cell]?.land == land
        and chart.rust[cell]?.cause == :blistered
        and chart.drowned[cell] == land
    }
    :promotion(land, rank) => has_rank(cells_held(chart, land), rank)
    :touch(border) => do_touch(chart, border)
    :hemispheres(border) => do_touch(chart, border)
      and cells_held(chart, border.land) >= 1000
      and cells_held(chart, border.other_land) >= 1000
    :cape(cape, _) => cape.tip_on(chart) is some(tip)
      and chart.rust[tip]?.land == cape.land
      and juts_out(chart, tip)
      and cells_held(chart, cape.land) >= 100
    :sea(sea, _) => sea.water_on(chart) is some(water)
      and is_landlocked(water, chart)
      and is_on_shore_of(sea.land, water, chart)
    :arrival(land, landmark, cell) => chart.rust[cell]?.land == land and landmark.includes(cell)
    :share(share) => share.quarters * steel_area
      < 4 * chart.rust.count(rust => rust is not none)
      <= (share.quarters + 1) * steel_area
    :reign(land) | :finale(land) => cells_held(chart, land) > 0
      and every other: Land { cells_held(chart, other) <= cells_held(chart, land) }
  }
}

// What an announcement promises about the damage and the date, which one day's cells can't show.
pub spec fn fits_the_log(feat: Feat, hull: Hull, day: Day) -> Bool {
  match feat {
    :in_vain(incident, land, cell) => incident != land
      and hull.damage.get(incident) is some(blow)
      and blow.day <= day
      and blow.cells.has(cell)
      and hull.rust_on(cell, blow.day)?.land == land
    :arrival(land, landmark, _) => hull.damage.get(land) is some(birth)
      and every cell in birth.cells { not landmark.includes(cell) }
    :finale(_) => day == last_day
    else => true
  }
}

spec fn is_in_dock(chart: Chart) -> Bool {
  any first in dock_days { first <= chart.day < first + days_in_dock }
}

spec fn cells_held(chart: Chart, land: Land) -> Int { chart.rust.count(rust => rust?.land == land) }

// A land has one rank at a time, so a kingdom is no longer a duchy.
spec fn has_rank(area: Int, rank: Rank) -> Bool {
  match rank {
    :speck => 1 <= area < 20
    :duchy => 20 <= area < 150
    :kingdom => 150 <= area < 400
    :continent => 400 <= area < 1000
    :empire => 1000 <= area
  }
}

spec fn do_touch(chart: Chart, border: Border) -> Bool {
  chart.rust[border.cell] is some(one)
    and chart.rust[border.other_cell] is some(other)
    and (one.land, other.land) == (border.land, border.other_land)
    and one.land != other.land
    and are_neighbours(border.cell, border.other_cell)
}
