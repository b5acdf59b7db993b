// Finds the capes, inland seas and borders on a chart.
import ./chart { Chart }
import ./hull { Land }
import ./plating {
  Cell, are_neighbours, cell_count, column_of, columns, is_steel, row_of, rows, sides, steel_at,
}

// `tip` is where the cape ended when it was named. It has usually grown a little since.
pub data Cape { land: Land, tip: Cell }

// `basin` is the paint that was cut off when the sea was named, and `land` had the longest
// stretch of its shore then.
pub data Sea { land: Land, basin: Set<Cell> }

pub data Border { land: Land, cell: Cell, other_land: Land, other_cell: Cell }

// Sixteen points of the compass, five feet away.
const horizon = [
  (5, 0), (5, 2), (4, 4), (2, 5), (0, 5), (-2, 5), (-4, 4), (-5, 2),
  (-5, 0), (-5, -2), (-4, -4), (-2, -5), (0, -5), (2, -5), (4, -4), (5, -2),
]

// A cape keeps its name on easier terms than it won it, so that the name doesn't flicker.
const view_to_name_a_cape = 12
const view_to_stay_a_cape = 9
pub const smallest_land_with_capes = 100
const smallest_new_sea = 12
const smallest_sea = 5

// At how many points of the compass there's sea, for someone who stands on the shore here.
fn sea_view(chart: Chart, cell: Cell) -> Int {
  claim if result > 8 { juts_out(chart, cell) }

  proof nine_points_cover_three_sides(chart, cell)
  if not sides.any(step => chart.is_sea(cell + step)) { return 0 }
  horizon.count(
    ((across, down)) => steel_at(column_of(cell) + across, row_of(cell) + down) is some(far)
      and chart.is_sea(far)
  )
}

// Every point that could be called a cape, with the sharpest first.
pub fn capes(chart: Chart) -> List<Cape> {
  var found = List<Cape>()
  for tip in 0..cell_count {
    land = chart.land_at(tip) else continue
    if sea_view(chart, tip) >= view_to_name_a_cape
        and chart.area(land) >= smallest_land_with_capes {
      found.push(Cape { land, tip })
    }
  }

  found.sorted_by(cape => -sea_view(chart, cape.tip))
}

// Where the cape ends today, or none if it no longer juts into the sea.
pub fn Cape.tip_on(self, chart: Chart) -> Cell? {
  claim if result is some(tip) {
    chart.land_at(tip) == @land and 2 * sea_view(chart, tip) > horizon.size
  }

  claim if result is some(tip) { juts_out(chart, tip) }

  steel_around(@tip, 6)
    .filter(cell => chart.land_at(cell) == @land and sea_view(chart, cell) >= view_to_stay_a_cape)
    .max_by(cell => sea_view(chart, cell))
}

// What the poster promises of a cape: it's on the shore, and "unsupported on three sides". Facing
// some way from it, there's paint five or six feet ahead, to the left and to the right.
pub spec fn juts_out(chart: Chart, tip: Cell) -> Bool {
  is_on_shore = has_paint(chart, tip, 1, 0)
    or has_paint(chart, tip, -1, 0)
    or has_paint(chart, tip, 0, 1)
    or has_paint(chart, tip, 0, -1)
  is_on_shore and is_open_on_three_sides(chart, tip)
}

spec fn is_open_on_three_sides(chart: Chart, tip: Cell) -> Bool {
  any across in -6..=6 {
    any down in -6..=6 { is_open_facing(chart, tip, across, down) }
  }
}

spec fn is_open_facing(chart: Chart, tip: Cell, across: Int, down: Int) -> Bool {
  5 * 5 <= across * across + down * down <= 6 * 6
    and has_paint(chart, tip, across, down)
    and has_paint(chart, tip, down, -across)
    and has_paint(chart, tip, -down, across)
}

spec fn has_paint(chart: Chart, from: Cell, across: Int, down: Int) -> Bool {
  (column, row) = (column_of(from) + across, row_of(from) + down)
  0 <= column < columns
    and 0 <= row < rows
    and is_steel(row * columns + column)
    and chart.rust[row * columns + column] is none
}

// The sixteen points make four crosses, so with nine in view, some cross has three.
proof fn nine_points_cover_three_sides(chart: Chart, tip: Cell) {
  claim if horizon.count(((across, down)) => has_paint(chart, tip, across, down)) >= 9 {
    is_open_on_three_sides(chart, tip)
  }

  prove horizon.count(((across, down)) => has_paint(chart, tip, across, down))
    == arms_at_sea(chart, tip, 5, 0)
      + arms_at_sea(chart, tip, 5, 2)
      + arms_at_sea(chart, tip, 4, 4)
      + arms_at_sea(chart, tip, 2, 5)

  three_arms_are_enough(chart, tip, 5, 0)
  three_arms_are_enough(chart, tip, 5, 2)
  three_arms_are_enough(chart, tip, 4, 4)
  three_arms_are_enough(chart, tip, 2, 5)
}

spec fn arms_at_sea(chart: Chart, tip: Cell, x: Int, y: Int) -> Int {
  [(x, y), (-y, x), (-x, -y), (y, -x)].count(arm => has_paint(chart, tip, arm.0, arm.1))
}

proof fn three_arms_are_enough(chart: Chart, tip: Cell, x: Int, y: Int) {
  require -6 <= x <= 6 and -6 <= y <= 6 and 5 * 5 <= x * x + y * y <= 6 * 6
  claim if arms_at_sea(chart, tip, x, y) >= 3 { is_open_on_three_sides(chart, tip) }
}

pub fn steel_around(centre: Cell, radius: Int) -> List<Cell> {
  var cells = List<Cell>()
  for down in -radius..=radius {
    for across in -radius..=radius {
      if steel_at(column_of(centre) + across, row_of(centre) + down) is some(cell) {
        cells.push(cell)
      }
    }
  }

  cells
}

pub fn inland_seas(chart: Chart) -> List<Sea> {
  var seas = List<Sea>()
  var is_flooded = List.filled(cell_count, false)
  for start in 0..cell_count {
    if is_flooded[start] or not chart.is_sea(start) { continue }
    water = flood(chart, start, edit is_flooded)
    if water.size < smallest_new_sea or water.any(is_on_edge) { continue }
    shore = water.flat_map(cell => sides.filter_map(step => chart.land_at(cell + step)))
    land = chart.lands().max_by(land => shore.count(owner => owner == land)) else continue
    seas.push(Sea { land, basin: Set.of(water) })
  }

  seas
}

fn is_on_edge(cell: Cell) -> Bool { sides.any(step => not is_steel(cell + step)) }

fn flood(chart: Chart, start: Cell, edit is_flooded: List<Bool>) -> List<Cell> {
  var water: List<Cell> = [start]
  var done = 0
  is_flooded[start] = true
  while done < water.size {
    for step in sides {
      cell = water[done] + step
      if is_flooded[cell] or not chart.is_sea(cell) { continue }
      is_flooded[cell] = true
      water.push(cell)
    }

    done += 1
  }

  water
}

// What's left of the sea today, or none if it has dried up or is no longer shut in by rust.
pub fn Sea.water_on(self, chart: Chart) -> List<Cell>? {
  claim if result is some(water) { is_landlocked(water, chart) }

  water = @basin.keys().filter(cell => chart.is_sea(cell))
  is_shut_in = water.all(
    cell => sides.all(
      step => chart.rust[cell + step] is not none
        or (@basin.has(cell + step) and is_steel(cell + step))
    )
  )
  if is_shut_in and water.size >= smallest_sea { water } else { none }
}

pub spec fn is_landlocked(water: [Cell], chart: Chart) -> Bool {
  water.size > 0 and every cell in water {
    chart.rust[cell] is none and every step in sides {
      chart.rust[cell + step] is not none or water.has(cell + step)
    }
  }
}

pub spec fn is_on_shore_of(land: Land, water: [Cell], chart: Chart) -> Bool {
  any cell in water {
    any step in sides { chart.rust[cell + step]?.land == land }
  }
}

// One place for each pair of lands that have only just met, which is to say along a few feet.
pub fn short_borders(chart: Chart) -> List<Border> {
  var borders = Map<(Land, Land), List<Border>>()
  for cell in 0..cell_count {
    land = chart.land_at(cell) else continue
    for step in sides {
      if chart.land_at(cell + step) is some(other_land) and land < other_land {
        border = Border { land, cell, other_land, other_cell: cell + step }
        borders.get_or_insert((land, other_land), []).push(border)
      }
    }
  }

  borders.values().filter(places => places.size <= 8).map(places => places[places.size / 2])
}

pub fn Border.is_on(self, chart: Chart) -> Bool {
  @land != @other_land
    and are_neighbours(@cell, @other_cell)
    and chart.land_at(@cell) == @land
    and chart.land_at(@other_cell) == @other_land
}

// Until the old lands are nearly all back, their blisters would pass for capes and seas.
pub fn is_resurfacing(chart: Chart) -> Bool {
  var drowned = 0, still_under = 0
  for cell, land in chart.drowned {
    if land is none { continue }
    drowned += 1
    if chart.rust[cell] is none { still_under += 1 }
  }

  still_under * 50 > drowned
}
