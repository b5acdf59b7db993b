// How much of a name lies on other lands, where it would seem to be theirs. `home` is the cell that
// the name is for.
//
// There are two measures, and neither can stand in for the other without moving names.
// `percent_abroad` is fine enough to say whether a name is astray. `roughly_abroad` only chooses
// among the berths beside a place. It's far quicker, and it rates many of them alike, so that a
// name keeps to the first of those while a coast creeps under it.
import ./boxes { Rectangle }
import ./chart { Chart }
import ./coast { Point, centre_of, units_a_cell }
import ./hull { Land }
import ./plating { Cell, steel_at }

// A name is astray if its middle is off her own rust, and more than a quarter of it lies on other
// lands. A shore may be drawn anywhere between two feet, so a spot that's in doubt counts as
// theirs.
pub fn may_be_astray(berth: Rectangle, chart: Chart, home: Cell) -> Bool {
  not is_at_home(berth, chart, home) and percent_abroad(berth, chart, home) > 25
}

pub fn is_at_home(berth: Rectangle, chart: Chart, home: Cell) -> Bool {
  lands_round(berth.centre, chart).all(land => land == chart.land_at(home))
}

// How many of a hundred spots, spread evenly over the name, may be on another land.
pub fn percent_abroad(berth: Rectangle, chart: Chart, home: Cell) -> Int {
  var count = 0
  for down in -2..=2 {
    for across in -19..=19 by 2 {
      x = berth.centre.x + across * berth.width / 40
      y = berth.centre.y + down * berth.height / 5
      if lands_round(Point { x, y }, chart)
          .any(land => land is not none and land != chart.land_at(home)) {
        count += 1
      }
    }
  }

  count
}

// How many of three spots, at the name's ends and its middle, are on another land. A name that's
// right on its place counts none, and nor does an inland sea's, which has no choice.
pub fn roughly_abroad(berth: Rectangle, chart: Chart, home: Cell) -> Int {
  if berth.centre == centre_of(home) or chart.is_sea(home) { return 0 }
  [-1, 0, 1].count(
    across => berth.steel_under(across, 0) is some(cell)
      and chart.land_at(cell) is some(land)
      and land != chart.land_at(home)
  )
}

// Whose are the four feet that a spot lies between. At the very middle of a foot, all are that one.
fn lands_round(spot: Point, chart: Chart) -> List<Land?> {
  (left, right) = (spot.x.floor_div(units_a_cell), spot.x.ceil_div(units_a_cell))
  (top, bottom) = (spot.y.floor_div(units_a_cell), spot.y.ceil_div(units_a_cell))
  [(left, top), (right, top), (left, bottom), (right, bottom)].map(
    ((column, row)) => chart.land_at(try steel_at(column, row))
  )
}
