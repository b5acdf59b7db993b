// Fits a label such as "Occupied Ladelaide" on to each victim's ground, in whatever room the place
// names have left. It stays inside Yourope, so that it hides no coast.
import ./boxes { Rectangle }
import ./chart { Chart }
import ./coast { centre_of, units_a_cell }
import ./damages { Bill }
import ./hull { Land }
import ./labels { Label, keep_clear }
import ./logbook { name_of, visitor_land }
import ./places { most_central }
import ./plating { Cell, column_of, columns, distance_squared, row_of, steel_at }
import ./voyage { Poster }

pub data Occupation { key victim: Land, box: Rectangle }

// The label is in two lines, and the view fits each of them to this width for a letter.
pub const first_line = "Occupied"
pub const letter_width = 11

// A label covers whole feet, and this many rows above and below its middle one.
const rows_beside = 2

pub fn occupations(poster: Poster, bill: Bill, names: [Label]) -> List<Occupation> {
  var grounds = Map<Land, List<Cell>>()
  for cell, loser in bill.victims {
    if loser is some(victim) { grounds.get_or_insert(victim, []).push(cell) }
  }

  var placed = List<Occupation>()
  var taken = keep_clear(poster)
  for seizure in bill.seizures {
    box = find_room(poster.chart, bill, seizure.victim, grounds[seizure.victim], taken, names)
      else continue
    placed.push(Occupation { victim: seizure.victim, box })
    taken.push(box)
  }

  placed
}

// The free place that's nearest the middle of the ground. The label has to lie on some of that
// ground, and to leave at least half of it in view.
fn find_room(
  chart: Chart,
  bill: Bill,
  victim: Land,
  ground: [Cell],
  taken: [Rectangle],
  names: [Label],
) -> Rectangle? {
  letters = max(first_line.size, name_of(victim).size)
  columns_beside = (letters * letter_width).ceil_div(2 * units_a_cell)
  middle = most_central(ground)
  (left, right) = extent(ground.map(column_of), columns_beside)
  (top, bottom) = extent(ground.map(row_of), rows_beside)

  var best: Rectangle? = none, nearest = Int.max_value()
  for row in top..=bottom {
    for column in left..=right {
      cell = steel_at(column, row) else continue
      if distance_squared(cell, middle) >= nearest { continue }
      covered = ground_covered(chart, bill, victim, cell, columns_beside) else continue
      if not 0 < covered <= ground.size.ceil_div(2) { continue }
      box = Rectangle {
        centre: centre_of(cell),
        width: (2 * columns_beside + 1) * units_a_cell,
        height: (2 * rows_beside + 1) * units_a_cell,
      }

      if taken.any(other => other.overlaps(box)) { continue }
      if names.any(name => name.is_in_the_way_of(box)) { continue }
      (best, nearest) = (box, distance_squared(cell, middle))
    }
  }

  best
}

fn extent(numbers: [Int], margin: Int) -> (Int, Int) {
  (some(least), some(most)) = (numbers.min(), numbers.max()) else panic("a victim has lost ground")
  (least - margin, most + margin)
}

// How many of the victim's feet a label here would cover. It's none if the label would stray off
// Yourope, or on to another victim's ground.
fn ground_covered(
  chart: Chart,
  bill: Bill,
  victim: Land,
  centre: Cell,
  columns_beside: Int,
) -> Int? {
  var covered = 0
  for down in -rows_beside..=rows_beside {
    for across in -columns_beside..=columns_beside {
      foot = try Cell.of(centre + down * columns + across)
      if chart.land_at(foot) != visitor_land { return none }
      loser = bill.victims[foot] else continue
      if loser != victim { return none }
      covered += 1
    }
  }

  covered
}
