// The three visits to dry dock, in which painters work their way from the stern to the bow.
import ./calendar { Day, day_of }
import ./plating { Cell, column_of, columns }

pub const dock_days: List<Day> = [day_of(1965, 3, 8), day_of(1976, 9, 6), day_of(1985, 5, 13)]
pub const coat_count = 4

const columns_a_day = 3
pub const days_in_dock = columns / columns_a_day

// The builder's paint is coat 0, and each dry dock adds one.
pub type Coat = Int where 0 <= it < coat_count

// The day on which painters who began on `dock_day` cover this cell.
pub fn painted_on(dock_day: Day, cell: Cell) -> Int {
  // Nothing is painted at sea.
  claim dock_day <= result < dock_day + days_in_dock

  dock_day + column_of(cell) / columns_a_day
}

pub fn coat_on(cell: Cell, day: Day) -> Coat {
  claim result == dock_days.count(dock_day => painted_on(dock_day, cell) <= day)

  if day < painted_on(dock_days[0], cell) { return 0 }
  if day < painted_on(dock_days[1], cell) { return 1 }
  if day < painted_on(dock_days[2], cell) { 2 } else { 3 }
}

// The newest coat that is anywhere on the hull.
pub fn newest_coat(day: Day) -> Coat { coat_on(0, day) }

// How many columns have had their new coat, or none if the ship is at sea.
pub fn columns_painted(day: Day) -> Int? {
  // Those columns have just the cells whose rust has been drowned.
  claim every first in dock_days {
    every cell: Cell {
      if first <= day < first + days_in_dock {
        result is some(done) and (column_of(cell) < done) == (painted_on(first, cell) <= day)
      }
    }
  }

  dock_day = try dock_days.first_where(first => first <= day < first + days_in_dock)
  (day - dock_day + 1) * columns_a_day
}
