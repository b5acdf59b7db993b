// The side of the ship, as a grid of cells that are each a foot square. The stern is on the left.

pub const columns = 240
pub const rows = 70
pub const cell_count = columns * rows

pub type Cell = Int where 0 <= it < cell_count

// What to add to a cell to reach its neighbours.
pub const sides = [-1, 1, -columns, columns]

pub const sides_and_corners = [
  -1,
  1,
  -columns,
  columns,
  -columns - 1,
  -columns + 1,
  columns - 1,
  columns + 1,
]

pub fn cell_at(column: Int, row: Int) -> Cell { row * columns + column }
pub fn column_of(cell: Cell) -> Int { cell % columns }
pub fn row_of(cell: Cell) -> Int { cell / columns }

pub fn are_neighbours(a: Cell, b: Cell) -> Bool {
  a != b and (column_of(a) - column_of(b)).abs() <= 1 and (row_of(a) - row_of(b)).abs() <= 1
}

pub fn distance_squared(a: Cell, b: Cell) -> Int {
  (across, down) = (column_of(a) - column_of(b), row_of(a) - row_of(b))
  across * across + down * down
}

pub const amidships = cell_at(120, 36)

pub const stern = 0.5
pub const bow = 238.5
const keel = 68.5

// The row of the hull's upper edge, which sweeps up toward both ends.
pub fn top_edge(column: F64) -> F64 {
  from_waist = (column - 105.0) / 133.5
  8.5 - 8.0 * from_waist * from_waist
}

// The row of the hull's lower edge: a rounded counter, a flat keel and a raked stem.
pub fn bottom_edge(column: F64) -> F64 {
  if column < 15.0 { return 10.0 + 26.0 * quarter_circle((15.0 - column) / 14.5) }
  if column < 30.0 {
    return 36.0 + (keel - 36.0) * quarter_circle((30.0 - column) / 15.0)
  }

  forward = max(0.0, (column - 204.0) / (bow - 204.0))
  keel - (keel - 1.0) * forward * forward * forward.sqrt()
}

fn quarter_circle(x: F64) -> F64 { max(0.0, 1.0 - x * x).sqrt() }

// The first and last row of steel in each column.
const spans = List.filled_by(columns, column => {
  x = F64(column)
  if not stern <= x <= bow { return (1, 0) }
  (top_edge(x).ceil().to_int_clamped(0, rows), bottom_edge(x).floor().to_int_clamped(0, rows))
})

pub fn is_steel(cell: Cell) -> Bool {
  // So a step sideways to or from steel never wraps round to another row.
  claim if result { 0 < column_of(cell) < columns - 1 }

  (first, last) = spans[column_of(cell)]
  first <= row_of(cell) <= last
}

// Returns none for a place that misses the hull.
pub fn steel_at(column: Int, row: Int) -> Cell? {
  if not (0 <= column < columns and 0 <= row < rows) { return none }
  cell = cell_at(column, row)
  if is_steel(cell) { cell } else { none }
}

pub const steel_area = spans.sum(((first, last)) => last - first + 1)
