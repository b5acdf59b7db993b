// The picture of the ship, and how a place in it is found from the pointer and for the camera.
import ../rules/coast { centre_of, units_a_cell }
import ../rules/plating { Cell, steel_at }

// The part of the drawing that's shown, in the poster's units.
const left = -90.0
const top = -222.0
const width = 2580.0
const height = 1000.0

pub const view_box = "{left} {top} {width} {height}"

pub fn cell_under(event: PointerEvent) -> Cell? {
  x = (left + event.x * width / event.width) / F64(units_a_cell)
  y = (top + event.y * height / event.height) / F64(units_a_cell)
  steel_at(try x.round().to_int(), try y.round().to_int())
}

pub fn position_of(cell: Cell) -> (F64, F64) {
  centre = centre_of(cell)
  (F64(centre.x), F64(centre.y))
}

// How far across and down the picture a position is, each from 0 to 1.
pub fn as_fractions(position: (F64, F64)) -> (F64, F64) {
  ((position.0 - left) / width, (position.1 - top) / height)
}
