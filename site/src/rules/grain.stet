// The steel's fixed character, which is what gives a coast its shape. It is all worked out in whole
// numbers, so that every browser draws the same world.
import ./plating { Cell, cell_count, column_of, row_of }

// A number from 0 to 999 that looks random, but is always the same for the same arguments.
pub fn scatter(a: Int, b: Int) -> Int {
  var bits = (u32.wrap(a) *% 0x9E37_79B1) ^ (u32.wrap(b) *% 0x85EB_CA77)
  bits = (bits ^ (bits >> 15)) *% 0x2C1B_3C6D
  bits = (bits ^ (bits >> 13)) *% 0x297A_2D39
  Int(bits >> 8) % 1000
}

// Rolling hills from 0 to 999, about `width` cells apart. Their lattice is tilted so that coasts
// don't line up with the grid.
fn hills(cell: Cell, width: Int) -> Int {
  span = width * 5
  x = 4 * column_of(cell) + 3 * row_of(cell)
  y = 4 * row_of(cell) - 3 * column_of(cell) + 1000
  (left, top) = (x / span + 1000 * width, y / span)
  upper = blend(scatter(left, top), scatter(left + 1, top), x % span, span)
  lower = blend(scatter(left, top + 1), scatter(left + 1, top + 1), x % span, span)
  blend(upper, lower, y % span, span)
}

fn blend(from: Int, to: Int, part: Int, whole: Int) -> Int { from + (to - from) * part / whole }

// Each step up a hill doubles the toughness. Soft seams become capes, and hard spots inland seas.
fn toughness_at(cell: Cell) -> u16 {
  height = (3 * hills(cell, 17) + 4 * hills(cell, 8) + 3 * hills(cell, 4) + 2 * hills(cell, 2)) / 12
  climb = (height - 360).clamp(0, 329)
  doubled = 16 << (climb / 47)
  u16(blend(doubled, 2 * doubled, climb % 47, 47))
}

// How long each cell holds out against rust, where 100 is ordinary.
pub const toughness = List.filled_by(cell_count, cell => toughness_at(cell))
