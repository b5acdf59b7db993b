// The boxes that names are written in, and the lines that tie them, in the poster's units.
import ./coast { Point, units_a_cell }
import ./plating { Cell, columns, rows, steel_at }

const rigging_height = 180

pub data Rectangle { centre: Point, width: Int, height: Int }

// A line from the edge of a name to its place.
pub data Tie { from: Point, to: Point }

pub fn Rectangle.overlaps(self, other: Rectangle) -> Bool {
  2 * (@centre.x - other.centre.x).abs() < @width + other.width
    and 2 * (@centre.y - other.centre.y).abs() < @height + other.height
}

pub fn Tie.new(box: Rectangle, to: Point) -> Tie {
  x = to.x.clamp(box.centre.x - box.width / 2, box.centre.x + box.width / 2)
  y = to.y.clamp(box.centre.y - box.height / 2, box.centre.y + box.height / 2)
  Tie { from: Point { x, y }, to }
}

pub fn Tie.span(self) -> Int { (@to.x - @from.x).abs() + (@to.y - @from.y).abs() }

// They're apart if either lies wholly to one side of the other. The line's ink is six units wide.
pub fn Tie.crosses(self, box: Rectangle) -> Bool {
  (across, down) = (@to.x - @from.x, @to.y - @from.y)
  (x, y) = (@from.x + @to.x - 2 * box.centre.x, @from.y + @to.y - 2 * box.centre.y)
  (width, height) = (box.width + 6, box.height + 6)
  x.abs() < width + across.abs()
    and y.abs() < height + down.abs()
    and (x * down - y * across).abs() < width * down.abs() + height * across.abs()
}

// The steel under a corner, the middle of an edge or the centre, as the two signs choose.
pub fn Rectangle.steel_under(self, across: Int, down: Int) -> Cell? {
  (x, y) = (@centre.x + across * @width / 2, @centre.y + down * @height / 2)
  steel_at(x / units_a_cell, y / units_a_cell)
}

pub fn Rectangle.is_on_hull(self) -> Bool {
  [-1, 1].all(across => [-1, 1].all(down => @steel_under(across, down) is not none))
}

// The picture has room in the rigging, but little past the ends of the ship or under her keel.
pub fn Rectangle.is_in_picture(self) -> Bool {
  @width / 2 <= @centre.x <= columns * units_a_cell - @width / 2
    and -rigging_height <= @centre.y <= rows * units_a_cell
}
