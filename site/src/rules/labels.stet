// Fits place names on to the hull, clear of the ring and of any scratch. A name that has no room is
// left off, unless it's in the headline, and then it may hang over the edge.
import ./chart { Chart }
import ./coast { Point, centre_of, units_a_cell }
import ./headlines { headline_for }
import ./place_names { without_article }
import ./logbook { name_of, visitor_land }
import ./places { Place, PlaceKind, capes_and_seas, capitals, limelight, small_area }
import ./plating { Cell, columns, rows, steel_at }
import ./voyage { Poster }

pub const ring_radius = 54
const ring_clearance = 80
const scratch_size = 24

pub data Label { key name: Text, kind: PlaceKind, size: Int, pin: Point, box: Rectangle }
pub data Rectangle { centre: Point, width: Int, height: Int }

// A name that's waiting for room, which has to keep `clearance` from the place itself.
data Request { place: Place, size: Int, clearance: Int }

pub fn Rectangle.overlaps(self, other: Rectangle) -> Bool {
  2 * (@centre.x - other.centre.x).abs() < @width + other.width
    and 2 * (@centre.y - other.centre.y).abs() < @height + other.height
}

pub fn pin_box(pin: Point) -> Rectangle { Rectangle { centre: pin, width: 12, height: 12 } }

// The scratches and the ring, on which nothing may be written.
pub fn keep_clear(poster: Poster) -> List<Rectangle> {
  var taken = poster.chart.scratches()
    .map(cell => Rectangle { centre: centre_of(cell), width: scratch_size, height: scratch_size })
  if limelight(poster) is :ring(cell) {
    taken.push(Rectangle {
      centre: centre_of(cell),
      width: 2 * ring_clearance,
      height: 2 * ring_clearance,
    })
  }

  taken
}

pub fn labels(poster: Poster) -> List<Label> {
  var placed = List<Label>(), taken = keep_clear(poster)
  for request in requests(poster) {
    Place { name, kind, cell } = request.place
    pin = pin_box(centre_of(cell))
    if kind is not :land and placed.any(label => label.box.overlaps(pin)) { continue }

    may_overhang = is_billed(request.place, poster)
    free = request.berths()
      .filter(berth => is_on_hull(berth) or (may_overhang and is_in_picture(berth)))
      .filter(berth => not taken.any(other => other.overlaps(berth)))
    box = free.min_by(berth => (not is_on_hull(berth), trespass(berth, poster.chart, cell)))
      else continue
    placed.push(Label { name, kind, size: request.size, pin: pin.centre, box })
    taken.extend([box, pin])
  }

  placed
}

// Whatever the headline names has first pick, and then the visitor's land.
fn requests(poster: Poster) -> List<Request> {
  var wanted = List<Request>()
  for land, cell in capitals(poster.chart) {
    area = poster.chart.area(land)
    span = F64(area).sqrt().to_int_clamped(0, 50)
    wanted.push(Request {
      place: Place { name: name_of(land), kind: :land, cell },
      size: max(21, 14 + span / 2),
      clearance: if area < small_area { 14 + 6 * span } else { 0 },
    })
  }

  for place in capes_and_seas(poster) {
    wanted.push(Request { place, size: 23, clearance: if place.kind is :sea { 26 } else { 16 } })
  }

  wanted.sorted_by(
    request => (not is_billed(request.place, poster), request.place.name != name_of(visitor_land))
  )
}

fn is_billed(place: Place, poster: Poster) -> Bool {
  headline_for(poster.headliner).news.contains(without_article(place.name))
}

// The places to try, with the nearest first.
fn Request.berths(self) -> List<Rectangle> {
  at = centre_of(@place.cell)

  // Lands are in capitals, and the rest are in a narrow italic. The view fits the text to this
  // width.
  width = @place.name.size * @size * (if @place.kind is :land { 72 } else { 50 }) / 100
  height = @size + 6
  var berths = List<Rectangle>()
  if @clearance == 0 { berths.push(Rectangle { centre: at, width, height }) }
  for gap in [@clearance, max(@clearance, ring_clearance) + 6] {
    for (across, down) in [(0, 1), (0, -1), (1, 0), (-1, 0), (-1, 1), (1, 1), (-1, -1), (1, -1)] {
      centre = Point { x: at.x + across * (gap + width / 2), y: at.y + down * (gap + height / 2) }
      berths.push(Rectangle { centre, width, height })
    }
  }

  berths
}

// The steel under a corner, the middle of an edge or the centre, as the two signs choose.
fn Rectangle.steel_under(self, across: Int, down: Int) -> Cell? {
  (x, y) = (@centre.x + across * @width / 2, @centre.y + down * @height / 2)
  steel_at(x / units_a_cell, y / units_a_cell)
}

fn is_on_hull(berth: Rectangle) -> Bool {
  [-1, 1].all(across => [-1, 1].all(down => berth.steel_under(across, down) is not none))
}

// The picture has room in the rigging, but little past the ends of the ship or under her keel.
fn is_in_picture(berth: Rectangle) -> Bool {
  berth.width / 2 <= berth.centre.x <= columns * units_a_cell - berth.width / 2
    and berth.centre.y <= rows * units_a_cell
}

// A name that lies on someone else's land would seem to be theirs. An inland sea's has no choice.
fn trespass(berth: Rectangle, chart: Chart, home: Cell) -> Int {
  if berth.centre == centre_of(home) or chart.is_sea(home) { return 0 }
  [-1, 0, 1].count(
    across => berth.steel_under(across, 0) is some(cell)
      and chart.land_at(cell) is some(land)
      and land != chart.land_at(home)
  )
}
