// Fits place names on to the hull, clear of the ring and of any scratch. A land's name that has no
// room beside her, or would be astray there, is tied to her by a line. A cape's or a sea's is left
// off, unless it's in the headline. A name that's in the headline may hang over the edge, and so
// may a land's as a last resort.
import ./boxes { Rectangle, Tie }
import ./chart { Chart }
import ./coast { Point, centre_of }
import ./headlines { headline_for }
import ./logbook { name_of, visitor_land }
import ./place_names { without_article }
import ./places {
  Place, PlaceKind, capes_and_seas, capitals, limelight, ring_clearance, small_area,
}
import ./plating { Cell }
import ./straying { is_at_home, may_be_astray, percent_abroad, roughly_abroad }
import ./voyage { Poster }

const scratch_size = 24

// How far from its place a tied name may be. The longest gets it past the ring from any side.
const tie_gaps = [26, 56, 86, 126, 176, 236]

// How much longer a line may be, for each percent of the name that this gets off other lands. So a
// name that's wholly on them will go ten feet further to be clear.
const line_worth_one_percent = 1

pub data Label { key name: Text, kind: PlaceKind, size: Int, pin: Point, box: Rectangle, tie: Tie? }

// A name that's waiting for room, which has to keep `clearance` from the place itself. One that
// `is_billed` is in the headline, and may always hang over the edge.
data Request {
  place: Place,
  size: Int,
  clearance: Int,
  is_billed: Bool,
  may_overhang_if_tied: Bool = false,
}

pub fn Label.is_in_the_way_of(self, box: Rectangle) -> Bool {
  @box.overlaps(box) or pin_box(@pin).overlaps(box) or (@tie is some(tie) and tie.crosses(box))
}

fn Label.is_crossed_by(self, tie: Tie) -> Bool { tie.crosses(@box) or tie.crosses(pin_box(@pin)) }

pub fn pin_box(pin: Point) -> Rectangle { Rectangle { centre: pin, width: 12, height: 12 } }

// The scratches and the ring, on which nothing may be written.
pub fn keep_clear(poster: Poster) -> List<Rectangle> {
  var taken = poster.chart.scratches()
    .map(cell => Rectangle { centre: centre_of(cell), width: scratch_size, height: scratch_size })
  if limelight(poster) is :ring(cell) {
    taken.push(Rectangle {
      centre: centre_of(cell),
      width: 2 * ring_clearance,
      height: 2 * ring_clearance,
    })
  }

  taken
}

pub fn labels(poster: Poster) -> List<Label> {
  claim are_apart(result) and every label in result { is_plainly_hers(label, poster.chart) }

  var taken = keep_clear(poster), queue = requests(poster), jumped = Set<Text>()
  loop {
    placed = fit(queue, poster.chart, taken)

    // No line can reach a place that other names have shut in. So it jumps the queue, just once.
    position = queue.find_where(
      request => request.must_be_named()
        and not jumped.has(request.place.name)
        and not placed.any(label => label.name == request.place.name)
    ) else return placed
    jumper = queue.remove(position)
    _ = jumped.add(jumper.place.name)

    // Nothing may be written on the spot where its line would end. It can't jump again, so it may
    // also hang over the edge.
    taken.push(pin_box(centre_of(jumper.place.cell)))
    queue.insert(0, Request { ..jumper, may_overhang_if_tied: true })
  }
}

// No name lies on another, or is crossed by another's line.
spec fn are_apart(names: [Label]) -> Bool {
  every i, one in names {
    every j, other in names { i == j or is_clear_of(one, other) }
  }
}

spec fn fits_among(label: Label, placed: [Label]) -> Bool {
  every other in placed { is_clear_of(label, other) and is_clear_of(other, label) }
}

spec fn is_clear_of(one: Label, other: Label) -> Bool {
  not one.box.overlaps(other.box) and not (one.tie is some(tie) and tie.crosses(other.box))
}

// A line ends on the name's own place, and a land's name that has none isn't astray.
spec fn is_plainly_hers(label: Label, chart: Chart) -> Bool {
  if label.tie is some(tie) { return tie.to == label.pin }
  label.kind is not :land or any home: Cell {
    label.pin == centre_of(home) and not may_be_astray(label.box, chart, home)
  }
}

fn fit(wanted: [Request], chart: Chart, taken: [Rectangle]) -> List<Label> {
  claim are_apart(result) and every label in result { is_plainly_hers(label, chart) }

  var placed = List<Label>()
  for request in wanted {
    invariant are_apart(placed) and every label in placed { is_plainly_hers(label, chart) }

    label =
      request.beside(chart, taken, placed) else request.tied(chart, taken, placed) else continue
    placed.push(label)
  }

  placed
}

// Whatever the headline names has first pick, and then the visitor's land.
fn requests(poster: Poster) -> List<Request> {
  news = headline_for(poster.headliner).news
  var wanted = List<Request>()
  for land, cell in capitals(poster.chart, poster.chart.lands()) {
    area = poster.chart.area(land)
    span = F64(area).sqrt().to_int_clamped(0, 50)
    wanted.push(Request {
      place: Place { name: name_of(land), kind: :land, cell },
      size: max(21, 14 + span / 2),
      clearance: if area < small_area { 14 + 6 * span } else { 0 },
      is_billed: news.contains(name_of(land)),
    })
  }

  for place in capes_and_seas(poster) {
    wanted.push(Request {
      place,
      size: 23,
      clearance: if place.kind is :sea { 26 } else { 16 },
      is_billed: news.contains(without_article(place.name)),
    })
  }

  wanted.sorted_by(request => (not request.is_billed, request.place.name != name_of(visitor_land)))
}

fn Request.must_be_named(self) -> Bool { @is_billed or @place.kind is :land }

// The name on or beside its place, with no line. With nothing to lead the eye, it keeps to the hull
// if it can, even when it's billed. The berths come nearest first, so of two that are alike it
// takes the nearer.
fn Request.beside(self, chart: Chart, taken: [Rectangle], placed: [Label]) -> Label? {
  claim if result is some(label) { fits_among(label, placed) and is_plainly_hers(label, chart) }

  at = centre_of(@place.cell)
  if @place.kind is not :land and placed.any(label => label.box.overlaps(pin_box(at))) {
    return none
  }

  var berths = @berths([@clearance, max(@clearance, ring_clearance) + 6])
  if @clearance == 0 { berths.insert(0, @box_at(at)) }
  box = try vacant(berths, taken, placed, may_overhang: @is_billed)
    .min_by(berth => (not berth.is_on_hull(), roughly_abroad(berth, chart, @place.cell)))
  if @place.kind is :land and may_be_astray(box, chart, @place.cell) { return none }
  @label(box, none)
}

// The name at the end of a line. A billed name takes the best berth even if that's over the edge,
// since the line says whose it is. Any other goes there only if the hull has none.
fn Request.tied(self, chart: Chart, taken: [Rectangle], placed: [Label]) -> Label? {
  claim if result is some(label) { fits_among(label, placed) and is_plainly_hers(label, chart) }

  if not @must_be_named() { return none }
  at = centre_of(@place.cell)
  berths = @berths(tie_gaps.map(gap => max(gap, @clearance)))
  box = try vacant(berths, taken, placed, may_overhang: @is_billed or @may_overhang_if_tied)
    .filter(berth => not placed.any(label => label.is_crossed_by(Tie(berth, at))))
    .min_by(
      berth => (not (@is_billed or berth.is_on_hull()), cost_of_tying(berth, chart, @place.cell))
    )
  if @place.kind is :land and is_at_home(box, chart, @place.cell) { return @label(box, none) }
  @label(box, Tie(box, at))
}

// A line is short, unless a longer one gets the name off other lands. The cost is in units of line.
fn cost_of_tying(berth: Rectangle, chart: Chart, home: Cell) -> Int {
  Tie(berth, centre_of(home)).span() + line_worth_one_percent * percent_abroad(berth, chart, home)
}

fn Request.label(self, box: Rectangle, tie: Tie?) -> Label {
  Label { name: @place.name, kind: @place.kind, size: @size, pin: centre_of(@place.cell), box, tie }
}

// Lands are in capitals, and the rest are in a narrow italic. The view fits the text to this width.
fn Request.box_at(self, centre: Point) -> Rectangle {
  width = @place.name.size * @size * (if @place.kind is :land { 72 } else { 50 }) / 100
  Rectangle { centre, width, height: @size + 6 }
}

// The places to try, all round the place at each of these distances.
fn Request.berths(self, gaps: [Int]) -> List<Rectangle> {
  at = centre_of(@place.cell)
  Rectangle { width, height, .. } = @box_at(at)
  var berths = List<Rectangle>()
  for gap in gaps {
    for (across, down) in [(0, 1), (0, -1), (1, 0), (-1, 0), (-1, 1), (1, 1), (-1, -1), (1, -1)] {
      centre = Point { x: at.x + across * (gap + width / 2), y: at.y + down * (gap + height / 2) }
      berths.push(Rectangle { centre, width, height })
    }
  }

  berths
}

// The berths that are on the hull, or hang over its edge if they may, and have nothing in the way.
fn vacant(
  berths: [Rectangle],
  taken: [Rectangle],
  placed: [Label],
  may_overhang: Bool,
) -> List<Rectangle> {
  berths.filter(
    berth => (berth.is_on_hull() or (may_overhang and berth.is_in_picture()))
      and not taken.any(other => other.overlaps(berth))
      and not placed.any(label => label.is_in_the_way_of(berth))
  )
}
