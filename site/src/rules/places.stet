// Where on the hull each named thing is today.
import ./chart { Chart }
import ./feats { Feat }
import ./geography { is_resurfacing }
import ./hull { Land }
import ./place_names { cape_name, sea_name }
import ./plating { Cell, cell_at, column_of, distance_squared, row_of }
import ./voyage { Poster }

// A land that is smaller than this is easy to miss, and would be hidden by its own name.
pub const small_area = 70

pub type PlaceKind = land | cape | sea
pub data Place { name: Text, kind: PlaceKind, cell: Cell }

// The most central cell of each of these lands that is above water. It takes one pass over the
// hull, however many are asked for.
pub fn capitals(chart: Chart, lands: [Land]) -> Map<Land, Cell> {
  var grounds = List.filled(lands.size, List<Cell>())
  for cell, speck in chart.rust {
    if speck is some(rust) and lands.find(rust.land) is some(at) { grounds[at].push(cell) }
  }

  var found = Map<Land, Cell>()
  for at, ground in grounds {
    if not ground.is_empty() { found[lands[at]] = most_central(ground) }
  }

  found
}

pub fn capital_of(chart: Chart, land: Land) -> Cell? { capitals(chart, [land]).get(land) }

pub fn most_central(cells: [Cell]) -> Cell {
  middle = cell_at(cells.sum(column_of) / cells.size, cells.sum(row_of) / cells.size)
  cells.min_by(cell => distance_squared(cell, middle)) else panic("a place has at least one cell")
}

// The capes and seas that have been announced and can still be seen, with the newest first.
pub fn capes_and_seas(poster: Poster) -> List<Place> {
  if is_resurfacing(poster.chart) { return [] }
  poster.acts.reversed().filter_map(act => place_named_by(act.feat, poster.chart))
}

fn place_named_by(feat: Feat, chart: Chart) -> Place? {
  match feat {
    :cape(cape, number) => Place {
      name: cape_name(number),
      kind: :cape,
      cell: try cape.tip_on(chart),
    }
    :sea(sea, number) => Place {
      name: sea_name(number),
      kind: :sea,
      cell: most_central(try sea.water_on(chart)),
    }
    else => none
  }
}

// How the poster points out what its headline is about.
pub type Limelight = whole_hull | ring(cell: Cell) | outline(land: Land)

// The ring's size, and how far names keep from its middle, in the poster's units.
pub const ring_radius = 54
pub const ring_clearance = 80

pub fn limelight(poster: Poster) -> Limelight {
  chart = poster.chart
  match poster.headliner {
    :spotless | :deluge | :share(_) => :whole_hull
    :in_vain(_, _, cell) | :arrival(_, _, cell) => :ring(cell)
    :touch(border) | :hemispheres(border) => :ring(border.cell)
    :cape(_, _) | :sea(_, _) =>
      :ring(place_named_by(poster.headliner, chart)?.cell else panic("a headliner is visible"))
    :debut(land) if chart.area(land) < small_area =>
      :ring(capital_of(chart, land) else panic("a headliner is visible"))
    :debut(land) | :encore(land) | :promotion(land, _) | :reign(land) | :finale(land) =>
      :outline(land)
  }
}

pub fn centre_of_attention(poster: Poster) -> Cell? {
  match limelight(poster) {
    :whole_hull => none
    :ring(cell) => cell
    :outline(land) => capital_of(poster.chart, land) else panic("a headliner is visible")
  }
}
