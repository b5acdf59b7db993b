// What can be seen of the hull on one day. Coasts, names and headlines are all read from a chart,
// which knows nothing of the days after its own.
import ./calendar { Day }
import ./hull {
  Damage, Hull, Land, Rust, area_on, is_scratched, later_damage_leaves_scratches_alone, same_before,
}
import ./plating { Cell, cell_count, is_steel }

pub type Chart {
  pub readonly day: Day,
  pub readonly rust: List<Rust?>,
  pub readonly drowned: List<Land?>,
  pub readonly scratched: List<Bool>,
  areas: Map<Land, Int>,
}
  claim @rust.size == cell_count and @drowned.size == cell_count and @scratched.size == cell_count
  claim every land: Land {
    (@areas.get(land) else 0) == @rust.count(rust => rust?.land == land)
  }

fn Chart.new(
  day: Day,
  take rust: List<Rust?>,
  take drowned: List<Land?>,
  take scratched: List<Bool>,
) -> Chart {
  require rust.size == cell_count and drowned.size == cell_count and scratched.size == cell_count

  var areas = Map<Land, Int>()
  for speck in rust {
    if speck is some(found) { areas.get_or_insert(found.land, 0) += 1 }
  }

  Chart { day, rust, drowned, scratched, areas }
}

pub fn chart_on(hull: Hull, day: Day) -> Chart {
  claim result.day == day
  claim every cell in 0..cell_count { result.rust[cell] == hull.rust_on(cell, day) }
  claim every cell in 0..cell_count { result.drowned[cell] == hull.drowned_on(cell, day) }
  claim every cell in 0..cell_count { result.scratched[cell] == is_scratched(hull, cell, day) }

  Chart(
    day,
    List.filled_by(cell_count, cell => hull.rust_on(cell, day)),
    List.filled_by(cell_count, cell => hull.drowned_on(cell, day)),
    hull.scratched_on(day),
  )
}

pub proof fn depends_only_on_the_past(a: Hull, b: Hull, blow: Damage, day: Day) {
  require a.damage == b.damage + [blow] and same_before(a, b, blow.day) and day < blow.day
  claim identical(chart_on(a, day), chart_on(b, day))

  later_damage_leaves_scratches_alone(a, b, blow, day)
}

pub proof fn has_the_hulls_areas(hull: Hull, day: Day, land: Land) {
  claim chart_on(hull, day).area(land) == area_on(hull, land, day)
}

pub fn Chart.land_at(self, cell: Cell) -> Land? { @rust[cell]?.land }
pub fn Chart.is_sea(self, cell: Cell) -> Bool { @rust[cell] is none and is_steel(cell) }

pub fn Chart.scratches(self) -> List<Cell> {
  var cells = List<Cell>()
  for cell, is_marked in @scratched {
    if is_marked { cells.push(cell) }
  }

  cells
}

// It isn't enough to be part drowned and part rust, as a scrape across the new paint's edge is.
pub fn Chart.has_blistered_back(self, land: Land) -> Bool {
  for cell in 0..cell_count {
    if @drowned[cell] == land
        and @rust[cell] is some(rust)
        and rust.land == land
        and rust.cause is :blistered {
      return true
    }
  }

  false
}

// Areas are in square feet.
pub fn Chart.area(self, land: Land) -> Int {
  claim result == @rust.count(rust => rust?.land == land)

  @areas.get(land) else 0
}

pub fn Chart.rusted_area(self) -> Int { @rust.count(rust => rust is not none) }

// The lands that are above water, with the largest first.
pub fn Chart.lands(self) -> List<Land> { @areas.keys().sorted_by(land => (-@area(land), land)) }

pub fn Chart.largest_land(self) -> Land? {
  claim if result is some(land) {
    @area(land) > 0 and every other: Land { @area(other) <= @area(land) }
  } else {
    every rust in @rust { rust is none }
  }

  prove every speck in @rust {
    if speck is some(found) { @area(found.land) > 0 and @areas.has(found.land) }
  }

  @areas.keys().filter(land => @area(land) > 0).max_by(land => @area(land))
}
