// The whole history of the hull: when each cell rusted under each coat of paint, and why.
import ./calendar { Day, last_day }
import ./docks { Coat, coat_count, coat_on, days_in_dock, dock_days, painted_on }
import ./plating { Cell, are_neighbours, cell_count, is_steel }

// A land is all the rust that came of one piece of damage, and has that damage's position in the
// hull's list as its number.
pub type Land = Size

// Rust that has more `fatigue` slows down sooner as it travels.
pub data Damage { day: Day, cells: List<Cell>, fatigue: u8 }

pub type Cause = struck | crept(from: Cell) | blistered

// `steps` counts the cells that this rust has crossed since it left the damage, whose `fatigue` it
// carries along.
pub data Rust { land: Land, since: Day, cause: Cause, steps: Int = 0, fatigue: u8 = 0 }

pub type Hull { pub readonly damage: List<Damage>, coats: List<List<Rust?>> }
  claim @coats.size == coat_count and every coat in @coats { coat.size == cell_count }
  // Rust grows only from logged damage.
  claim every coat in 0..coat_count {
    every cell in 0..cell_count {
      if @coats[coat][cell] is some(rust) {
        coat_on(cell, rust.since) == coat and has_cause(@damage, @coats, cell, rust)
      }
    }
  }

// Rust starts where and when its damage was done, or comes from older rust of the same land that
// is next to it or under the paint.
fn has_cause(damage: [Damage], coats: [List<Rust?>], cell: Cell, rust: Rust) -> Bool {
  proved require coats.size == coat_count and every coat in coats { coat.size == cell_count }

  if not is_steel(cell) or rust.land >= damage.size { return false }
  coat = coat_on(cell, rust.since)
  match rust.cause {
    :struck => damage[rust.land].day == rust.since and damage[rust.land].cells.has(cell)
    :crept(from) => are_neighbours(from, cell) and is_parent(coats[coat][from], rust)
    :blistered => coat > 0 and is_parent(coats[coat - 1][cell], rust)
  }
}

fn is_parent(older: Rust?, rust: Rust) -> Bool {
  older is some(parent) and parent.land == rust.land and parent.since < rust.since
}

pub fn Hull.new(take damage: List<Damage>) -> Hull {
  bare: List<Rust?> = List.filled(cell_count, none)
  Hull { damage, coats: List.filled(coat_count, bare) }
}

// The rust that gets through this coat at this cell, whenever that is.
pub fn Hull.rust_in(self, coat: Coat, cell: Cell) -> Rust? { @coats[coat][cell] }

// The rust that can be seen at this cell on this day.
pub fn Hull.rust_on(self, cell: Cell, day: Day) -> Rust? {
  rust = try @coats[coat_on(cell, day)][cell]
  if rust.since <= day { rust } else { none }
}

// The land that the latest coat of paint covered at this cell.
pub fn Hull.drowned_on(self, cell: Cell, day: Day) -> Land? {
  coat = coat_on(cell, day)
  if coat == 0 { none } else { @coats[coat - 1][cell]?.land }
}

// For each cell, whether it shows a scratch on this day.
pub fn Hull.scratched_on(self, day: Day) -> List<Bool> {
  claim result.size == cell_count
  claim every cell in 0..cell_count { result[cell] == is_scratched(self, cell, day) }

  var scratched = List.filled(cell_count, false)
  for land, blow in @damage {
    // The marks so far are those of the damage that's been gone through.
    invariant scratched.size == cell_count and every cell in 0..cell_count {
      scratched[cell] == any earlier in 0..land { is_scratched_by(self, earlier, cell, day) }
    }

    if blow.day > day or @was_founded(land) { continue }
    spec before = scratched
    for done, foot in blow.cells {
      invariant scratched.size == cell_count and every cell in 0..cell_count {
        scratched[cell]
          == (before[cell]
            or (blow.cells[..done].has(cell) and coat_on(cell, day) == coat_on(cell, blow.day)))
      }

      if coat_on(foot, day) == coat_on(foot, blow.day) { scratched[foot] = true }
    }
  }

  scratched
}

// Damage that takes none of the feet that it fell on can't give rise to rust later.
fn Hull.was_founded(self, land: Land) -> Bool {
  require land < @damage.size
  claim result == not never_rusts(self, land)

  prove every coat in 0..coat_count {
    every cell in 0..cell_count {
      if @coats[coat][cell]?.land == land { took_a_foot(self, land) }
    }
  } by {
    if @coats[coat][cell] is some(rust) { all_rust_has_a_founding(self, coat, cell, rust) }
  }

  blow = @damage[land]
  blow.cells.any(cell => @rust_on(cell, blow.day)?.land == land)
}

spec fn took_a_foot(hull: Hull, land: Land) -> Bool {
  any cell in hull.damage[land].cells { hull.rust_on(cell, hull.damage[land].day)?.land == land }
}

proof fn all_rust_has_a_founding(hull: Hull, coat: Coat, cell: Cell, rust: Rust) {
  require hull.rust_in(coat, cell) == rust
  claim rust.land < hull.damage.size and took_a_foot(hull, rust.land)
  decreases rust.since

  if rust.cause is :crept(from) and hull.coats[coat][from] is some(parent) {
    all_rust_has_a_founding(hull, coat, from, parent)
  }

  if rust.cause is :blistered and hull.coats[coat - 1][cell] is some(parent) {
    all_rust_has_a_founding(hull, coat - 1, cell, parent)
  }
}

pub spec fn is_scratched(hull: Hull, cell: Cell, day: Day) -> Bool {
  any land in 0..hull.damage.size { is_scratched_by(hull, land, cell, day) }
}

// Damage that founds nothing marks the feet that it fell on, each until the painters cover it.
spec fn is_scratched_by(hull: Hull, land: Land, cell: Cell, day: Day) -> Bool {
  blow = hull.damage[land]
  blow.day <= day
    and blow.cells.has(cell)
    and never_rusts(hull, land)
    and every first in dock_days { not blow.day < painted_on(first, cell) <= day }
}

spec fn never_rusts(hull: Hull, land: Land) -> Bool {
  every coat in 0..coat_count {
    every cell in 0..cell_count { hull.coats[coat][cell]?.land != land }
  }
}

// How many square feet of the land can be seen on each day. It's far quicker than charting them
// all.
pub fn Hull.areas_by_day(self, land: Land) -> List<Int> {
  claim result.size == last_day + 1
  claim every day in 0..=last_day { result[day] == area_on(self, land, day) }

  var areas = List.filled(last_day + 1, 0)
  for cell in 0..cell_count {
    // The gains and losses up to each day add up to its feet, among those that have been gone
    // through.
    invariant areas.size == last_day + 1
      and every day in 0..=last_day { areas[..day + 1].sum() == feet_before(cell, self, land, day) }

    for coat in 0..coat_count {
      invariant areas.size == last_day + 1 and every day in 0..=last_day {
        areas[..day + 1].sum()
          == feet_before(cell, self, land, day)
            + Int(coat_on(cell, day) < coat and @rust_on(cell, day)?.land == land)
      }

      rust = @coats[coat][cell] else continue
      if rust.land != land { continue }
      areas[rust.since] += 1
      if dock_days.get(coat) is some(dock_day) { areas[painted_on(dock_day, cell)] -= 1 }
    }
  }

  // So far, each day has only its own gains and losses.
  spec changes = areas
  for day in 1..=last_day {
    invariant areas.size == last_day + 1 and every other in 0..=last_day {
      areas[other] == if other < day { changes[..other + 1].sum() } else { changes[other] }
    }

    areas[day] += areas[day - 1]
  }

  areas
}

pub spec fn area_on(hull: Hull, land: Land, day: Day) -> Int {
  feet_before(cell_count, hull, land, day)
}

spec fn feet_before(end: Int, hull: Hull, land: Land, day: Day) -> Int {
  require end <= cell_count

  range_list(0, end).count(cell => hull.rust_on(cell, day)?.land == land)
}

// Whether two hulls have the same history until the day before `day`.
pub spec fn same_before(a: Hull, b: Hull, day: Day) -> Bool {
  every coat in 0..coat_count {
    every cell in 0..cell_count {
      if_before(a.coats[coat][cell], day) == if_before(b.coats[coat][cell], day)
    }
  }
}

fn if_before(rust: Rust?, day: Day) -> Rust? {
  if rust is some(found) and found.since < day { rust } else { none }
}

// This is the only way to add rust. It refuses rust that has no cause, or whose cell is taken.
pub fn Hull.admit(edit self, cell: Cell, rust: Rust) -> Bool {
  claim @damage == old @damage
  claim if result { @rust_on(cell, rust.since) == rust } else { identical(self, old self) }
  claim same_before(self, old self, rust.since)

  coat = coat_on(cell, rust.since)
  if @coats[coat][cell] is not none or not has_cause(@damage, @coats, cell, rust) { return false }
  @coats[coat][cell] = rust
  true
}

// Logs one more piece of damage, and forgets all rust from that day on, so that it can grow afresh.
pub fn Hull.rewound_for(self, damage: Damage) -> Hull {
  claim result.damage == @damage + [damage]
  claim same_before(result, self, damage.day)

  coats = @coats.map(coat => coat.map(rust => if_before(rust, damage.day)))
  Hull { damage: @damage + [damage], coats }
}

pub proof fn later_damage_leaves_scratches_alone(a: Hull, b: Hull, blow: Damage, day: Day) {
  require a.damage == b.damage + [blow] and same_before(a, b, blow.day) and day < blow.day
  claim every cell in 0..cell_count { is_scratched(a, cell, day) == is_scratched(b, cell, day) }

  prove every land in 0..b.damage.size {
    if b.damage[land].day <= day { a.was_founded(land) == b.was_founded(land) }
  }
}

pub proof fn same_history_has_the_same_areas(a: Hull, b: Hull, until: Day, land: Land, day: Day) {
  require same_before(a, b, until) and day < until
  claim area_on(a, land, day) == area_on(b, land, day)
}

// Rust stays, and stays in the same land, until the painters reach it.
pub proof fn retreats_only_under_paint(hull: Hull, cell: Cell, day: Day, later: Day) {
  require day <= later and hull.rust_on(cell, day) is not none
  claim hull.rust_on(cell, later) == hull.rust_on(cell, day)
    or any dock_day in dock_days { day < painted_on(dock_day, cell) <= later }
}

// The land was to be seen at this cell on the eve of its painting in the latest dry dock, and is
// there today as rust that has broken out since.
pub spec fn has_come_back(hull: Hull, land: Land, cell: Cell, day: Day) -> Bool {
  dock_days.last_where(first => first <= day) is some(first)
    and painted_on(first, cell) <= day
    and hull.rust_on(cell, painted_on(first, cell) - 1)?.land == land
    and hull.rust_on(cell, day) is some(rust)
    and rust.land == land
    and rust.since >= painted_on(first, cell)
}

pub proof fn retaken_ground_has_come_back(hull: Hull, land: Land, cell: Cell, day: Day) {
  require every first in dock_days { not first <= day < first + days_in_dock }
  require hull.rust_on(cell, day)?.land == land and hull.drowned_on(cell, day) == land
  claim has_come_back(hull, land, cell, day)
}

// Follows the causes back, and returns the cell and the day at which they end.
spec fn origin(hull: Hull, coat: Coat, cell: Cell, limit: Size) -> (Cell, Day)? {
  rust = try hull.coats[coat][cell]
  match rust.cause {
    :struck => (cell, rust.since)
    :crept(from) if limit > 0 => origin(hull, coat, from, limit - 1)
    :blistered if limit > 0 and coat > 0 => origin(hull, coat - 1, cell, limit - 1)
    else => none
  }
}

// No speck of rust is blamed on an incident that it didn't come from, or that hadn't yet happened.
pub proof fn traces_back_to_its_damage(
  hull: Hull,
  coat: Coat,
  cell: Cell,
  rust: Rust,
  limit: Size,
) {
  require hull.rust_in(coat, cell) == rust and limit >= rust.since
  claim rust.land < hull.damage.size
  claim origin(hull, coat, cell, limit) is some((start, day))
    and hull.damage[rust.land].cells.has(start)
    and hull.damage[rust.land].day == day <= rust.since

  if rust.cause is :crept(from) and hull.coats[coat][from] is some(parent) {
    traces_back_to_its_damage(hull, coat, from, parent, limit - 1)
  }

  if rust.cause is :blistered and hull.coats[coat - 1][cell] is some(parent) {
    traces_back_to_its_damage(hull, coat - 1, cell, parent, limit - 1)
  }
}
