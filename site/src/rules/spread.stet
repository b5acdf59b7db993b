// How rust travels. This only proposes outbreaks, in order of date, and the hull decides on each.
import ./calendar { Day }
import ./docks { coat_count, coat_on, days_in_dock, dock_days }
import ./grain { scatter, toughness }
import ./hull { Damage, Hull, Land, Rust, same_before }
import ./plating { Cell, cell_count, column_of, is_steel, row_of, sides_and_corners }

// New paint holds everywhere for this many days after the ship leaves dock.
pub const paint_guarantee = 150

data Outbreak { cell: Cell, rust: Rust }

pub fn weather(take damage: List<Damage>) -> Hull {
  claim result.damage == damage

  var hull = Hull(damage)
  grow(edit hull, 0)
  hull
}

// The history that the hull would have had with one more piece of damage.
pub fn weather_again(before: Hull, damage: Damage) -> Hull {
  claim result.damage == before.damage + [damage]
  claim same_before(result, before, damage.day)

  var hull = before.rewound_for(damage)
  grow(edit hull, damage.day)
  hull
}

fn grow(edit hull: Hull, first_day: Day) {
  claim hull.damage == old hull.damage
  claim same_before(hull, old hull, first_day)

  var waiting = Heap.of(pending_outbreaks(hull), comes_first)
  while waiting.pop(comes_first) is some(next) {
    if next.rust.since < first_day or not hull.admit(next.cell, next.rust) { continue }
    for outbreak in offspring(hull, next.cell, next.rust) { waiting.push(outbreak, comes_first) }
  }
}

// Ties are settled in full, so that the history doesn't depend on the day it was resumed from.
fn comes_first(a: Outbreak, b: Outbreak) -> Bool {
  if a.rust.since != b.rust.since { return a.rust.since < b.rust.since }
  if a.cell != b.cell { return a.cell < b.cell }
  (a.rust.land, a.rust.steps, source_of(a)) < (b.rust.land, b.rust.steps, source_of(b))
}

fn source_of(outbreak: Outbreak) -> Cell {
  if outbreak.rust.cause is :crept(from) { from } else { outbreak.cell }
}

fn pending_outbreaks(hull: Hull) -> List<Outbreak> {
  var outbreaks = List<Outbreak>()
  for land, damage in hull.damage {
    rust = Rust { land, since: damage.day, cause: :struck, fatigue: damage.fatigue }
    for cell in damage.cells { outbreaks.push(Outbreak { cell, rust }) }
  }

  for coat in 0..coat_count {
    for cell in 0..cell_count {
      if hull.rust_in(coat, cell) is some(rust) { outbreaks.append(offspring(hull, cell, rust)) }
    }
  }

  outbreaks
}

fn offspring(hull: Hull, from: Cell, rust: Rust) -> List<Outbreak> {
  var outbreaks = List<Outbreak>()
  for step in sides_and_corners {
    if creep(hull, from, from + step, rust) is some(outbreak) { outbreaks.push(outbreak) }
  }

  if blister(from, rust) is some(outbreak) { outbreaks.push(outbreak) }
  outbreaks
}

fn creep(hull: Hull, from: Cell, cell: Cell, rust: Rust) -> Outbreak? {
  coat = coat_on(from, rust.since)
  if hull.rust_in(coat, cell) is not none or not is_steel(cell) { return none }
  drowned = if coat == 0 { none } else { hull.rust_in(coat - 1, cell) }
  since = try Day.of(rust.since + days_to_creep(rust, from, cell, drowned?.land))
  if coat_on(from, since) != coat or coat_on(cell, since) != coat { return none }

  // Retaking its own ground leaves rust no more tired than it was the first time.
  steps = if drowned is some(own) and own.land == rust.land { own.steps } else { rust.steps + 1 }
  Outbreak { cell, rust: Rust { ..rust, since, cause: :crept(from), steps } }
}

// Rust races over its own drowned land, hurries over anyone else's, and plods over sound steel.
pub fn days_to_creep(rust: Rust, from: Cell, to: Cell, drowned: Land?) -> Int {
  is_diagonal = column_of(from) != column_of(to) and row_of(from) != row_of(to)
  over_steel = Int(toughness[to]) * (40 + rust.steps * rust.fatigue) / 100
  days = match drowned {
    none => over_steel
    some(land) if land == rust.land => 30 + scatter(to, 1) / 9
    some(_) => over_steel / 3
  }

  1 + (if is_diagonal { days * 7 / 5 } else { days })
}

// The original damage always comes back through the next coat, and so does a scattering of the
// rest.
fn blister(cell: Cell, rust: Rust) -> Outbreak? {
  coat = coat_on(cell, rust.since)
  dock_day = try dock_days.get(coat)
  luck = scatter(cell, dock_day)
  if rust.steps > 0 and luck >= 20 { return none }
  delay = if rust.steps == 0 { 0 } else { 20 * luck }
  since = try Day.of(dock_day + days_in_dock + paint_guarantee + delay)
  Outbreak { cell, rust: Rust { ..rust, since, cause: :blistered } }
}
