import ./plating { cell_at }

const dent = cell_at(90, 30)
const first_speck = Rust { land: 0, since: 100, cause: :struck }

fn dented_hull() -> Hull {
  var hull = Hull([Damage { day: 100, cells: [dent], fatigue: 0 }])
  expect hull.admit(dent, first_speck)
  hull
}

test "rust shows from its day until the painters reach it, and then lies drowned" {
  hull = dented_hull()
  painted = dock_days[0] + 30
  expect hull.rust_on(dent, 99) is none
  expect hull.rust_on(dent, 100) == first_speck
  expect hull.rust_on(dent, painted - 1) == first_speck
    and hull.drowned_on(dent, painted - 1) is none
  expect hull.rust_on(dent, painted) is none and hull.drowned_on(dent, painted) == 0
}

test "rust with no cause is refused" {
  var hull = dented_hull()
  expect not hull.admit(dent + 1, first_speck)
  expect not hull.admit(dent + 2, Rust { land: 0, since: 200, cause: :crept(dent) })
  expect not hull.admit(dent + 1, Rust { land: 0, since: 100, cause: :crept(dent) })
  expect not hull.admit(dent + 1, Rust { land: 1, since: 200, cause: :crept(dent) })
  expect not hull.admit(dent + 1, Rust { land: 0, since: 5000, cause: :blistered })
  expect hull.admit(dent + 1, Rust { land: 0, since: 200, cause: :crept(dent) })
  expect hull.admit(dent + 1, Rust { land: 0, since: 5000, cause: :blistered })
}

test "new damage forgets the rust from its own day on" {
  expect dented_hull().rewound_for(Damage { day: 100, cells: [], fatigue: 0 }).rust_in(0, dent)
    is none
  expect dented_hull().rewound_for(Damage { day: 101, cells: [], fatigue: 0 }).rust_in(0, dent)
    == first_speck
}
