import ./plating { cell_at }
import ./sketches { atoll, block, sketch }

test "a spit of land ends in a cape, which goes when the land fills out" {
  mainland = block(80, 9, 20, 60)
  expect capes(sketch([mainland])).is_empty()

  cape = capes(sketch([mainland + block(100, 40, 9, 1)]))[0]
  expect cape.land == 0 and row_of(cape.tip) == 40 and column_of(cape.tip) >= 104
  expect cape.tip_on(sketch([mainland + block(100, 39, 11, 3)])) is not none
  expect cape.tip_on(sketch([block(80, 9, 30, 60)])) is none
  expect cape.tip_on(sketch([mainland, block(100, 40, 9, 1)])) is none
}

test "a small island is not a cape" { expect capes(sketch([block(100, 40, 9, 2)])).is_empty() }

test "a sea is inland only while rust shuts it in, and there's some of it left" {
  [sea] = inland_seas(sketch([block(20, 20, 9, 9), atoll()])) else panic("expected one sea")
  expect sea.land == 1
  expect sea.water_on(sketch([atoll()])).map(water => water.sorted()) == block(101, 31, 4, 4)

  breached = sketch([atoll().filter(cell => cell != cell_at(100, 32))])
  expect inland_seas(breached).is_empty() and sea.water_on(breached) is none
  expect sea.water_on(sketch([block(100, 30, 6, 6)])) is none
}

test "a bay that's open at the keel is not an inland sea" {
  expect inland_seas(sketch([block(100, 60, 8, 1) + block(100, 61, 1, 8) + block(107, 61, 1, 8)]))
    .is_empty()
}

test "lands have just met if they share a few feet of border" {
  west = block(80, 20, 5, 20)
  expect short_borders(sketch([west, block(86, 25, 5, 1)])).is_empty()
  expect short_borders(sketch([west, block(85, 20, 5, 20)])).is_empty()
  expect short_borders(sketch([west, block(85, 25, 5, 1)]))
    == [Border { land: 0, cell: cell_at(84, 25), other_land: 1, other_cell: cell_at(85, 25) }]
}
