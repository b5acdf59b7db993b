test "no steel is on the rim of the grid, so all of it has eight neighbours" {
  var area = 0
  for cell in 0..cell_count {
    if not is_steel(cell) { continue }
    area += 1
    expect sides_and_corners.all(step => are_neighbours(cell, cell + step))
  }

  expect area == steel_area
}

test "the ends of two rows are not neighbours" {
  expect not are_neighbours(cell_at(columns - 1, 4), cell_at(0, 5))
}

test "amidships is steel, and the air under the bow and the counter is not" {
  expect steel_at(120, 35) == cell_at(120, 35)
  expect steel_at(236, 60) is none and steel_at(5, 60) is none
  expect steel_at(-120, 35) is none and steel_at(120, rows) is none
}
