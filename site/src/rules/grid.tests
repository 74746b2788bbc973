test "the cell across a side shares that side's corners and no other" (column: i8, row: i8) {
  cell = Cell { column, row }
  side = each(0..3)
  theirs = cell.across(side).corners()
  expect theirs.has(cell.corners()[side]) and theirs.has(cell.corners()[(side + 1) % 3])
  expect not theirs.has(cell.corners()[(side + 2) % 3])
}

test "six different cells meet at a corner" (column: i8, row: i8) {
  corner = Cell { column, row }.corners()[each(0..3)]
  expect Set.of(corner.cells()).size == 6
  expect corner.cells().all(cell => cell.corners().has(corner))
}

test "distances follow the edges of the room's own cells" {
  strip = Room {
    cells: List.filled_by(4, i => Cell { column: i + 1, row: 0 }),
    drain: Corner { x: 0, y: 0 },
  }

  expect strip.distances().values() == [0, 1, 1, 2, 2, 3]
  expect strip.distances().get(Corner { x: 5, y: 1 }) == 3
}
