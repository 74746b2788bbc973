import ./sketch

// The drain is at (3, 1), and the two gaps are on the right.
const nook = " 1 2\n1 0 .\n 1 1"
const upper_gap = Cell { column: 4, row: 0 }

fn pose(heights: [Int; 3]) -> Pose { Pose.reaching(heights) else panic("there's no such tile") }

test "a sketch gives a room, its drain and its tiles" {
  floor = sketch.read(nook)
  expect floor.room.cells.size == 6 and floor.room.drain == Corner { x: 3, y: 1 }
  expect floor.gaps() == [upper_gap, Cell { column: 4, row: 1 }]
  expect floor.count_of(Tile { second: 1, third: 1 }) == 3
  expect floor.height_at(Corner { x: 4, y: 0 }) == 2
  expect floor.height_at(Corner { x: 5, y: 1 }) is none
}

test "a tile is laid when both of the corners that it shares agree" {
  var floor = sketch.read(nook)
  expect floor.lay(upper_gap, pose([2, 3, 0]))
  expect floor.height_at(Corner { x: 5, y: 1 }) == 3
}

test "one corner that's out by one is enough to refuse a tile" {
  var floor = sketch.read(nook)
  expect not floor.lay(upper_gap, pose(each([1, 1, 0], [3, 1, 0], [2, 2, 1])))
  expect floor == sketch.read(nook)
}

test "tiles that touch only at a point have to agree there" {
  var floor = sketch.read(" 2 .\n2 1 .\n . 0")
  step = floor.first_step(upper_gap, pose([3, 3, 2]))
  expect step == Step { corner: Corner { x: 3, y: 1 }, offered: 2, needed: 1 }
  expect floor.lay(upper_gap, pose([2, 2, 1]))
}

test "even the first tile has to meet the drain at 0" {
  var floor = sketch.read(" . .\n. 0 .\n . .")
  expect not floor.lay(upper_gap, pose([2, 2, 1]))
  expect floor.lay(upper_gap, pose([1, 1, 0]))
}

test "a tile can't go outside the room, or on top of another" {
  var floor = sketch.read(nook)
  expect not floor.lay(Cell { column: 20, row: 0 }, pose([1, 1, 0]))
  expect floor.lay(upper_gap, pose([2, 1, 0]))
  expect not floor.lay(upper_gap, pose([2, 1, 0]))
}

test "lifting the only tile at a corner frees its height" {
  var floor = sketch.read(nook)
  expect floor.lay(upper_gap, pose([2, 3, 0]))
  expect floor.lift(upper_gap) == pose([2, 3, 0])
  expect floor.lift(upper_gap) is none
  expect floor.height_at(Corner { x: 5, y: 1 }) is none
}
