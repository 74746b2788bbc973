import ./sketch

test "a bowl around the drain passes" { expect passes(sketch.read(" 1 2\n1 0 3\n 1 1")) }

test "a floor with a gap doesn't pass" { expect not passes(sketch.read(" 1 2\n1 0 .\n 1 1")) }

test "a corner that's lower than all of its neighbors fails the floor" {
  expect not passes(sketch.read("0 2 1\n 1 3"))
}

test "a level gutter fails the floor, even though both of its ends drain" {
  // The tile on the edge from 4 to 4 slopes toward the wall.
  expect not passes(sketch.read(" 1 0 1\n2 3 3 2\n 3 5 3\n  4 4"))
  expect passes(sketch.read(" 1 0 1\n2 3 3 2\n 3 5 3\n  4 5"))
}

test "a route may wind around a ridge" { expect passes(sketch.read("0 3 6 5\n 1 4 4\n  2 3")) }
