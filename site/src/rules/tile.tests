test "turning moves each height one corner clockwise, and spacers raise all three" {
  pose = Pose { tile: Tile { second: 1, third: 3 }, spacers: 2 }
  expect pose.heights() == [2, 3, 5]
  expect pose.turned().heights() == [5, 2, 3]
  expect pose.turned().turned().turned() == pose
}

test "a pose can be told from its heights" (pose: Pose) {
  expect Pose.reaching(pose.heights()) == pose
}

test "a tile and its mirror image are different tiles" {
  expect Pose.reaching([0, 1, 2])?.tile != Pose.reaching([0, 2, 1])?.tile
}

test "no tile is flat, too steep, sunken or on too tall a stack" {
  expect Pose.reaching(each([2, 2, 2], [0, 4, 1], [-1, 0, 0], [7, 8, 8])) is none
}
