test "a tile's arrow points toward its lowest corner" {
  face = top_face(Cell { column: each(0, 1), row: 0 }, Pose.reaching([2, 4, 4]) else never)
  toward_lowest = (face[0] - middle(face)).xy().normalize_or_zero()
  expect downhill(face).xy().normalize_or_zero().dot(toward_lowest) > 0.999
}
