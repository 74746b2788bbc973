// Cuts a sloping face at a height, for contour bands and for the shores of puddles.
import ./camera { Point }

// The part of a convex face that's lower than `z`.
pub fn below(face: [Point], z: F64) -> List<Point> {
  var part = List<Point>()
  for i, point in face {
    next = face[(i + 1) % face.size]
    if point.z < z { part.push(point) }
    if (point.z < z) != (next.z < z) {
      part.push(Point { ..point.mix(next, (z - point.z) / (next.z - point.z)), z })
    }
  }

  part
}

// The two ends of the line along which a face crosses `z`, or nothing if it doesn't.
pub fn contour(face: [Point], z: F64) -> List<Point> {
  below(face, z).filter(point => point.z == z)
}
