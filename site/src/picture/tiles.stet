// Draws tiles, and the spacers under them.
import vectors { vec3 }
import ../rules/grid { Cell }
import ../rules/tile { Pose }
import ./brush { Brush }
import ./camera { Point, level_face, subfloor_height, top_face }
import ./slicing

const stripes_per_tile = 9
const rows_of_dots = 4

// The glaze has a band of color for each unit of height, so a floor reads like a contour map.
const glazes = [
  "#1c4591", "#2f68b8", "#5591d2", "#84b5e2", "#b2d3ec", "#d9e8f1", "#f3f0e6", "#f6e4cb", "#f3d3ae",
]

pub fn draw_tile(brush: Brush, cell: Cell, pose: Pose) {
  brush.fill(level_face(cell, subfloor_height), "rgb(10 14 24 / 55%)")
  for spacer in 0..pose.spacers {
    bottom = subfloor_height + F64(spacer)
    face = shrunk(level_face(cell, bottom + 1.0), 0.86)
    draw_sides(brush, face, bottom, "40 88%", 55.0)
  }

  face = top_face(cell, pose)
  draw_sides(brush, face, subfloor_height + F64(pose.spacers), "30 28%", 76.0)
  draw_glaze(brush, face)
}

// Draws the sides that face the viewer, with the light coming from the left.
fn draw_sides(brush: Brush, face: [Point], bottom: F64, hue_and_saturation: Str, light: F64) {
  for i, from in face {
    to = face[(i + 1) % 3]
    if from.x < to.x { continue }
    side = [from, to, Point { ..to, z: bottom }, Point { ..from, z: bottom }]
    brush.fill(side, "hsl({hue_and_saturation} {light + 9.0 * (from.y - to.y)}%)")
    brush.outline(side, "hsl({hue_and_saturation} {light - 28.0}%)", 0.007)
  }
}

pub fn draw_glaze(brush: Brush, face: [Point]) {
  for band, color in reverse glazes {
    if face.any(point => point.z > F64(band)) {
      brush.fill(slicing.below(face, F64(band + 1)), color)
    }
  }

  fall = downhill(face)
  light = fall.dot(vec3(-0.09, 0.05, 0.0))
  brush.fill(
    face,
    if light > 0.0 { "rgb(255 255 255 / {light})" } else { "rgb(8 16 48 / {-light})" },
  )
  brush.outline(face, "#f4efe4", 0.014)
  draw_arrow(brush, middle(face), fall.normalize_or_zero())
}

fn draw_arrow(brush: Brush, at: Point, forward: Point) {
  (tip, back) = (at + forward * 0.035, at - forward * 0.02)
  aside = vec3(-forward.y, forward.x, 0.0) * 0.05
  color = if at.z < 3.0 { "rgb(255 255 255 / 60%)" } else { "rgb(20 50 110 / 50%)" }
  brush.line([back + aside, tip, back - aside], color, 0.016)
}

// A level vector that points down the slope, and is longer for a steeper one.
fn downhill(face: [Point]) -> Point {
  center = middle(face)
  var sum = vec3(0.0, 0.0, 0.0)
  for point in face { sum += (point - center) * (center.z - point.z) }

  Point { ..sum, z: 0.0 }
}

// A strip of masking tape, which says that a tile is right.
pub fn draw_tape(brush: Brush, cell: Cell, pose: Pose) {
  center = middle(top_face(cell, pose))
  (along, across) = (vec3(0.14, -0.03, 0.0), vec3(0.015, 0.085, 0.0))
  strip = [
    center - along - across,
    center + along - across,
    center + along + across,
    center - along + across,
  ]
  brush.fill(strip, "#f3dc9c")
  brush.outline(strip, "#b59a52", 0.006)
  tick = [vec3(-0.045, 0.005, 0.0), vec3(-0.01, 0.04, 0.0), vec3(0.05, -0.05, 0.0)]
  brush.line(tick.map(offset => center + offset), "#3a3013", 0.018)
}

// Stripes mark a tile that needs another try.
pub fn draw_stripes(brush: Brush, cell: Cell, pose: Pose) {
  face = shrunk(top_face(cell, pose), 0.86)
  brush.fill(face, "rgb(255 226 208 / 75%)")
  for stripe in 1..=stripes_per_tile {
    share = F64(stripe) / F64(stripes_per_tile)
    brush.line([face[0].mix(face[1], share), face[0].mix(face[2], share)], "#f2703f", 0.016)
  }
}

// Dots mark a dry tile that has to come up with the wet ones.
pub fn draw_dots(brush: Brush, cell: Cell, pose: Pose) {
  brush.fill(shrunk(top_face(cell, pose), 0.86), "rgb(240 226 255 / 75%)")
  [a, b, c] = shrunk(top_face(cell, pose), 0.58) else never
  gaps = F64(rows_of_dots - 1)
  for row in 0..rows_of_dots {
    for dot in 0..=row {
      brush.disc(a + (b - a) * (F64(row) / gaps) + (c - b) * (F64(dot) / gaps), 0.04, "#6b2fb3")
    }
  }
}

pub fn middle(face: [Point]) -> Point { (face[0] + face[1] + face[2]) / 3.0 }

pub fn shrunk(face: [Point], share: F64) -> List<Point> {
  face.map(point => middle(face).mix(point, share))
}
