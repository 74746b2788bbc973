// Draws the chalk marks on gaps.
import browser
import vectors { vec3 }
import ../rules/floor { Floor }
import ../rules/grid { Cell }
import ./brush { Brush, chalk, ink }
import ./camera { Point, subfloor_height }
import ./tiles

// Tall tiles hide the bottom of a gap, so a mark goes across its mouth, which they can't hide.
pub fn mouth(floor: Floor, gap: Cell) -> List<Point> {
  gap.corners().map(corner => {
    z = floor.height_at(corner).map(height => F64(height)) else subfloor_height
    Point { ..corner.at_height(0), z }
  })
}

// A cross marks a gap where no tile can go.
pub fn draw_cross(brush: Brush, face: [Point]) {
  center = tiles.middle(face)
  brush.pen.begin_path()
  for arm in [vec3(0.11, 0.12, 0.0), vec3(0.11, -0.12, 0.0)] {
    brush.add_line([center - arm, center + arm])
  }

  // The dark edge keeps it clear against a pale tile.
  brush.stroke_path(ink, 0.07)
  brush.stroke_path(chalk, 0.045)
}

// An outline marks a gap where the held tile can go. It's set in, so that it can't be taken for a
// neighbor's.
pub fn draw_outline(brush: Brush, face: [Point]) {
  inset = tiles.shrunk(face, 0.68)
  brush.outline(inset, ink, 0.04)
  brush.outline(inset, chalk, 0.022)
}
