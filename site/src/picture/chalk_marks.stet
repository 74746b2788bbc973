// Draws the chalk marks on gaps.
import browser
import vectors { vec3 }
import ../rules/floor { Floor }
import ../rules/grid { Cell }
import ./brush { Brush, chalk, ink }
import ./camera { Point, subfloor_height }
import ./tiles

// Tall tiles hide the bottom of a gap, so a mark goes across its mouth, which they can't hide.
pub fn mouth(floor: Floor, gap: Cell) -> List<Point> {
  gap.corners().map(corner => {
    z = floor.height_at(corner).map(height => F64(height)) else subfloor_height
    Point { ..corner.at_height(0), z }
  })
}

// A cross marks a gap where no tile can go.
pub fn draw_cross(brush: Brush, floor: Floor, gap: Cell) {
  center = tiles.middle(mouth(floor, gap))
  brush.pen.begin_path()
  for arm in [vec3(0.11, 0.12, 0.0), vec3(0.11, -0.12, 0.0)] {
    brush.add_line([center - arm, center + arm])
  }

  stroke_in_chalk(brush, 0.045)
}

// The dark edge keeps a mark clear against a pale tile.
fn stroke_in_chalk(brush: Brush, width: F64) {
  brush.stroke_path(ink, width + 0.025)
  brush.stroke_path(chalk, width)
}
