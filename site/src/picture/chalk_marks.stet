// Draws the chalk marks on gaps, and says how far each one reaches for a pointer.
import browser
import vectors { vec2, vec3 }
import ../rules/floor { Floor }
import ../rules/grid { Cell, row_depth }
import ./brush { Brush, chalk, ink }
import ./camera { Point, foreshortening, subfloor_height }
import ./tiles

// These are shares of a tile's side. A mark is a line of chalk on a wider line of ink, which keeps
// it clear against a pale tile.
const cross_arm = vec3(0.11, 0.12, 0.0)
const cross_ink_width = 0.07
const cross_chalk_width = 0.045
const outline_ink_width = 0.04
const outline_chalk_width = 0.022

// An outline is set in to this share of its gap's mouth, so that it can't be taken for a
// neighbor's.
pub const outline_share = 0.68

// The middle of any mark reaches just past the ends of a cross's arms, as they show on the screen.
pub const middle_reach = 0.15
expect 0.0 <= middle_reach - vec2(cross_arm.x, cross_arm.y * foreshortening).length() < 0.01

// This share of a gap's mouth takes in its outline and the ink's width, with a little to spare. A
// mouth's sides are a third of a row from its middle.
pub const outline_reach = 0.8
expect 0.0 <= outline_reach - (outline_share + (outline_ink_width / 2.0) / (row_depth / 3.0)) < 0.1

// Tall tiles hide the bottom of a gap, so a mark goes across its mouth, which they can't hide.
pub fn mouth(floor: Floor, gap: Cell) -> List<Point> {
  gap.corners().map(corner => {
    z = floor.height_at(corner).map(height => F64(height)) else subfloor_height
    Point { ..corner.at_height(0), z }
  })
}

// A cross marks a gap where no tile can go.
pub fn draw_cross(brush: Brush, face: [Point]) {
  center = tiles.middle(face)
  brush.pen.begin_path()
  for arm in [cross_arm, Point { ..cross_arm, y: -cross_arm.y }] {
    brush.add_line([center - arm, center + arm])
  }

  brush.stroke_path(ink, cross_ink_width)
  brush.stroke_path(chalk, cross_chalk_width)
}

// An outline marks a gap where the held tile can go.
pub fn draw_outline(brush: Brush, face: [Point]) {
  inset = tiles.shrunk(face, outline_share)
  brush.outline(inset, ink, outline_ink_width)
  brush.outline(inset, chalk, outline_chalk_width)
}
