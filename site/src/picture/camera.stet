// Looks at the room from above and in front, and converts between the room and the screen.
import vectors { Vec2, Vec3, vec2 }
import ../rules/floor { Floor }
import ../rules/grid { Cell, Room }
import ../rules/tile { Pose, greatest_height }
import ../rules/trickle { Place }

// A point in the room. `x` and `y` are measured in tile sides, and `z` in spacers.
pub type Point = Vec3<F64>
pub type Pixel = Vec2<F64>

pub const foreshortening = 0.8
pub const subfloor_height = -0.8
pub const wall_height = 12.0

// How far up the screen one spacer moves a tile, as a share of its side.
const spacer_rise = 0.068

// `scale` is the length of a tile's side in pixels.
pub data Camera { scale: F64, origin: Pixel, is_overhead: Bool = false }

pub fn Camera.fitting(room: Room, width: F64, height: F64) -> Camera {
  points = room.cells.flat_map(cell => level_face(cell, 0.0)).map(flatten)
  var low = points[0], high = points[0]
  for point in points {
    low = low.min(point)
    high = high.max(point)
  }

  // These margins leave room for the walls and the slab.
  low -= vec2(0.22, wall_height * spacer_rise)
  high += vec2(0.22, 0.4)
  scale = min(width / (high.x - low.x), height / (high.y - low.y))
  Camera { scale, origin: (vec2(width, height) - (low + high) * scale) / 2.0 }
}

fn flatten(point: Point) -> Pixel {
  vec2(point.x, point.y * foreshortening - point.z * spacer_rise)
}

pub fn Camera.project(self, point: Point) -> Pixel {
  @origin + (if @is_overhead { point.xy() } else { flatten(point) }) * @scale
}

pub fn top_face(cell: Cell, pose: Pose) -> List<Point> {
  List.filled_by(3, i => cell.corners()[i].at_height(pose.heights()[i]))
}

pub fn level_face(cell: Cell, z: F64) -> List<Point> {
  cell.corners().map(corner => Point { ..corner.at_height(0), z })
}

// Where the pixel is in a triangle that stands over this cell, if it's inside.
pub fn Camera.place_in(self, cell: Cell, face: [Point], pixel: Pixel) -> Place? {
  [a, b, c] = face.map(point => @project(point) - pixel) else never
  areas = [b.cross(c), c.cross(a), a.cross(b)]
  whole = areas[0] + areas[1] + areas[2]
  if whole <= 0.0 or areas.any(area => area < 0.0) { return none }
  Place { cell, weights: [areas[0] / whole, areas[1] / whole, areas[2] / whole] }
}

// The place on top of a tile that shows at this pixel.
pub fn Camera.place_at(self, floor: Floor, pixel: Pixel) -> Place? {
  for cell, pose in floor.tiles {
    if @place_in(cell, top_face(cell, pose), pixel) is some(place) { return place }
  }

  none
}

// The tile or the gap that shows at this pixel, going by the laid tiles alone. Raised tiles hide
// the bottom of a narrow gap, so this follows the line of sight down to the last gap that it
// passes.
pub fn Camera.cell_in_sight(self, floor: Floor, pixel: Pixel) -> Cell? {
  if @place_at(floor, pixel) is some(place) { return place.cell }
  var last_gap: Cell? = none, z = F64(greatest_height)
  while z > subfloor_height {
    z -= 0.2
    cell = floor.room.cells.first_where(
      cell => @place_in(cell, level_face(cell, z), pixel) is not none
    ) else continue
    match floor.tiles.get(cell) {
      none => last_gap = cell
      some(pose) => if z < F64(pose.spacers) { return last_gap else cell }
    }
  }

  last_gap
}
