// A floor seen only as the heights of its corners, which is quick to change while searching.
// Nothing here is trusted: what a search finds still has to be laid as a Floor, and to pass.
import ./floor { Floor }
import ./grid { Cell, Corner, Room }
import ./tile { Pose }

// This is lower than any real height, so dye is assumed to get away through an unsettled corner.
pub const unsettled = -1

// A corner is named by its position in `corners`, and a triangle by its three corners.
pub type Triangle = [Int; 3]

pub fn triangle_of(cell: Cell, corners: [Corner]) -> Triangle {
  [a, b, c] = cell.corners()
  [corners.find(a) else never, corners.find(b) else never, corners.find(c) else never]
}

pub type Relief {
  room: Room,
  pub readonly corners: List<Corner>,
  pub readonly triangles_at: List<List<Triangle>>,
  pub readonly neighbors: List<List<Int>>,
  pub heights: List<Int>,
}

// `corners` has all of the room's corners, in any order.
pub fn Relief.new(room: Room, corners: List<Corner>) -> Relief {
  numbers = Map.of(corners, corner => (corner, corners.find(corner) else never))
  triangles = room.cells.map(cell => triangle_of(cell, corners))
  Relief {
    room,
    corners,
    triangles_at: List.filled_by(corners.size, i => triangles.filter(triangle => triangle.has(i))),
    neighbors: corners.map(corner => room.neighbors(corner).map(other => Int(numbers[other]))),
    heights: List.filled(corners.size, unsettled),
  }
}

pub fn Relief.pose_of(self, triangle: Triangle) -> Pose? {
  Pose.reaching([@heights[triangle[0]], @heights[triangle[1]], @heights[triangle[2]]])
}

// Whether dye would stand at this corner, or at one of the corners next to it.
pub fn Relief.traps_dye_near(self, corner: Int) -> Bool {
  @traps_dye(corner) or @neighbors[corner].any(other => @traps_dye(other))
}

fn Relief.traps_dye(self, corner: Int) -> Bool {
  height = @heights[corner]
  if height == unsettled { return false }
  is_dip =
    @corners[corner] != @room.drain and @neighbors[corner].all(other => @heights[other] >= height)
  is_dip or @neighbors[corner].any(other => @is_gutter(corner, other))
}

fn Relief.is_gutter(self, from: Int, to: Int) -> Bool {
  @heights[from] == @heights[to] and not @triangles_at[from].any(triangle => {
    triangle.has(to) and triangle.any(corner => @heights[corner] < @heights[from])
  })
}

pub fn Relief.to_floor(self) -> Floor? {
  var heights = Map<Corner, Int>()
  for i, corner in @corners { heights[corner] = @heights[i] }

  Floor.from_heights(@room, heights)
}
