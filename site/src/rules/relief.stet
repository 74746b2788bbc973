// A floor seen only as the heights of its corners, which is quick to change while searching.
// What a search finds still has to be laid as a Floor, and to pass. The claims here say that it
// isn't turned away from a floor that would.
import ./drainage { passes }
import ./floor { Floor, has_height }
import ./grid { Cell, Corner, Room }
import ./tile { Pose }

part proofs/relief

// This is lower than any real height, so dye is assumed to get away through an unsettled corner.
pub const unsettled = -1

// A corner is named by its position in `corners`, and a triangle by its three corners.
pub type Triangle = [Int; 3]

pub spec fn is_triangle_of(triangle: Triangle, cell: Cell, corners: [Corner]) -> Bool {
  every k in 0..3 {
    0 <= triangle[k] < corners.size and corners[triangle[k]] == cell.corners()[k]
  }
}

pub fn triangle_of(cell: Cell, corners: [Corner]) -> Triangle {
  claim is_triangle_of(result, cell, corners)

  [a, b, c] = cell.corners()
  [corners.find(a) else never, corners.find(b) else never, corners.find(c) else never]
}

pub type Relief {
  pub readonly room: Room,
  pub readonly corners: List<Corner>,
  pub readonly triangles_at: List<List<Triangle>>,
  pub readonly neighbors: List<List<Int>>,
  pub heights: List<Int>,
}
  claim @triangles_at.size == @corners.size and @neighbors.size == @corners.size
  claim are_distinct(@corners)
  claim every i in 0..@corners.size { surround(@triangles_at[i], i, @room, @corners) }
  claim every i in 0..@corners.size { are_next_to(@neighbors[i], i, @triangles_at[i]) }

// `corners` has all of the room's corners, in any order.
pub fn Relief.new(room: Room, corners: List<Corner>) -> Relief {
  require every i in 0..corners.size { corners.find(corners[i]) == i }
  require every corner in corners { room.cells.any(cell => cell.corners().has(corner)) }
  claim result.room == room and result.corners == corners

  triangles = room.cells.map(cell => triangle_of(cell, corners))
  triangles_at = List.filled_by(corners.size, i => triangles.filter(triangle => triangle.has(i)))
  prove every i in 0..corners.size { surround(triangles_at[i], i, room, corners) } by {
    filter_surrounds(triangles, i, room, corners)
  }

  Relief {
    room,
    corners,
    neighbors: List.filled_by(corners.size, i => neighbors_in(triangles_at[i], i)),
    triangles_at,
    heights: List.filled(corners.size, unsettled),
  }
}

fn neighbors_in(triangles: [Triangle], corner: Int) -> List<Int> {
  claim are_next_to(result, corner, triangles)

  Set.of(triangles.flat_map(triangle => triangle)).keys().filter(other => other != corner)
}

// Whether the corners that are still open can be settled to make this floor, and it passes.
pub spec fn Relief.leads_to(self, goal: Floor) -> Bool {
  passes(goal)
    and goal.room == @room
    and @heights.size == @corners.size
    and every i, height in @heights { height == unsettled or has_height(goal, @corners[i], height) }
}

pub fn Relief.pose_of(self, triangle: Triangle) -> Pose? {
  Pose.reaching([@heights[triangle[0]], @heights[triangle[1]], @heights[triangle[2]]])
}

pub spec fn Relief.is_in_room(self, triangle: Triangle) -> Bool {
  any cell in @room.cells { is_triangle_of(triangle, cell, @corners) }
}

pub fn Relief.is_settled(self, triangle: Triangle) -> Bool {
  @heights[triangle[0]] != unsettled
    and @heights[triangle[1]] != unsettled
    and @heights[triangle[2]] != unsettled
}

// The tile that has to go here, once all three corners are settled.
pub fn Relief.settled_pose(self, triangle: Triangle) -> Pose? {
  claim every goal: Floor {
    every cell in @room.cells {
      if @leads_to(goal) and is_triangle_of(triangle, cell, @corners) {
        goal.tiles.has(cell)
          and result == if @is_settled(triangle) { goal.tiles.get(cell) } else { none }
      }
    }
  }

  if @is_settled(triangle) { @pose_of(triangle) } else { none }
}

// Whether this corner is too low for dye to fall all the way from it to the drain.
pub fn Relief.is_too_low(self, corner: Int) -> Bool {
  claim every goal: Floor {
    if @leads_to(goal) { not result }
  }

  (at, height) = (@corners[corner], @heights[corner])
  if height == unsettled { return false }
  prove every goal: Floor {
    if @leads_to(goal) { drainage.can_fall(at, height, @room.drain) }
  } by {
    corner_is_high_enough(self, goal, corner)
  }

  not at.is_within(height, @room.drain)
}

// Whether dye would stand at this corner, or at one of the corners next to it.
pub fn Relief.traps_dye_near(self, corner: Int) -> Bool {
  claim every goal: Floor {
    if @leads_to(goal) { not result }
  }

  @traps_dye(corner) or @neighbors[corner].any(other => @traps_dye(other))
}

fn Relief.traps_dye(self, corner: Int) -> Bool {
  claim every goal: Floor {
    if @leads_to(goal) { not result }
  }

  height = @heights[corner]
  if height == unsettled { return false }
  prove every goal: Floor {
    if @leads_to(goal) { lets_dye_away(self, corner) }
  } by {
    corner_drains(self, goal, corner)
  }

  is_dip =
    @corners[corner] != @room.drain and @neighbors[corner].all(other => @heights[other] >= height)
  is_dip or @neighbors[corner].any(other => @is_gutter(corner, other))
}

fn Relief.is_gutter(self, from: Int, to: Int) -> Bool {
  @heights[from] == @heights[to] and not @triangles_at[from].any(triangle => {
    triangle.has(to) and triangle.any(corner => @heights[corner] < @heights[from])
  })
}

pub fn Relief.to_floor(self) -> Floor? {
  var heights = Map<Corner, Int>()
  for i, corner in @corners { heights[corner] = @heights[i] }

  Floor.from_heights(@room, heights)
}
