// The definitions and lemmas for relief.stet.
part of relief

spec fn are_distinct(corners: [Corner]) -> Bool {
  every i in 0..corners.size {
    every j in 0..corners.size { i == j or corners[i] != corners[j] }
  }
}

// Whether these are the triangles of just those cells that have corner `i`, and there are some.
spec fn surround(triangles: [Triangle], i: Int, room: Room, corners: [Corner]) -> Bool {
  opaque

  0 <= i < corners.size
    and triangles.size > 0
    and (every triangle in triangles {
      triangle.has(i) and any cell in room.cells { is_triangle_of(triangle, cell, corners) }
    })
    and every cell in room.cells {
      if cell.corners().has(corners[i]) {
        any triangle in triangles { is_triangle_of(triangle, cell, corners) }
      }
    }
}

spec fn are_next_to(neighbors: [Int], corner: Int, triangles: [Triangle]) -> Bool {
  opaque

  every other: Int {
    neighbors.has(other) == (other != corner and any triangle in triangles { triangle.has(other) })
  }
}

proof fn filter_surrounds(triangles: [Triangle], i: Int, room: Room, corners: [Corner]) {
  require are_distinct(corners) and 0 <= i < corners.size and triangles.size == room.cells.size
  require every at, cell in room.cells { is_triangle_of(triangles[at], cell, corners) }
  require any cell in room.cells { cell.corners().has(corners[i]) }
  claim surround(triangles.filter(triangle => triangle.has(i)), i, room, corners)
}

spec fn slopes_from(relief: Relief, from: Int, to: Int) -> Bool {
  require 0 <= from < relief.corners.size and relief.heights.size == relief.corners.size

  any triangle in relief.triangles_at[from] {
    triangle.has(to) and any corner in triangle {
      0 <= corner < relief.heights.size and relief.heights[corner] < relief.heights[from]
    }
  }
}

spec fn lets_dye_away(relief: Relief, corner: Int) -> Bool {
  require 0 <= corner < relief.corners.size and relief.heights.size == relief.corners.size

  (relief.corners[corner] == relief.room.drain or any other in relief.neighbors[corner] {
    0 <= other < relief.heights.size and relief.heights[other] < relief.heights[corner]
  })
    and every other in relief.neighbors[corner] {
      0 <= other < relief.heights.size
        and if relief.heights[other] == relief.heights[corner] {
          slopes_from(relief, corner, other)
        }
    }
}

proof fn corner_drains(relief: Relief, goal: Floor, corner: Int) {
  require relief.leads_to(goal)
    and 0 <= corner < relief.corners.size
    and relief.heights[corner] != unsettled
  claim lets_dye_away(relief, corner)

  around = relief.triangles_at[corner]
  prove surround(around, corner, relief.room, relief.corners)
    and are_next_to(relief.neighbors[corner], corner, around)
  if relief.corners[corner] != relief.room.drain {
    edge_drains(relief, goal, around[0], corner, corner)
    prove every triangle in around {
      every other in triangle { other == corner or relief.neighbors[corner].has(other) }
    }
  }

  prove every other in relief.neighbors[corner] {
    0 <= other < relief.heights.size
      and if relief.heights[other] == relief.heights[corner] { slopes_from(relief, corner, other) }
  } by {
    if around.first_where(triangle => triangle.has(other)) is some(triangle) {
      if relief.heights[other] == relief.heights[corner] {
        edge_drains(relief, goal, triangle, corner, other)
      }
    }
  }
}

// `from` and `to` are the ends of a level edge, or both the same corner.
proof fn edge_drains(relief: Relief, goal: Floor, triangle: Triangle, from: Int, to: Int) {
  require relief.leads_to(goal)
    and 0 <= from < relief.corners.size
    and 0 <= to < relief.corners.size
  require relief.triangles_at[from].has(triangle) and triangle.has(to)
  require relief.heights[from] == relief.heights[to] and relief.heights[from] != unsettled
  require from != to or relief.corners[from] != relief.room.drain
  claim slopes_from(relief, from, to)

  prove surround(relief.triangles_at[from], from, relief.room, relief.corners)
  prove every cell in relief.room.cells {
    if is_triangle_of(triangle, cell, relief.corners) { slopes_from(relief, from, to) }
  } by {
    if triangle.find(from) is some(i) and triangle.find(to) is some(j) {
      heights_agree(relief, goal, cell, triangle)
      drainage.has_lower_corner(goal, cell, i, j)
      prove every other, pose in goal.tiles {
        if other.corners().has(relief.corners[from])
            and other.corners().has(relief.corners[to])
            and any k in 0..3 { pose.heights()[k] < relief.heights[from] } {
          slopes_from(relief, from, to)
        }
      } by {
        tile_slopes(relief, goal, other, from, to)
      }
    }
  }
}

proof fn tile_slopes(relief: Relief, goal: Floor, cell: Cell, from: Int, to: Int) {
  require relief.leads_to(goal)
    and 0 <= from < relief.corners.size
    and 0 <= to < relief.corners.size
  require goal.tiles.has(cell)
    and cell.corners().has(relief.corners[from])
    and cell.corners().has(relief.corners[to])
  require any k in 0..3 { goal.tiles[cell].heights()[k] < relief.heights[from] }
  claim slopes_from(relief, from, to)

  prove surround(relief.triangles_at[from], from, relief.room, relief.corners)
  prove relief.room.cells.has(cell)
  prove every triangle in relief.triangles_at[from] {
    if is_triangle_of(triangle, cell, relief.corners) { slopes_from(relief, from, to) }
  } by {
    heights_agree(relief, goal, cell, triangle)
  }
}

proof fn heights_agree(relief: Relief, goal: Floor, cell: Cell, triangle: Triangle) {
  require relief.leads_to(goal) and relief.room.cells.has(cell)
  require is_triangle_of(triangle, cell, relief.corners)
  claim matches_tile(relief, triangle, goal, cell)
}

spec fn matches_tile(relief: Relief, triangle: Triangle, goal: Floor, cell: Cell) -> Bool {
  goal.tiles.get(cell) is some(pose) and every k in 0..3 {
    relief.heights.get(triangle[k]) is some(height)
      and (height == unsettled or height == pose.heights()[k])
  }
}

proof fn corner_is_high_enough(relief: Relief, goal: Floor, corner: Int) {
  require relief.leads_to(goal) and 0 <= corner < relief.corners.size
  require relief.heights[corner] != unsettled
  claim drainage.can_fall(relief.corners[corner], relief.heights[corner], relief.room.drain)

  triangle = relief.triangles_at[corner][0]
  prove every cell in relief.room.cells {
    if is_triangle_of(triangle, cell, relief.corners) {
      drainage.can_fall(relief.corners[corner], relief.heights[corner], relief.room.drain)
    }
  } by {
    if triangle.find(corner) is some(i) { drainage.is_high_enough(goal, cell, i) }
  }
}
