// Decides whether a floor passes.
//
// A tile is a sloping plane, so dye can only come to rest at a corner or along a level edge. That
// leaves six spots to look at on each tile: its corners, and the middles of its edges.
import ./floor { Floor }
import ./grid { Cell, Corner }
import ./tile { Pose, greatest_height }

// All three numbers are doubled, so that they're whole for the middle of an edge too.
pub data Spot { x: Int, y: Int, height: Int }

pub fn Spot.at(corner: Corner, height: Int) -> Spot {
  Spot { x: 2 * corner.x, y: 2 * corner.y, height: 2 * height }
}

// A tile's spots, clockwise from its first corner.
pub fn spots(cell: Cell, pose: Pose) -> List<Spot> {
  claim result.size == 6 and every spot in result { 0 <= spot.height <= 2 * greatest_height }
  claim every i in 0..3 {
    is_halfway(result[2 * i], cell, pose, i, i)
      and is_halfway(result[2 * i + 1], cell, pose, i, (i + 1) % 3)
  }

  (corners, heights) = (cell.corners(), pose.heights())
  List.filled_by(6, i => {
    (a, b) = (i / 2, (i + 1) / 2 % 3)
    Spot {
      x: corners[a].x + corners[b].x,
      y: corners[a].y + corners[b].y,
      height: heights[a] + heights[b],
    }
  })
}

// Whether the spot is on top of the tile, halfway between its corners `i` and `j`.
pub spec fn is_halfway(spot: Spot, cell: Cell, pose: Pose, i: Int, j: Int) -> Bool {
  require 0 <= i < 3 and 0 <= j < 3

  is_between(spot, cell.corners()[i], cell.corners()[j])
    and spot.height == pose.heights()[i] + pose.heights()[j]
}

pub spec fn is_between(spot: Spot, a: Corner, b: Corner) -> Bool {
  spot.x == a.x + b.x and spot.y == a.y + b.y
}

// The floor is continuous: it has just one height in the middle of an edge, as it has at a corner.
pub proof fn is_continuous(floor: Floor, a: Cell, b: Cell, i: Int, j: Int) {
  require floor.tiles.has(a) and floor.tiles.has(b) and 0 <= i < 6 and 0 <= j < 6

  spec ours = spots(a, floor.tiles[a])[i]
  spec theirs = spots(b, floor.tiles[b])[j]
  claim if ours.x == theirs.x and ours.y == theirs.y { ours == theirs }
}

pub spec fn share_a_tile(floor: Floor, a: Spot, b: Spot) -> Bool {
  opaque

  any cell, pose in floor.tiles { spots(cell, pose).has(a) and spots(cell, pose).has(b) }
}

// Whether a route leads from here to the drain, in straight runs that each cross one tile and end
// lower than they began.
pub spec fn has_downhill_route(floor: Floor, from: Spot) -> Bool {
  decreases max(from.height, 0)

  from == Spot.at(floor.room.drain, 0) or any next: Spot {
    0 <= next.height < from.height
      and share_a_tile(floor, from, next)
      and has_downhill_route(floor, next)
  }
}

pub fn passes(floor: Floor) -> Bool {
  spec is_covered = every cell in floor.room.cells { floor.tiles.has(cell) }
  spec drains = every cell, pose in floor.tiles {
    every spot in spots(cell, pose) { has_downhill_route(floor, spot) }
  }

  claim result == (is_covered and drains)
  claim if is_covered and not result {
    any spot: Spot {
      share_a_tile(floor, spot, spot)
        and spot != Spot.at(floor.room.drain, 0)
        and is_lowest(floor, spot)
    }
  }

  prove every cell, pose in floor.tiles {
    every spot in spots(cell, pose) { share_a_tile(floor, spot, spot) }
  }

  if not floor.is_covered() or has_dead_end(floor) { return false }
  prove every spot: Spot {
    if share_a_tile(floor, spot, spot) { has_downhill_route(floor, spot) }
  } by {
    descend(floor, spot)
  }

  true
}

pub spec fn is_lowest(floor: Floor, spot: Spot) -> Bool {
  every next: Spot {
    if share_a_tile(floor, spot, next) { next.height >= spot.height }
  }
}

// A lower spot on one of the tiles that meet here.
fn way_down(floor: Floor, spot: Spot) -> Spot? {
  claim match result {
    some(next) => 0 <= next.height < spot.height and share_a_tile(floor, spot, next)
    none => is_lowest(floor, spot)
  }

  for cell, pose in floor.tiles {
    around = spots(cell, pose)
    if around.has(spot) and around.first_where(next => next.height < spot.height) is some(lower) {
      return lower
    }
  }

  none
}

pub fn is_dead_end(floor: Floor, spot: Spot) -> Bool {
  claim result == (spot != Spot.at(floor.room.drain, 0) and is_lowest(floor, spot))

  spot != Spot.at(floor.room.drain, 0) and way_down(floor, spot) is none
}

fn has_dead_end(floor: Floor) -> Bool {
  floor.tiles.any((cell, pose) => spots(cell, pose).any(spot => is_dead_end(floor, spot)))
}

// Dye can't go down forever, so where there's no dead end it has to reach the drain.
proof fn descend(floor: Floor, from: Spot) {
  require not has_dead_end(floor)
  claim if share_a_tile(floor, from, from) { has_downhill_route(floor, from) }
  decreases max(from.height, 0)

  if way_down(floor, from) is some(next) { descend(floor, next) }
}

// A floor passes whatever order its tiles were laid in.
pub proof fn order_is_ignored(floor: Floor, relaid: Floor) {
  require passes(floor) and relaid.room == floor.room
  require every cell: Cell { relaid.tiles.get(cell) == floor.tiles.get(cell) }
  claim passes(relaid)

  prove every spot: Spot {
    if has_downhill_route(floor, spot) { has_downhill_route(relaid, spot) }
  } by {
    route_is_kept(floor, relaid, spot)
  }
}

proof fn route_is_kept(floor: Floor, relaid: Floor, from: Spot) {
  require has_downhill_route(floor, from) and relaid.room == floor.room
  require every cell: Cell { relaid.tiles.get(cell) == floor.tiles.get(cell) }
  claim has_downhill_route(relaid, from)
  decreases max(from.height, 0)

  prove every next: Spot {
    if 0 <= next.height < from.height and has_downhill_route(floor, next) {
      has_downhill_route(relaid, next)
    }
  } by {
    route_is_kept(floor, relaid, next)
  }
}

// On a floor that passes, dye at a corner, or on a level edge, can run down to a lower corner.
pub proof fn has_lower_corner(floor: Floor, cell: Cell, i: Int, j: Int) {
  require passes(floor) and floor.tiles.has(cell) and 0 <= i < 3 and 0 <= j < 3
  require floor.tiles[cell].heights()[i] == floor.tiles[cell].heights()[j]
  require i != j or cell.corners()[i] != floor.room.drain
  claim any other, pose in floor.tiles {
    other.corners().has(cell.corners()[i])
      and other.corners().has(cell.corners()[j])
      and any k in 0..3 { pose.heights()[k] < floor.tiles[cell].heights()[i] }
  }

  (pose, a, b) = (floor.tiles[cell], cell.corners()[i], cell.corners()[j])
  spot =
    spots(cell, pose)[if i == j { 2 * i } else if j == (i + 1) % 3 { 2 * i + 1 } else { 2 * j + 1 }]
  prove is_halfway(spot, cell, pose, i, j)
  prove has_downhill_route(floor, spots(cell, pose)[2 * i])
    and has_downhill_route(floor, spots(cell, pose)[2 * j])
  prove spot != Spot.at(floor.room.drain, 0)
  prove has_downhill_route(floor, spot)
  prove not is_lowest(floor, spot)
  prove every other, lying in floor.tiles {
    if spots(other, lying).has(spot) { other.corners().has(a) and other.corners().has(b) }
  } by {
    is_only_between(spot, cell, i, j, other, lying)
  }
}

proof fn is_only_between(spot: Spot, cell: Cell, i: Int, j: Int, other: Cell, pose: Pose) {
  require 0 <= i < 3 and 0 <= j < 3 and is_between(spot, cell.corners()[i], cell.corners()[j])
  require spots(other, pose).has(spot)
  claim other.corners().has(cell.corners()[i]) and other.corners().has(cell.corners()[j])
}

// Dye falls by at least 1 along each edge, so a corner is at least as high as it's far from the
// drain.
pub proof fn is_high_enough(floor: Floor, cell: Cell, i: Int) {
  require passes(floor) and floor.tiles.has(cell) and 0 <= i < 3
  claim can_fall(cell.corners()[i], floor.tiles[cell].heights()[i], floor.room.drain)
  decreases floor.tiles[cell].heights()[i]

  (corner, height) = (cell.corners()[i], floor.tiles[cell].heights()[i])
  if corner == floor.room.drain { return }
  has_lower_corner(floor, cell, i, i)
  prove every other, pose in floor.tiles {
    every k in 0..3 {
      if other.corners().has(corner) and pose.heights()[k] < height {
        can_fall(corner, height, floor.room.drain)
      }
    }
  } by {
    is_high_enough(floor, other, k)
  }
}

pub spec fn can_fall(from: Corner, height: Int, to: Corner) -> Bool {
  (across, down) = (max(from.x - to.x, to.x - from.x), max(from.y - to.y, to.y - from.y))
  down <= height and across + down <= 2 * height
}
