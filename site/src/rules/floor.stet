// The tiles that have been laid so far, which always meet without a step.
import ./grid { Cell, Corner, Room }
import ./tile { Pose, Tile }

pub type Floor { pub readonly room: Room, pub readonly tiles: Map<Cell, Pose> }
  // Wherever two tiles share a corner, they have it at exactly the same height.
  claim every a, pose_a in @tiles {
    every b, pose_b in @tiles { are_flush(a, pose_a, b, pose_b) }
  }
  claim every cell, pose in @tiles { @room.cells.has(cell) and meets_drain(@room, cell, pose) }

spec fn are_flush(a: Cell, pose_a: Pose, b: Cell, pose_b: Pose) -> Bool {
  every i in 0..3 {
    every j in 0..3 {
      if a.corners()[i] == b.corners()[j] { pose_a.heights()[i] == pose_b.heights()[j] }
    }
  }
}

// The drain is at height 0.
spec fn meets_drain(room: Room, cell: Cell, pose: Pose) -> Bool {
  every i in 0..3 {
    if cell.corners()[i] == room.drain { pose.heights()[i] == 0 }
  }
}

// Whether every tile that has this corner has it at this height.
pub spec fn has_height(floor: Floor, corner: Corner, height: Int) -> Bool {
  every cell, pose in floor.tiles {
    every i in 0..3 {
      if cell.corners() returns corners and corners[i] == corner { pose.heights()[i] == height }
    }
  }
}

// Whether every tile of this floor lies in just the same way in the whole.
pub spec fn Floor.is_part_of(self, whole: Floor) -> Bool {
  every cell, pose in @tiles { whole.tiles.get(cell) == pose }
}

// A tile has the height `offered` at a corner where the floor or the drain has `needed`.
pub data Step { corner: Corner, offered: Int, needed: Int }

pub fn Floor.new(take room: Room) -> Floor { Floor { room, tiles: Map() } }

pub fn Floor.is_gap(self, cell: Cell) -> Bool { @room.cells.has(cell) and not @tiles.has(cell) }
pub fn Floor.gaps(self) -> List<Cell> { @room.cells.filter(cell => not @tiles.has(cell)) }
pub fn Floor.is_covered(self) -> Bool { @room.cells.all(cell => @tiles.has(cell)) }
pub fn Floor.count_of(self, tile: Tile) -> Int { @tiles.values().count(pose => pose.tile == tile) }
pub fn Floor.spacers(self) -> Int { @tiles.values().sum(pose => Int(pose.spacers)) }

// This is none until the drain or a tile has settled the corner's height.
pub fn Floor.height_at(self, corner: Corner) -> Int? {
  claim if corner == @room.drain { result == 0 }
  claim every cell, pose in @tiles {
    every i in 0..3 {
      if cell.corners()[i] == corner { result == pose.heights()[i] }
    }
  }

  claim if result is not none and corner != @room.drain {
    any cell, _ in @tiles {
      any i in 0..3 { cell.corners()[i] == corner }
    }
  }

  if corner == @room.drain { return 0 }
  for cell, pose in @tiles {
    if cell.corners().find(corner) is some(i) { return pose.heights()[i] }
  }

  none
}

// The step that there would be at corner `i` of this tile, if it were laid.
pub fn Floor.step_at(self, cell: Cell, pose: Pose, i: Int) -> Step? {
  (corner, offered) = (cell.corners()[i], pose.heights()[i])
  needed = try @height_at(corner)
  if offered == needed { none } else { Step { corner, offered, needed } }
}

pub fn Floor.first_step(self, cell: Cell, pose: Pose) -> Step? {
  spec is_flush = every other, laid in @tiles { are_flush(cell, pose, other, laid) }
  claim (result is none) == (is_flush and meets_drain(@room, cell, pose))

  @step_at(cell, pose, 0) else @step_at(cell, pose, 1) else @step_at(cell, pose, 2)
}

// Returns false, and changes nothing, unless the cell is a gap and the tile makes no step there.
pub fn Floor.lay(edit self, cell: Cell, pose: Pose) -> Bool {
  claim result == old (@is_gap(cell) and @first_step(cell, pose) is none)
  claim if result { @tiles.get(cell) == pose } else { identical(self, old self) }
  claim every other: Cell { other == cell or @tiles.get(other) == old @tiles.get(other) }

  if not @is_gap(cell) or @first_step(cell, pose) is not none { return false }
  @tiles[cell] = pose
  true
}

pub fn Floor.lift(edit self, cell: Cell) -> Pose? {
  claim result == old @tiles.get(cell) and not @tiles.has(cell)
  claim every other: Cell { other == cell or @tiles.get(other) == old @tiles.get(other) }

  @tiles.swap_remove(cell)
}

// Lays a tile in each cell that has a height for all three corners. This is none if a cell needs a
// tile that can't be had.
pub fn Floor.from_heights(room: Room, heights: Map<Corner, Int>) -> Floor? {
  var floor = Floor(room)
  for cell in room.cells {
    [a, b, c] = cell.corners().filter_map(corner => heights.get(corner)) else continue
    if not floor.lay(cell, try Pose.reaching([a, b, c])) { return none }
  }

  floor
}
