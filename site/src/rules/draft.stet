// A floor that a search is laying again from the crate, by settling its corners one at a time, in
// order. The searches for hints and for dots both work on one.
import ./grid { Cell, Corner, Room }
import ./relief { Relief, Triangle, unsettled }
import ./stock { Stock }
import ./tile { Pose }
import ./work { Work }

// `laid` has the heights that the player gave the corners, and `is_fixed` says which have to stay.
// `closed_by` has the triangles that each corner is the last of.
pub type Draft {
  pub readonly relief: Relief,
  pub readonly laid: List<Int>,
  pub readonly is_fixed: List<Bool>,
  pub readonly stock: Stock,
  closed_by: List<List<Triangle>>,
  tries_left: Int = 0,
}

// The drain and the `kept` tiles are fixed. The order begins with the drain and the `first` tiles.
pub fn Draft.new(work: Work, kept: [Cell], first: [Cell]) -> Draft {
  room = work.floor.room
  fixed = drain_and_corners(room, kept)
  corners = search_order(room, drain_and_corners(room, first))
  relief = Relief(room, corners)
  Draft {
    laid: corners.map(corner => work.floor.height_at(corner) else unsettled),
    is_fixed: corners.map(corner => fixed.has(corner)),
    closed_by: List.filled_by(
      corners.size,
      i => relief.triangles_at[i].filter(triangle => triangle.max() == i),
    ),
    relief,
    stock: Stock(work.crate),
  }
}

fn drain_and_corners(room: Room, cells: [Cell]) -> List<Corner> {
  cells.flat_map(cell => cell.corners()) + [room.drain]
}

// The corners with the fewest choices go first. After those that are given, they're the ones that
// have the most neighbors before them.
fn search_order(room: Room, first: [Corner]) -> List<Corner> {
  var order = List<Corner>(), waiting = room.distances().keys()
  while not waiting.is_empty() {
    waiting.sort_by(corner => {
      (not first.has(corner), -room.neighbors(corner).count(other => order.has(other)))
    })

    order.push(waiting.remove(0))
  }

  order
}

// A try is a visit to one corner.
pub fn Draft.allow_tries(edit self, tries: Int) { @tries_left = tries }

// Returns false if there are none left.
pub fn Draft.spend_try(edit self) -> Bool {
  if @tries_left == 0 { return false }
  @tries_left -= 1
  true
}

// Settles the next corner, and lays the tiles that it closes. This returns false, and changes
// nothing, if the crate can't supply them or they'd trap dye.
pub fn Draft.settle(edit self, corner: Int, height: Int) -> Bool {
  @relief.heights[corner] = height
  poses = @poses_closed_by(corner)
  if poses.size == @closed_by[corner].size {
    for pose in poses { @stock.take_out(pose) }
    is_in_stock = not poses.any(pose => @stock.is_overdrawn_by(pose))
    if is_in_stock and not @relief.traps_dye_near(corner) { return true }
    for pose in poses { @stock.put_back(pose) }
  }

  @relief.heights[corner] = unsettled
  false
}

// Takes back the latest corner that was settled.
pub fn Draft.unsettle(edit self, corner: Int) {
  for pose in @poses_closed_by(corner) { @stock.put_back(pose) }
  @relief.heights[corner] = unsettled
}

fn Draft.poses_closed_by(self, corner: Int) -> List<Pose> {
  @closed_by[corner].filter_map(triangle => @relief.pose_of(triangle))
}
