// Searches for a way to finish a floor that keeps as much as it can of what the player has laid.
import ./drainage { passes }
import ./floor { Floor }
import ./grid { Corner }
import ./relief { Relief, Triangle, unsettled }
import ./tile { Pose, Tile, greatest_height, steepest_rise }
import ./work { Work }

// These keep a search short enough to wait for, so it can miss a floor that exists.
const most_changes = 4
const most_tries = 20_000

// The search settles the corners in order. `closed_by` has the triangles that each corner is the
// last of, and `laid` has the heights that the player gave the corners.
type Search {
  relief: Relief,
  closed_by: List<List<Triangle>>,
  laid: List<Int>,
  is_fixed: List<Bool>,
  stock: List<Int>,
  spacers: Int,
  tries_left: Int = 0,
}

// The floor that's found has each of the `fixed` corners at the height that it has now.
pub fn finish(work: Work, fixed: [Corner]) -> Floor? {
  claim if result is some(floor) { passes(floor) }

  var search = Search(work, fixed)
  for changes in 0..=most_changes {
    search.tries_left = most_tries
    if search.settle_from(0, changes) {
      floor = search.relief.to_floor() else panic("the solver's floor can't be tiled")
      if not passes(floor) { panic("the solver's floor doesn't drain") }
      return floor
    }
  }

  none
}

fn Search.new(work: Work, fixed: [Corner]) -> Search {
  corners = search_order(work.floor)
  relief = Relief(work.floor.room, corners)
  var stock = List.filled((steepest_rise + 1).pow(2), 0)
  for tile in work.crate.shapes() { stock[stock_index(tile)] = work.crate.count_of(tile) }

  Search {
    closed_by: List.filled_by(
      corners.size,
      i => relief.triangles_at[i].filter(triangle => triangle.max() == i),
    ),
    relief,
    laid: corners.map(corner => work.floor.height_at(corner) else unsettled),
    is_fixed: corners.map(corner => corner == work.floor.room.drain or fixed.has(corner)),
    stock,
    spacers: work.crate.spacers(),
  }
}

fn stock_index(tile: Tile) -> Int { tile.second * (steepest_rise + 1) + tile.third }

// The corners with the fewest choices go first. Those are the ones that the player has settled, and
// then the ones that have the most neighbors before them.
fn search_order(floor: Floor) -> List<Corner> {
  var order = List<Corner>(), waiting = floor.room.distances().keys()
  while not waiting.is_empty() {
    waiting.sort_by(corner => {
      (
        floor.height_at(corner) is none,
        -floor.room.neighbors(corner).count(other => order.has(other)),
      )
    })

    order.push(waiting.remove(0))
  }

  order
}

// Settles this corner and all later ones, and moves up to `changes` that the player had settled.
// If that can't be done, it leaves them unsettled.
fn Search.settle_from(edit self, corner: Int, changes: Int) -> Bool {
  if corner == @laid.size { return true }
  if @tries_left == 0 { return false }
  @tries_left -= 1
  for height in 0..=greatest_height {
    is_change = @laid[corner] != unsettled and @laid[corner] != height
    if is_change and (changes == 0 or @is_fixed[corner]) { continue }
    @relief.heights[corner] = height
    poses = @closed_by[corner].filter_map(triangle => @relief.pose_of(triangle))
    if poses.size < @closed_by[corner].size { continue }

    @add_to_stock(poses, -1)
    is_in_stock = @spacers >= 0 and poses.all(pose => @stock[stock_index(pose.tile)] >= 0)
    if is_in_stock and not @relief.traps_dye_near(corner) {
      if @settle_from(corner + 1, if is_change { changes - 1 } else { changes }) { return true }
    }

    @add_to_stock(poses, 1)
  }

  @relief.heights[corner] = unsettled
  false
}

fn Search.add_to_stock(edit self, poses: [Pose], count: Int) {
  for pose in poses {
    @stock[stock_index(pose.tile)] += count
    @spacers += count * pose.spacers
  }
}
