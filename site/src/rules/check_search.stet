// The search for Check my work. It decides whether a floor can still be finished, by trying every
// height for each open corner.
//
// The other two searches may miss a floor, so they share a Draft, which has no proofs. This one
// stands apart because its "no" has to be right, so each way that it gives up is proved to lose no
// floor. It also chooses each corner as it goes, where a Draft's order is set at the start.
import ./crate { Crate }
import ./drainage { passes }
import ./floor { Floor, has_height }
import ./grid { Cell, Corner }
import ./puzzle { Puzzle }
import ./relief { Relief, Triangle, is_triangle_of, triangle_of, unsettled }
import ./stock { Stock }
import ./tile { Pose, Tile, greatest_height }
import ./work { Work, comes_from, some_use_less }

part proofs/check_search

// This keeps a search short enough to wait for. With all the tape in place, it's short anyway.
const most_tries = 10_000

// `finishable` has a floor that passes, and that can be built without lifting a tile.
pub type Answer = finishable(Floor) | lost | too_early

pub spec fn finishes(work: Work, goal: Floor) -> Bool {
  passes(goal) and comes_from(work.crate, goal) and work.floor.is_part_of(goal)
}

pub fn check(puzzle: Puzzle, work: Work) -> Answer {
  claim match result {
    :finishable(goal) => finishes(work, goal)
    :lost => every goal: Floor { not finishes(work, goal) }
    :too_early => not puzzle.has_all_tape(work.floor)
  }

  search(work, if puzzle.has_all_tape(work.floor) { none } else { most_tries })
}

// With no limit on its `tries`, the search goes on until it knows.
fn search(work: Work, take tries: Int?) -> Answer {
  claim match result {
    :finishable(goal) => finishes(work, goal)
    :lost => every goal: Floor { not finishes(work, goal) }
    :too_early => old tries is not none
  }

  var relief = relief_of(work.floor)
  supply = Supply(work.crate, relief.corners)
  prove every goal: Floor {
    if finishes(work, goal) { is_within_reach(supply, relief, goal) }
  }

  for corner in 0..relief.corners.size {
    if is_hopeless(supply, relief, corner) { return :lost }
  }

  match settle_rest(supply, edit relief, edit tries) {
    :found => :finishable(lay_rest(work, relief))
    :lost => :lost
    :out_of_tries => :too_early
  }
}

fn relief_of(floor: Floor) -> Relief {
  claim every goal: Floor {
    if passes(goal) and goal.room == floor.room and floor.is_part_of(goal) { result.leads_to(goal) }
  }

  var relief = Relief(floor.room, floor.room.distances().keys())
  relief.heights = relief.corners.map(corner => settled_height(floor, corner))
  relief
}

fn settled_height(floor: Floor, corner: Corner) -> Int {
  claim every goal: Floor {
    if goal.room == floor.room and floor.is_part_of(goal) {
      result == unsettled or has_height(goal, corner, result)
    }
  }

  floor.height_at(corner) else unsettled
}

fn lay_rest(work: Work, relief: Relief) -> Floor {
  claim finishes(work, result)

  found = relief.to_floor() else panic("the check's floor can't be tiled")
  var done = work
  for gap, pose in found.tiles {
    invariant work.floor.is_part_of(done.floor)

    _ = done.lay(gap, pose)
  }

  if not passes(done.floor) { panic("the check's floor doesn't pass") }
  done.floor
}

// What the crate has, and where it has to go. `planned` has each corner's height in the plan.
type Supply { stock: Stock, cells: List<Cell>, triangles: List<Triangle>, planned: List<Int> }

fn Supply.new(crate: Crate, corners: [Corner]) -> Supply {
  claim every goal: Floor {
    if comes_from(crate, goal) { is_enough(result, corners, goal) }
  }

  cells = crate.plan.tiles.keys()
  Supply {
    stock: Stock(crate),
    triangles: cells.map(cell => triangle_of(cell, corners)),
    cells,
    planned: corners.map(corner => crate.plan.height_at(corner) else never),
  }
}

type Outcome = found | lost | out_of_tries

// Settles every open corner. If that can't be done, it leaves them open.
fn settle_rest(supply: Supply, edit relief: Relief, edit tries: Int?) -> Outcome {
  claim if result == :lost {
    identical(relief, old relief)
      and every goal: Floor { not is_within_reach(supply, relief, goal) }
  }

  claim if old tries is none { tries is none and result != :out_of_tries }

  corner = next_corner(relief) else return :found
  if tries == 0 { return :out_of_tries }
  tries = tries.map(left => left - 1)

  // A floor that was within reach has none of the heights that have been tried here.
  spec open = relief
  heights = heights_from(supply.planned[corner])
  for at, height in heights {
    invariant identical(relief, open) and if old tries is none { tries is none }
    invariant every goal: Floor {
      if is_within_reach(supply, open, goal) {
        every tried in heights[..at] { not has_height(goal, open.corners[corner], tried) }
      }
    }

    relief.heights[corner] = height
    if not is_hopeless(supply, relief, corner) {
      outcome = settle_rest(supply, edit relief, edit tries)
      if outcome != :lost { return outcome }
    }

    relief.heights[corner] = unsettled
  }

  prove every goal: Floor { not is_within_reach(supply, open, goal) } by {
    has_some_height(goal, open.corners[corner])
  }

  :lost
}

// The plan's height goes first, so a floor that follows the plan is finished at once.
fn heights_from(planned: Int) -> List<Int> {
  claim every height in 0..=greatest_height { result.has(height) }

  var heights: List<Int> = [planned]
  for height in 0..greatest_height + 1 {
    if height != planned { heights.push(height) }
  }

  heights
}

// The open corner with the most settled neighbors, which has the fewest heights to choose from.
fn next_corner(relief: Relief) -> Int? {
  claim if result is some(corner) { relief.heights.get(corner) == unsettled }

  var best: Int? = none, most = -1
  for corner, height in relief.heights {
    if height != unsettled { continue }
    settled = relief.neighbors[corner].count(other => relief.heights[other] != unsettled)
    if settled > most {
      best = corner
      most = settled
    }
  }

  best
}

// Whether the corners that are settled already rule out a pass. `corner` is the one that's new.
fn is_hopeless(supply: Supply, relief: Relief, corner: Int) -> Bool {
  claim every goal: Floor {
    if is_within_reach(supply, relief, goal) { not result }
  }

  if relief.is_too_low(corner) { return true }
  for triangle in relief.triangles_at[corner] {
    if lacks_shape(supply, relief, triangle) { return true }
  }

  relief.traps_dye_near(corner) or runs_short(supply, relief)
}

fn lacks_shape(supply: Supply, relief: Relief, triangle: Triangle) -> Bool {
  proved require relief.is_in_room(triangle)
  claim every goal: Floor {
    if is_within_reach(supply, relief, goal) { not result }
  }

  if not relief.is_settled(triangle) { return false }
  pose = relief.settled_pose(triangle) else return true
  supply.stock.count_of(pose.tile) == 0
}

fn runs_short(supply: Supply, relief: Relief) -> Bool {
  claim every goal: Floor {
    if is_within_reach(supply, relief, goal) { not result }
  }

  poses = supply.triangles.map(triangle => relief.settled_pose(triangle))
  prove every goal: Floor {
    if is_within_reach(supply, relief, goal) { is_in_stock(supply, poses) }
  } by {
    settled_are_in_stock(supply, poses, relief.corners, goal)
  }

  var left = copy supply.stock
  for at, settled in poses {
    invariant left.spacers
      == supply.stock.spacers - poses[..at].sum(pose => Int(pose?.spacers else 0))
    invariant every tile: Tile {
      left.count_of(tile)
        == supply.stock.count_of(tile) - poses[..at].count(pose => pose?.tile == tile)
    }

    pose = settled else continue
    left.take_out(pose)
    if left.is_overdrawn_by(pose) { return true }
  }

  false
}
