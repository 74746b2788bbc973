// Decides whether a floor can still be finished, by trying every height for each open corner.
import ./crate { Crate }
import ./drainage { passes }
import ./floor { Floor }
import ./grid { Corner }
import ./puzzle { Puzzle }
import ./relief { Relief, Triangle, triangle_of, unsettled }
import ./tile { Pose, Tile, greatest_height }
import ./work { Work }

// This keeps a search short enough to wait for. With all the tape in place, it's short anyway.
const most_tries = 20_000

// `finishable` has a floor that passes, and that can be built without lifting a tile.
pub type Answer = finishable(Floor) | lost | too_early

pub fn check(puzzle: Puzzle, work: Work) -> Answer {
  search(work, if puzzle.has_all_tape(work.floor) { none } else { most_tries })
}

// With no limit on its `tries`, the search goes on until it knows.
fn search(work: Work, take tries: Int?) -> Answer {
  corners = work.floor.room.distances().keys()
  supply = Supply(work.crate, corners)
  var relief = Relief(work.floor.room, corners)
  relief.heights = corners.map(corner => work.floor.height_at(corner) else unsettled)
  for corner in 0..corners.size {
    if is_hopeless(supply, relief, corner) { return :lost }
  }

  match settle_rest(supply, edit relief, edit tries) {
    :found => :finishable(lay_rest(work, relief))
    :lost => :lost
    :out_of_tries => :too_early
  }
}

fn lay_rest(take work: Work, relief: Relief) -> Floor {
  found = relief.to_floor() else panic("the check's floor can't be tiled")
  for cell, pose in found.tiles { _ = work.lay(cell, pose) }
  if not passes(work.floor) { panic("the check's floor doesn't pass") }
  work.floor
}

// What the crate has, and where it has to go. `planned` has each corner's height in the plan.
type Supply {
  stock: List<(Tile, Int)>,
  spacers: Int,
  triangles: List<Triangle>,
  planned: List<Int>,
}

fn Supply.new(crate: Crate, corners: [Corner]) -> Supply {
  Supply {
    stock: crate.shapes().map(tile => (tile, crate.count_of(tile))),
    spacers: crate.spacers(),
    triangles: crate.plan.tiles.keys().map(cell => triangle_of(cell, corners)),
    planned: corners.map(corner => crate.plan.height_at(corner) else never),
  }
}

type Outcome = found | lost | out_of_tries

// Settles every open corner, or else leaves them all open.
fn settle_rest(supply: Supply, edit relief: Relief, edit tries: Int?) -> Outcome {
  corner = next_corner(relief) else return :found
  if tries == 0 { return :out_of_tries }
  tries = tries.map(left => left - 1)

  // The plan's height goes first, so a floor that follows the plan is finished at once.
  for step in 0..=greatest_height {
    relief.heights[corner] = (supply.planned[corner] + step) % (greatest_height + 1)
    if is_hopeless(supply, relief, corner) { continue }
    outcome = settle_rest(supply, edit relief, edit tries)
    if outcome != :lost { return outcome }
  }

  relief.heights[corner] = unsettled
  :lost
}

// The open corner with the most settled neighbors, which has the fewest heights to choose from.
fn next_corner(relief: Relief) -> Int? {
  var best: Int? = none, most = -1
  for corner, height in relief.heights {
    if height != unsettled { continue }
    settled = relief.neighbors[corner].count(other => relief.heights[other] != unsettled)
    if settled > most {
      best = corner
      most = settled
    }
  }

  best
}

// Whether the corners that are settled already rule out a pass. `corner` is the one that's new.
fn is_hopeless(supply: Supply, relief: Relief, corner: Int) -> Bool {
  relief.triangles_at[corner].any(triangle => lacks_shape(supply, relief, triangle))
    or relief.traps_dye_near(corner)
    or runs_short(supply, relief)
}

fn is_settled(relief: Relief, triangle: Triangle) -> Bool {
  triangle.all(corner => relief.heights[corner] != unsettled)
}

fn lacks_shape(supply: Supply, relief: Relief, triangle: Triangle) -> Bool {
  if not is_settled(relief, triangle) { return false }
  pose = relief.pose_of(triangle) else return true
  not supply.stock.any(((tile, _)) => tile == pose.tile)
}

fn runs_short(supply: Supply, relief: Relief) -> Bool {
  poses = supply.triangles.filter_map(triangle => {
    if is_settled(relief, triangle) { relief.pose_of(triangle) } else { none }
  })

  poses.sum(pose => Int(pose.spacers)) > supply.spacers
    or supply.stock.any(((tile, count)) => poses.count(pose => pose.tile == tile) > count)
}
