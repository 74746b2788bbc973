// A floor that's being laid from a crate.
import ./crate { Crate }
import ./drainage { passes }
import ./floor { Floor, Step }
import ./grid { Cell }
import ./tile { Pose, Tile }

part proofs/work

pub type Work { pub readonly crate: Crate, pub readonly floor: Floor }
  claim @floor.room == @crate.plan.room
  // The floor never has a tile or a spacer that didn't come out of the crate.
  claim every tile: Tile { @floor.count_of(tile) <= @crate.count_of(tile) }
  claim @floor.spacers() <= @crate.spacers()

pub type Refusal = no_gap | step(Step) | out_of_tiles | out_of_spacers

pub fn Work.new(take crate: Crate) -> Work {
  claim identical(result.crate, crate) and result.floor.tiles.is_empty()

  floor = Floor(crate.plan.room)
  Work { crate, floor }
}

pub fn Work.tiles_left(self, tile: Tile) -> Int { @crate.count_of(tile) - @floor.count_of(tile) }
pub fn Work.spacers_left(self) -> Int { @crate.spacers() - @floor.spacers() }

pub fn Work.refusal(self, cell: Cell, pose: Pose) -> Refusal? {
  if not @floor.is_gap(cell) { return :no_gap }
  if @floor.first_step(cell, pose) is some(step) { return :step(step) }
  if @tiles_left(pose.tile) < 1 { return :out_of_tiles }
  if @spacers_left() < pose.spacers { return :out_of_spacers }
  none
}

// Returns false, and changes nothing, if there's a reason to refuse.
pub fn Work.lay(edit self, cell: Cell, pose: Pose) -> Bool {
  spec fits = old (@floor.is_gap(cell) and @floor.first_step(cell, pose) is none)
  spec is_in_stock = old (@tiles_left(pose.tile) > 0 and @spacers_left() >= pose.spacers)
  claim result == (fits and is_in_stock)
  claim result == (old @refusal(cell, pose) is none)
  claim if result { @floor.tiles.get(cell) == pose } else { identical(self, old self) }
  claim if result { @spacers_left() == old @spacers_left() - pose.spacers }
  claim if result { @tiles_left(pose.tile) == old @tiles_left(pose.tile) - 1 }
  claim every other: Tile {
    other == pose.tile or @tiles_left(other) == (old self).tiles_left(other)
  }

  claim differ_only_at(cell, old self, self)

  @refusal(cell, pose) is none and @floor.lay(cell, pose)
}

// The tile and its spacers go back in the crate.
pub fn Work.lift(edit self, cell: Cell) -> Pose? {
  claim result == old @floor.tiles.get(cell) and not @floor.tiles.has(cell)
  claim if result is none { identical(self, old self) }
  claim if result is some(pose) { @spacers_left() == old @spacers_left() + pose.spacers }
  claim if result is some(pose) {
    @tiles_left(pose.tile) == (old self).tiles_left(pose.tile) + 1
  }

  claim every other: Tile {
    result?.tile == other or @tiles_left(other) == (old self).tiles_left(other)
  }

  claim differ_only_at(cell, old self, self)

  @floor.lift(cell)
}

// The crate is the same one, and every other cell holds just what it did.
spec fn differ_only_at(cell: Cell, was: Work, now: Work) -> Bool {
  identical(now.crate, was.crate) and every other: Cell {
    other == cell or now.floor.tiles.get(other) == was.floor.tiles.get(other)
  }
}

pub spec fn comes_from(crate: Crate, floor: Floor) -> Bool {
  floor.room == crate.plan.room
    and floor.spacers() <= crate.spacers()
    and every tile: Tile { floor.count_of(tile) <= crate.count_of(tile) }
}

spec fn lie_in(floor: Floor, tiles: [(Cell, Pose)]) -> Bool {
  every tile in tiles { floor.tiles.get(tile.0) == tile.1 }
}

// Starts with these tiles laid, apart from any that the rules refuse.
pub fn Work.resume(take crate: Crate, laid: [(Cell, Pose)]) -> Work {
  claim identical(result.crate, crate)
  claim every cell, pose in result.floor.tiles { laid.has((cell, pose)) }

  // No tile is lost from a floor that was laid from this crate, whatever order they come in.
  claim every whole: Floor {
    if comes_from(crate, whole) and lie_in(whole, laid) { lie_in(result.floor, laid) }
  }

  spec packed = crate
  var work = Work(crate)
  for at, (cell, pose) in laid {
    invariant identical(work.crate, packed)
    invariant every done, lying in work.floor.tiles { laid.has((done, lying)) }
    invariant every whole: Floor {
      if comes_from(packed, whole) and lie_in(whole, laid) { lie_in(work.floor, laid[..at]) }
    }

    prove every whole: Floor {
      if comes_from(packed, whole) and lie_in(whole, laid) {
        work.floor.tiles.get(cell) == pose or work.refusal(cell, pose) is none
      }
    } by {
      if comes_from(packed, whole) and lie_in(whole, laid) and not work.floor.tiles.has(cell) {
        rest_can_be_laid(work, whole, cell)
      }
    }

    _ = work.lay(cell, pose)
  }

  work
}

// Lays this floor again from the crate, apart from any tiles that the rules refuse.
pub fn Work.from_floor(take crate: Crate, floor: Floor) -> Work {
  Work.resume(crate, floor.tiles.map((cell, pose) => (cell, pose)))
}

// No crate is impossible. Someone who lays its plan, in any order, is never refused, and passes.
pub proof fn plan_can_be_laid(work: Work, next: Cell) {
  require work.floor.is_part_of(work.crate.plan)
  claim if work.floor.is_gap(next) {
    work.crate.plan.tiles.get(next) is some(pose) and work.refusal(next, pose) is none
  }

  claim if work.floor.is_covered() { passes(work.floor) }

  goal_can_be_laid(work, work.crate.plan, next)
}

// The same goes for any other floor from the crate that passes.
pub proof fn goal_can_be_laid(work: Work, goal: Floor, next: Cell) {
  require passes(goal) and comes_from(work.crate, goal)
  require work.floor.is_part_of(goal)
  claim if work.floor.is_gap(next) {
    goal.tiles.get(next) is some(pose) and work.refusal(next, pose) is none
  }

  claim if work.floor.is_covered() { passes(work.floor) }

  floor = work.floor
  if floor.is_covered() { drainage.order_is_ignored(goal, floor) }
  if floor.is_gap(next) and goal.tiles.has(next) { rest_can_be_laid(work, goal, next) }
}
