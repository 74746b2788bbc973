// Works out what a tile would need in order to fit a gap.
import ./floor { Floor, Step }
import ./grid { Cell }
import ./tile { Pose, Stack, Tile, tallest_stack }
import ./work { Work }

pub type Advice = lay | raise(Int) | lower(Int) | turn | wrong_shape(Step) | too_few_spacers(Int)

spec fn can_lay(work: Work, cell: Cell, pose: Pose, spacers: Int) -> Bool {
  0 <= spacers <= tallest_stack and work.refusal(cell, Pose { ..pose, spacers }) is none
}

spec fn fits_this_way(work: Work, cell: Cell, pose: Pose) -> Bool {
  any spacers in 0..=tallest_stack {
    work.floor.first_step(cell, Pose { ..pose, spacers }) is none and spacers <= work.spacers_left()
  }
}

spec fn fits_some_way(work: Work, cell: Cell, pose: Pose) -> Bool {
  any turns in 0..3 { fits_this_way(work, cell, Pose { ..pose, turns }) }
}

spec fn is_flush_some_way(floor: Floor, cell: Cell, tile: Tile, spacers: Stack) -> Bool {
  any turns in 0..3 {
    floor.first_step(cell, Pose { tile, turns, spacers }) is none
  }
}

// The cell has to be a gap, and the crate has to have one of the tile left.
pub fn advise(work: Work, cell: Cell, pose: Pose) -> Advice {
  // The page never says that a tile fits, or will once it's raised or lowered, and then refuses it.
  claim if work.floor.is_gap(cell) and work.tiles_left(pose.tile) > 0 {
    match result {
      :lay => can_lay(work, cell, pose, pose.spacers)
      :raise(count) => count > 0 and can_lay(work, cell, pose, pose.spacers + count)
      :lower(count) => count > 0 and can_lay(work, cell, pose, pose.spacers - count)
      else => not can_lay(work, cell, pose, pose.spacers)
    }
  }

  // Nor does it send the player round in circles, or away from a gap where the tile would go.
  claim if work.floor.is_gap(cell) and work.tiles_left(pose.tile) > 0 {
    match result {
      :turn => fits_some_way(work, cell, pose) and not fits_this_way(work, cell, pose)
      :wrong_shape(_) => every spacers in 0..=tallest_stack {
        not is_flush_some_way(work.floor, cell, pose.tile, spacers)
      }
      :too_few_spacers(count) => work.spacers_left() < count <= tallest_stack
        and is_flush_some_way(work.floor, cell, pose.tile, count)
        and (not fits_some_way(work, cell, pose)
          or (count == pose.spacers and fits_this_way(work, cell, pose)))
      else => true
    }
  }

  left = work.spacers_left()
  if flush_stack(work.floor, cell, pose) is some(stack) and stack <= left {
    if stack > pose.spacers { return :raise(stack - pose.spacers) }
    if stack < pose.spacers { return :lower(pose.spacers - stack) }
    return :lay
  }

  // Where no corner is settled, any stack is flush, so the player has just made this one too tall.
  if is_open(work.floor, cell) { return :too_few_spacers(pose.spacers) }

  match fewest_spacers(work.floor, cell, pose.tile) {
    some(needed) => if needed <= left { :turn } else { :too_few_spacers(needed) }
    none => :wrong_shape(work.floor.first_step(cell, pose) else never)
  }
}

fn is_open(floor: Floor, cell: Cell) -> Bool {
  [a, b, c] = cell.corners()
  floor.height_at(a) is none and floor.height_at(b) is none and floor.height_at(c) is none
}

// The lowest stack that leaves no step, with the tile turned whichever way suits it best.
fn fewest_spacers(floor: Floor, cell: Cell, tile: Tile) -> Stack? {
  claim if result is some(fewest) { is_flush_some_way(floor, cell, tile, fewest) }
  claim every spacers in 0..=tallest_stack {
    if is_flush_some_way(floor, cell, tile, spacers) {
      result is some(fewest) and fewest <= spacers
    }
  }

  for spacers in 0..=tallest_stack {
    for turns in 0..3 {
      if floor.first_step(cell, Pose { tile, turns, spacers }) is none { return spacers }
    }
  }

  none
}

// A number of spacers that leaves no step. It's the pose's own number, if that will do.
pub fn flush_stack(floor: Floor, cell: Cell, pose: Pose) -> Stack? {
  claim if floor.first_step(cell, pose) is none { result == pose.spacers }
  claim if result is some(spacers) { floor.first_step(cell, Pose { ..pose, spacers }) is none }

  // No stack is missed, and once a corner is settled, there's only one.
  claim every spacers in 0..=tallest_stack {
    if floor.first_step(cell, Pose { ..pose, spacers }) is none {
      result is some(found) and (found == spacers or is_open(floor, cell))
    }
  }

  if floor.first_step(cell, pose) is none { return pose.spacers }
  for spacers in 0..=tallest_stack {
    if floor.first_step(cell, Pose { ..pose, spacers }) is none { return spacers }
  }

  none
}

// The gap that's best tried next is the one with the most corners settled, and then the nearest.
pub fn next_gap(floor: Floor, from: Cell) -> Cell? {
  floor.gaps().min_by(gap => {
    unsettled = gap.corners().count(corner => floor.height_at(corner) is none)
    (unsettled, (gap.column - from.column).abs() + 2 * (gap.row - from.row).abs())
  })
}

// Whether the crate has this tile, and some turn of it can be laid here with the spacers left.
pub fn can_go(work: Work, cell: Cell, tile: Tile) -> Bool {
  claim result == any pose: Pose { pose.tile == tile and work.refusal(cell, pose) is none }

  work.floor.is_gap(cell)
    and work.tiles_left(tile) > 0
    and fewest_spacers(work.floor, cell, tile) is some(needed)
    and needed <= work.spacers_left()
}

pub fn tiles_for(work: Work, gap: Cell) -> List<Tile> {
  claim every tile: Tile { result.has(tile) == can_go(work, gap, tile) }

  work.crate.shapes().filter(tile => can_go(work, gap, tile))
}

pub fn gaps_for(work: Work, tile: Tile) -> List<Cell> {
  claim every cell: Cell { result.has(cell) == can_go(work, cell, tile) }

  work.floor.gaps().filter(gap => can_go(work, gap, tile))
}

// The gaps where no tile can go.
pub fn crossed_gaps(work: Work) -> List<Cell> {
  claim every cell: Cell {
    result.has(cell)
      == (work.floor.is_gap(cell) and every pose: Pose { work.refusal(cell, pose) is not none })
  }

  work.floor.gaps().filter(gap => not can_fill(work, gap))
}

fn can_fill(work: Work, gap: Cell) -> Bool {
  claim result == any pose: Pose { work.refusal(gap, pose) is none }

  for tile in work.crate.shapes() {
    if can_go(work, gap, tile) { return true }
  }

  false
}

// This takes the crossed gaps, since the page has worked those out already.
pub fn is_stuck(floor: Floor, crossed: [Cell]) -> Bool { floor.gaps().all(gap => crossed.has(gap)) }

pub proof fn stuck_means_nothing_can_be_laid(work: Work) {
  claim is_stuck(work.floor, crossed_gaps(work)) == every cell: Cell {
    every pose: Pose { work.refusal(cell, pose) is not none }
  }
}
