// Gives hints, which lead a step at a time to a floor that passes.
import ./check_search { check }
import ./fitting
import ./floor { Floor }
import ./grid { Cell }
import ./hint_search
import ./puzzle { Puzzle }
import ./tile { Pose }
import ./work { Work }

pub type Hint = lift(List<Cell>) | lay(Cell, Pose) | flood

// Most crates can be laid in several ways. The foreman remembers which one the hints are leading
// to, and only gives it up for one that takes less lifting or that a flood has marked the way to,
// so they never go round in circles.
pub type Foreman { goal: Floor? = none }

pub fn Foreman.new() -> Foreman { Foreman {} }

// The hints lead to this floor from now on. It has to pass, and to come from the foreman's crate.
pub fn Foreman.aim_for(edit self, goal: Floor) {
  claim identical(@goal, some(goal))

  @goal = goal
}

// A foreman serves for just one crate. No hint asks for a taped tile to be lifted.
pub fn Foreman.hint(edit self, puzzle: Puzzle, work: Work) -> Hint {
  claim if check(puzzle, work) is :finishable(_) { result is not :lift(_) }

  // While the floor is part of the goal, a hint lifts nothing, and lays only what the goal has.
  claim if old @goal is some(kept) and work.floor.is_part_of(kept) {
    identical(@goal, some(kept)) and match result {
      :lift(_) => false
      :lay(cell, pose) => work.floor.is_gap(cell) and kept.tiles.get(cell) == pose
      :flood => work.floor.is_covered()
    }
  }

  goal = @choose_goal(puzzle, work)
  @goal = goal
  wrong = misplaced(work.floor, goal)
  if not wrong.is_empty() { return :lift(wrong) }
  gap = fitting.next_gap(work.floor, goal.room.drain.cells()[0]) else return :flood
  :lay(gap, goal.tiles[gap])
}

// The hints' own search can miss a floor that the check finds, so the check is asked before any
// tile is given up.
fn Foreman.choose_goal(self, puzzle: Puzzle, work: Work) -> Floor {
  claim if @goal is some(kept) and work.floor.is_part_of(kept) { identical(result, kept) }
  claim if check(puzzle, work) is :finishable(_) { misplaced(work.floor, result).is_empty() }

  if @goal is some(goal) and misplaced(work.floor, goal).is_empty() { return goal }
  nearest = @nearest_goal(work, puzzle.still_taped(work.floor))
  if misplaced(work.floor, nearest).is_empty() { return nearest }
  if check(puzzle, work) is :finishable(goal) { goal } else { nearest }
}

// Of the floors that the foreman knows or can find, the one that takes the least lifting.
fn Foreman.nearest_goal(self, work: Work, taped: [Cell]) -> Floor {
  [@goal, some(work.crate.plan), hint_search.find(work, taped)]
      .filter_map(goal => goal)
      .filter(goal => not misplaced(work.floor, goal).any(cell => taped.has(cell)))
      .min_by(goal => misplaced(work.floor, goal).size)
    else panic("the taped tiles aren't from the crate's plan")
}

fn misplaced(floor: Floor, goal: Floor) -> List<Cell> {
  claim if floor.is_part_of(goal) { result.is_empty() }

  floor.tiles.keys().filter(cell => floor.tiles[cell] != goal.tiles[cell])
}
