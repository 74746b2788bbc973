import ./examples { any_job, cloakroom, last_three }
import ./puzzle { Puzzle }
import ./samples { bungle }

// This gap has a 3 at its top and a 4 at its left, and there are five spacers to spare.
const left_gap = Cell { column: 3, row: 3 }

fn advice_for(heights: [Int; 3]) -> Advice {
  advise(Puzzle(last_three).start, left_gap, Pose.reaching(heights) else never)
}

expect advice_for([3, 3, 4]) == :lay
expect advice_for([1, 1, 2]) == :raise(2)
expect advice_for([4, 4, 5]) == :lower(1)
expect advice_for([1, 0, 0]) == :turn and advice_for([0, 1, 0]) == :turn
expect advice_for([3, 3, 1]) is :wrong_shape(Step { offered: 1, needed: 4, .. })

test "a stack that the crate can't supply is pointed out" {
  work = Puzzle(cloakroom).start
  pose = Pose.reaching([5, 6, 6]) else never
  expect advise(work, Cell { column: 6, row: 0 }, pose) == :too_few_spacers(5)
}

// The tile at the back right has a 4 and a 3 along its front, and leaves two spacers.
fn advice_when_short(gap: Cell) -> Advice {
  var work = Puzzle(cloakroom).start
  expect work.lay(Cell { column: 6, row: 0 }, Pose.reaching([2, 4, 3]) else never)
  advise(work, gap, Pose { tile: Tile { second: 1, third: 1 } })
}

test "a tile that would take fewer spacers another way round is to be turned" {
  expect advice_when_short(Cell { column: 5, row: 1 }) == :turn
}

test "a tile isn't to be turned if there aren't the spacers for any way round" {
  expect advice_when_short(Cell { column: 6, row: 1 }) == :too_few_spacers(3)
}

test "on a bare floor, the first gap to try is beside the drain" {
  floor = Puzzle(cloakroom).start.floor
  expect next_gap(floor, Cell { column: 6, row: 0 }) == Cell { column: 4, row: 0 }
}

fn accepts_tile_in(take work: Work, cell: Cell) -> Bool {
  for tile in work.crate.shapes() {
    for turns in 0..3 {
      for spacers in 0..=tallest_stack {
        if work.lay(cell, Pose { tile, turns, spacers }) { return true }
      }
    }
  }

  false
}

test "a player is stuck exactly when nothing can be laid" (job: u8, seed: u32) {
  work = bungle(Puzzle(any_job(job), crate_number: seed % 3), seed)
  expect is_stuck(work.floor, crossed_gaps(work))
    != work.floor.gaps().any(gap => accepts_tile_in(work, gap))
}

test "the crossed gaps are those that refuse every tile" (job: u8, seed: u32) {
  work = bungle(Puzzle(any_job(job), crate_number: seed % 3), seed)
  expect crossed_gaps(work) == work.floor.gaps().filter(gap => not accepts_tile_in(work, gap))
}
