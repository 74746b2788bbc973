import random
import ./drainage { passes }
import ./examples { any_job, cloakroom, locker_room }
import ./samples { bungle, bungle_on }
import ./sketch

test "hints lead from any mess to a pass, with one round of lifting" (job: u8, seed: u32) {
  set_time_limit(5m)
  puzzle = Puzzle(any_job(job), crate_number: seed % 3)
  var work = bungle(puzzle, seed), foreman = Foreman()
  if foreman.hint(puzzle, work) is :lift(cells) {
    expect not cells.any(cell => puzzle.taped.has(cell))
    for cell in cells { expect work.lift(cell) is not none }
  }

  while foreman.hint(puzzle, work) is :lay(cell, pose) { expect work.lay(cell, pose) }
  expect foreman.hint(puzzle, work) == :flood and passes(work.floor)
}

test "a good floor is left alone, though it isn't the one that the crate was packed from" {
  puzzle = Puzzle(cloakroom)
  crate = puzzle.start.crate
  mirrored = sketch.read(" 2 2 3\n1 0 1 3\n 1 2 2")
  work = Work.from_floor(crate, mirrored)
  var foreman = Foreman()
  expect work.floor != crate.plan and foreman.nearest_goal(work, []) == mirrored
  expect foreman.hint(puzzle, work) == :flood
}

test "hints still lead to a pass when the player ignores some, and lifts taped tiles" (
  job: u8,
  seed: u32,
) {
  set_time_limit(5m)
  puzzle = Puzzle(any_job(job), crate_number: seed % 3)
  var work = copy puzzle.start, foreman = Foreman(), rng = random.new(seed)
  for _ in 0..2 {
    _ = foreman.hint(puzzle, work)
    for cell in work.floor.tiles.keys() {
      if rng.below(2) == 0 { _ = work.lift(cell) }
    }

    work = bungle_on(work, edit rng)
  }

  for _ in 0..work.floor.room.cells.size + 1 {
    taped = puzzle.still_taped(work.floor)
    match foreman.hint(puzzle, work) {
      :lift(cells) => for cell in cells {
        expect work.lift(cell) is not none and not taped.has(cell)
      }
      :lay(cell, pose) => expect work.lay(cell, pose)
      :flood => break
    }
  }

  expect passes(work.floor)
}

test "hints lift nothing from a floor that the check can finish, though their own search can't" {
  puzzle = Puzzle(locker_room)
  var work = Work(puzzle.start.crate), foreman = Foreman()
  expect work.lay(Cell { column: 10, row: 3 }, Pose.reaching([4, 4, 3]) else never)
  expect not misplaced(work.floor, foreman.nearest_goal(work, [])).is_empty()
  while foreman.hint(puzzle, work) is :lay(cell, pose) { expect work.lay(cell, pose) }
  expect passes(work.floor)
}
