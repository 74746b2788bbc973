import ./drainage { passes }
import ./jobs
import ./puzzle { Puzzle }
import ./samples { bungle }
import ./sketch

test "hints lead from any mess to a pass, with one round of lifting" (job: u8, seed: u32) {
  set_time_limit(5m)
  puzzle = Puzzle(jobs.all[job % jobs.all.size], crate_number: seed % 3)
  var work = bungle(puzzle, seed), foreman = Foreman()
  if foreman.hint(work, puzzle.guides) is :lift(cells) {
    expect not cells.any(cell => puzzle.guides.has(cell))
    for cell in cells { expect work.lift(cell) is not none }
  }

  while foreman.hint(work, puzzle.guides) is :lay(cell, pose) { expect work.lay(cell, pose) }
  expect foreman.hint(work, puzzle.guides) == :flood and passes(work.floor)
}

test "a good floor is left alone, though it isn't the one that the crate was packed from" {
  crate = Puzzle(jobs.all[1]).start.crate
  mirrored = sketch.read(" 2 2 3\n1 0 1 3\n 1 2 2")
  work = Work.resume(crate, mirrored.tiles.map((cell, pose) => (cell, pose)))
  var foreman = Foreman()
  expect work.floor != crate.plan and foreman.hint(work, []) == :flood
}
