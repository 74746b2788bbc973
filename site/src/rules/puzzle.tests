import ./drainage { passes }
import ./examples { callback, large_jobs, last_three }
import ./puddles

test "every job has its own id, and starts with something to do" {
  expect Set.of(jobs.all.map(job => job.id)).size == jobs.all.size
  expect jobs.all.all(job => not passes(Puzzle(job).start.floor))
}

test "taped tiles come from the plan, and don't touch each other" {
  job = each(large_jobs)
  puzzle = Puzzle(job)
  expect puzzle.still_taped(puzzle.start.crate.plan).size == job.taped_count
  expect Set.of(puzzle.taped.flat_map(cell => cell.corners())).size == 3 * job.taped_count
}

test "a brief says that the taped tiles are right exactly when there are some" {
  puzzle = Puzzle(each(jobs.all), crate_number: u32(each(0, 1)))
  expect puzzle.brief().contains("The taped tiles are right") == not puzzle.taped.is_empty()
}

test "the first job has three tiles to go" {
  expect Puzzle(last_three).start.floor.gaps().size == 3
}

test "the callback is mended by laying the tiles under its puddle again" {
  var work = Puzzle(callback).start
  expect work.floor.is_covered()
  [puddle] = puddles.find(work.floor) else panic("expected one puddle")
  for cell in puddle.cells { _ = work.lift(cell) }
  for cell in puddle.cells { expect work.lay(cell, copy work.crate.plan.tiles[cell]) }
  expect passes(work.floor)
}
