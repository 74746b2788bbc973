import ./drainage { passes }
import ./jobs
import ./puzzle { Puzzle }

test "any crate for any job can be finished from its opening floor" (job: u8, number: u32) {
  var work = Puzzle(jobs.all[job % jobs.all.size], crate_number: max(number, 1)).start
  for cell in work.floor.gaps() { expect work.lay(cell, copy work.crate.plan.tiles[cell]) }
  expect passes(work.floor) and work.spacers_left() == 0
}

test "a seed always gives the same crate, and another seed gives another" {
  original = Puzzle(jobs.all[each(0..8)]).start.crate
  expect vary(original, 1) == vary(original, 1)
  expect vary(original, 1) != vary(original, 2) and vary(original, 1) != original
}
