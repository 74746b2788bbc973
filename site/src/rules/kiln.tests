import ./drainage { passes }
import ./examples { any_job }
import ./jobs
import ./puzzle { Puzzle }

test "any crate for any job can be finished from its opening floor" (job: u8, number: u32) {
  var work = Puzzle(any_job(job), crate_number: max(number, 1)).start
  for cell in work.floor.gaps() { expect work.lay(cell, copy work.crate.plan.tiles[cell]) }
  expect passes(work.floor) and work.spacers_left() == 0
}

test "a seed always gives the same crate, and another seed gives another" {
  original = Puzzle(each(jobs.all)).start.crate
  expect vary(original, 1) == vary(original, 1)
  expect vary(original, 1) != vary(original, 2) and vary(original, 1) != original
}

// A saved floor names its crate by number. If a number came to mean another crate, the tiles that
// people had laid from the old one would be refused as they were read back.
test "a crate's number means the crate that it always has" {
  crates = jobs.all.map(job => {
    plan = Puzzle(job, crate_number: 1).start.crate.plan
    plan.room.distances().keys().map(corner => "{plan.height_at(corner) else never}").join("")
  })

  expect crates == [
    "0133233324464544544", "0222211442", "0133123243336445", "013344364745", "0221333444656667",
    "012223433444555657", "0223233345355444544", "01111213222233233225334355455",
  ]
}
