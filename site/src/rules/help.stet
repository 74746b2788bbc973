// Which crates have had help, which is a hint or Check my work.
import json { Json }
import ./crate { Crate, Tally, tally_tells_tiles }
import ./jobs
import ./puzzle { Puzzle }
import ./tile { Tile }

pub data CrateId { job_id: Text, number: u32 }
CrateId is Json

pub fn CrateId.of(puzzle: Puzzle) -> CrateId {
  CrateId { job_id: puzzle.job.id, number: puzzle.crate_number }
}

// This is none if what's saved names a job that the game doesn't have.
fn CrateId.crate(self) -> Crate? {
  Puzzle(try jobs.find(@job_id), crate_number: @number).start.crate
}

pub fn CrateId.tally(self) -> Tally? { @crate()?.tally() }

// Two crates of one job count as one for help if they hold the same tiles, whatever their spacers.
pub spec fn count_as_one(a: CrateId, b: CrateId) -> Bool {
  a.job_id == b.job_id
    and every tile: Tile { a.crate()?.count_of(tile) == b.crate()?.count_of(tile) }
}

proof fn tally_tells_which_count_as_one(a: CrateId, b: CrateId) {
  claim count_as_one(a, b) == (a.job_id == b.job_id and a.tally() == b.tally())

  if a.crate() is some(first) and b.crate() is some(second) { tally_tells_tiles(first, second) }
}

// The tiles in each of these crates that's for this job.
pub fn tallies_of(crates: [CrateId], job_id: Str) -> List<Tally?> {
  claim every crate: CrateId {
    if crate.job_id == job_id {
      result.has(crate.tally()) == any other in crates { count_as_one(other, crate) }
    }
  }

  prove every a: CrateId {
    every b: CrateId {
      count_as_one(a, b) == (a.job_id == b.job_id and a.tally() == b.tally())
    }
  } by {
    tally_tells_which_count_as_one(a, b)
  }

  crates.filter(crate => crate.job_id == job_id).map(crate => crate.tally())
}
