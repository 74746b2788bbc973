// Which crates have had help, from Hint or Check my work, and finding a new one that hasn't.
import json { Json }
import ./crate { Crate, Tally, tally_tells_tiles }
import ./jobs { Job }
import ./puzzle { Puzzle }
import ./tile { Tile }

const crates_to_try = 1000

pub data CrateId { job_id: Text, number: u32 }
CrateId is Json

pub fn CrateId.of(puzzle: Puzzle) -> CrateId {
  CrateId { job_id: puzzle.job.id, number: puzzle.crate_number }
}

// This is none if what's saved names a job that the game doesn't have.
fn CrateId.crate(self) -> Crate? {
  Puzzle(try jobs.find(@job_id), crate_number: @number).start.crate
}

pub fn CrateId.tally(self) -> Tally? { @crate()?.tally() }

// Two crates of one job count as one for help if they hold the same tiles, whatever their spacers.
pub spec fn count_as_one(a: CrateId, b: CrateId) -> Bool {
  a.job_id == b.job_id
    and every tile: Tile { a.crate()?.count_of(tile) == b.crate()?.count_of(tile) }
}

proof fn tally_tells_which_count_as_one(a: CrateId, b: CrateId) {
  claim count_as_one(a, b) == (a.job_id == b.job_id and a.tally() == b.tally())

  if a.crate() is some(first) and b.crate() is some(second) { tally_tells_tiles(first, second) }
}

// The tiles in each of one job's crates that has had help. Making this packs them all again.
pub type HelpedTiles { tallies: List<Tally?> }

pub fn HelpedTiles.new(crates: [CrateId], job_id: Str) -> HelpedTiles {
  claim every crate: CrateId {
    if crate.job_id == job_id {
      result.has(crate.tally()) == any other in crates { count_as_one(other, crate) }
    }
  }

  prove every a: CrateId {
    every b: CrateId {
      count_as_one(a, b) == (a.job_id == b.job_id and a.tally() == b.tally())
    }
  } by {
    tally_tells_which_count_as_one(a, b)
  }

  of_job = crates.filter(crate => crate.job_id == job_id)
  HelpedTiles { tallies: of_job.map(crate => crate.tally()) }
}

// Whether the job's crate with this tally has had help. Stars, links and New crate all go by this.
pub fn HelpedTiles.has(self, tally: Tally?) -> Bool { @tallies.has(tally) }

// The number of a crate to swap the open one for, out of those that are tried from `first` on.
pub fn next_crate(open: Puzzle, helped: HelpedTiles, first: u32) -> u32 {
  claim first <= result < first + crates_to_try

  // It has other tiles than the open one, and tiles that have had no help, if any that's tried
  // does.
  claim every number: u32 {
    if first <= number < first + crates_to_try and tally_of(open.job, number) != open.tally() {
      tally_of(open.job, result) != open.tally()
        and (helped.has(tally_of(open.job, number)) or not helped.has(tally_of(open.job, result)))
    }
  }

  own = open.tally()
  var second_best = first
  for number in first..first + crates_to_try {
    invariant every tried: u32 {
      if first <= tried < number and tally_of(open.job, tried) != own {
        helped.has(tally_of(open.job, tried)) and tally_of(open.job, second_best) != own
      }
    }

    tally = tally_of(open.job, number)
    if tally == own { continue }
    if not helped.has(tally) { return number }
    second_best = number
  }

  second_best
}

fn tally_of(job: Job, crate_number: u32) -> Tally {
  Puzzle(job, crate_number: crate_number).tally()
}
