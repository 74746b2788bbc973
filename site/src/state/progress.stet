// What the browser remembers from one visit to the next.
import json { Json }
import storage
import ../rules/crate { Crate, Tally, tally_tells_tiles }
import ../rules/floor { Floor }
import ../rules/grid { Cell }
import ../rules/jobs { Job }
import ../rules/puzzle { Puzzle }
import ../rules/tile { Pose, Tile }
import ../rules/work { Work }

// `helped` is none in what was saved before there were stars.
pub data Progress {
  open_job: Text = "",
  passed: List<Text> = [],
  floors: Map<Text, SavedFloor> = Map(),
  starred: List<Text> = [],
  helped: List<CrateId>? = none,
}

Progress is Json

pub data CrateId { job_id: Text, number: u32 }
CrateId is Json

pub fn CrateId.of(puzzle: Puzzle) -> CrateId {
  CrateId { job_id: puzzle.job.id, number: puzzle.crate_number }
}

// This is none if what's saved names a job that the game doesn't have.
fn CrateId.crate(self) -> Crate? {
  Puzzle(try jobs.find(@job_id), crate_number: @number).start.crate
}

fn CrateId.tally(self) -> Tally? { @crate()?.tally() }

// Two crates of one job count as one for help if they hold the same tiles, whatever their spacers.
spec fn count_as_one(a: CrateId, b: CrateId) -> Bool {
  a.job_id == b.job_id
    and every tile: Tile { a.crate()?.count_of(tile) == b.crate()?.count_of(tile) }
}

proof fn tally_tells_which_count_as_one(a: CrateId, b: CrateId) {
  claim count_as_one(a, b) == (a.job_id == b.job_id and a.tally() == b.tally())

  if a.crate() is some(first) and b.crate() is some(second) { tally_tells_tiles(first, second) }
}

pub data SavedFloor { crate_number: u32 = 0, tiles: List<SavedTile> }
SavedFloor is Json

pub data SavedTile { column: Int, row: Int, heights: [u8; 3] }
SavedTile is Json

// `seen` is the saved floor that the tab was showing when the player made the change.
type News =
  | opened(job_id: Text)
  | laid(job_id: Text, seen: SavedFloor?, floor: SavedFloor)
  | helped(CrateId)
  | passed(CrateId)

// Whether help is saved under this crate's own number.
spec fn Progress.has_helped(self, crate: CrateId) -> Bool {
  match @helped {
    some(crates) => crates.has(crate)
    // Nobody knows how those older floors were laid, so they count as helped.
    none => @floors.get(crate.job_id)?.crate_number == crate.number
  }
}

fn Progress.helped_crates(self) -> List<CrateId> {
  claim every crate: CrateId { result.has(crate) == @has_helped(crate) }

  @helped else @floors.map((job_id, floor) => CrateId { job_id, number: floor.crate_number })
}

// The tiles in each of these crates that's for this job.
fn tallies_of(crates: [CrateId], job_id: Str) -> List<Tally?> {
  claim every crate: CrateId {
    if crate.job_id == job_id {
      result.has(crate.tally()) == any other in crates { count_as_one(other, crate) }
    }
  }

  prove every a: CrateId {
    every b: CrateId {
      count_as_one(a, b) == (a.job_id == b.job_id and a.tally() == b.tally())
    }
  } by {
    tally_tells_which_count_as_one(a, b)
  }

  crates.filter(crate => crate.job_id == job_id).map(crate => crate.tally())
}

fn Progress.note(edit self, news: News) {
  // Only a pass ticks a job off, and nothing takes a tick away.
  claim every id: Text {
    @passed.has(id) == ((old @passed).has(id) or (news is :passed(crate) and crate.job_id == id))
  }

  // Only a pass on tiles that have had no help earns a star, and nothing takes a star away.
  claim every id: Text {
    @starred.has(id)
      == ((old @starred).has(id)
        or (news is :passed(crate) and crate.job_id == id and not any other: CrateId {
          (old self).has_helped(other) and count_as_one(other, crate)
        }))
  }

  // A floor that the hints laid can't be laid again, from another crate, for a star.
  claim every other: CrateId {
    if news is :passed(crate) and (old self).has_helped(other) and count_as_one(other, crate) {
      @starred == old @starred
    }
  }

  // Help stays under its crate's number whatever else is saved, and is never saved under another.
  claim every crate: CrateId {
    @has_helped(crate) == ((old self).has_helped(crate) or news == :helped(crate))
  }

  // A saved floor is only replaced by a tab that has seen it, and such a tab is never refused.
  claim every id, kept in old @floors {
    @floors.get(id) == kept or (news is :laid(job_id, seen, _) and job_id == id and seen == kept)
  }

  claim if news is :laid(id, seen, floor) {
    if not (old @floors).has(id) or (old @floors).get(id) == seen { @floors.get(id) == floor }
  }

  var helped = @helped_crates()
  match news {
    :opened(id) => @open_job = id
    :laid(id, seen, floor) => if not @floors.has(id) or @floors.get(id) == seen {
      @floors[id] = floor
    }
    :helped(crate) => if not helped.has(crate) { helped.push(crate) }
    :passed(crate) => {
      id = crate.job_id
      if not @passed.has(id) { @passed.push(id) }
      if not @starred.has(id) and not tallies_of(helped, id).has(crate.tally()) {
        @starred.push(id)
      }
    }
  }

  @helped = helped
}

live saved = storage.slot("progress", Progress {})

// Everything that's saved comes through here, which the claims in app.stet rely on.
fn save(news: News) { @saved.change(it => it.note(news)) }

// A tab that was frozen may have missed what the others saved.
pub fn catch_up() { @saved.read_again() }

pub fn open_job() -> Job { jobs.find(@saved.value.open_job) else jobs.all[0] }

pub fn save_open_job(job: Job) { save(:opened(job.id)) }

pub fn has_passed(job: Job) -> Bool { @saved.value.passed.has(job.id) }

pub fn has_star(job: Job) -> Bool { @saved.value.starred.has(job.id) }

pub fn save_pass(puzzle: Puzzle) { save(:passed(CrateId.of(puzzle))) }

// This changes only when more help is saved, so a move doesn't pack each of those crates again.
live saved_help = @saved.value.helped_crates()

pub fn helped_tallies(job: Job) -> List<Tally> {
  tallies_of(@saved_help, job.id).filter_map(tally => tally)
}

pub fn save_help(puzzle: Puzzle) { save(:helped(CrateId.of(puzzle))) }

// The first job after this one that hasn't been passed, going round to the start if need be.
pub fn next_job(after: Job) -> Job? {
  at = jobs.all.find(after) else never
  (jobs.all[at + 1..] + jobs.all[..at]).first_where(job => not has_passed(job))
}

pub fn saved_floor(job: Job) -> SavedFloor? { @saved.value.floors.get(job.id) }

pub fn saved_puzzle(job: Job) -> Puzzle {
  Puzzle(job, crate_number: saved_floor(job)?.crate_number else 0)
}

// Anyone can edit what's saved, so the tiles are laid again by the rules.
pub fn saved_work(puzzle: Puzzle) -> Work {
  floor = saved_floor(puzzle.job) else return puzzle.start
  Work.resume(puzzle.start.crate, floor.poses())
}

// This does nothing if another tab has saved a different floor since `seen`.
pub fn save_floor(job: Job, seen: SavedFloor?, floor: SavedFloor) {
  save(:laid(job.id, seen, floor))
}

pub fn SavedFloor.new(floor: Floor, crate_number: u32) -> SavedFloor {
  tiles = floor.tiles.map((cell, pose) => {
    [a, b, c] = pose.heights()
    SavedTile { column: cell.column, row: cell.row, heights: [u8(a), u8(b), u8(c)] }
  })

  SavedFloor { crate_number, tiles }
}

pub fn SavedFloor.poses(self) -> List<(Cell, Pose)> {
  @tiles.filter_map(tile => {
    [a, b, c] = tile.heights
    some((Cell { column: tile.column, row: tile.row }, try Pose.reaching([a, b, c])))
  })
}
