// What the browser remembers from one visit to the next.
import json { Json }
import storage
import ../rules/floor { Floor }
import ../rules/grid { Cell }
import ../rules/jobs { Job }
import ../rules/puzzle { Puzzle }
import ../rules/tile { Pose }
import ../rules/work { Work }

pub data Progress {
  open_job: Text = "",
  passed: List<Text> = [],
  floors: Map<Text, SavedFloor> = Map(),
}

Progress is Json

pub data SavedFloor { crate_number: u32 = 0, tiles: List<SavedTile> }
SavedFloor is Json

pub data SavedTile { column: Int, row: Int, heights: [u8; 3] }
SavedTile is Json

live saved = storage.slot("progress", Progress {})

pub fn open_job() -> Job {
  jobs.all.first_where(job => job.id == @saved.value.open_job) else jobs.all[0]
}

pub fn save_open_job(job: Job) { @saved.change(it => it.open_job = job.id) }

pub fn has_passed(job: Job) -> Bool { @saved.value.passed.has(job.id) }

pub fn save_pass(job: Job) {
  @saved.change(it => if not it.passed.has(job.id) { it.passed.push(job.id) })
}

// The first job after this one that hasn't been passed, going round to the start if need be.
pub fn next_job(after: Job) -> Job? {
  at = jobs.all.find(after) else never
  (jobs.all[at + 1..] + jobs.all[..at]).first_where(job => not has_passed(job))
}

pub fn saved_puzzle(job: Job) -> Puzzle {
  Puzzle(job, crate_number: @saved.value.floors.get(job.id)?.crate_number else 0)
}

// Anyone can edit what's saved, so the tiles are laid again by the rules.
pub fn saved_work(puzzle: Puzzle) -> Work {
  floor = @saved.value.floors.get(puzzle.job.id) else return puzzle.start
  laid = floor.tiles.filter_map(tile => {
    [a, b, c] = tile.heights
    some((Cell { column: tile.column, row: tile.row }, try Pose.reaching([a, b, c])))
  })

  Work.resume(puzzle.start.crate, laid)
}

pub fn save_floor(puzzle: Puzzle, floor: Floor) {
  record = SavedFloor(floor, puzzle.crate_number)
  @saved.change(it => it.floors[puzzle.job.id] = record)
}

pub fn SavedFloor.new(floor: Floor, crate_number: u32) -> SavedFloor {
  tiles = floor.tiles.map((cell, pose) => {
    [a, b, c] = pose.heights()
    SavedTile { column: cell.column, row: cell.row, heights: [u8(a), u8(b), u8(c)] }
  })

  SavedFloor { crate_number, tiles }
}
