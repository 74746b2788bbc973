// What the browser remembers from one visit to the next.
import json { Json }
import storage
import ../rules/floor { Floor }
import ../rules/grid { Cell }
import ../rules/jobs { Job }
import ../rules/tile { Pose }

data Progress {
  open_job: Text = "",
  passed: List<Text> = [],
  floors: Map<Text, SavedFloor> = Map(),
}

Progress is Json

data SavedFloor { tiles: List<SavedTile> }
SavedFloor is Json

data SavedTile { column: Int, row: Int, heights: [u8; 3] }
SavedTile is Json

live saved = storage.slot("progress", Progress {})

pub fn open_job() -> Job {
  jobs.all.first_where(job => job.id == @saved.value.open_job) else jobs.all[0]
}

pub fn save_open_job(job: Job) { @saved.change(it => it.open_job = job.id) }

pub fn has_passed(job: Job) -> Bool { @saved.value.passed.has(job.id) }

pub fn save_pass(job: Job) {
  @saved.change(it => if not it.passed.has(job.id) { it.passed.push(job.id) })
}

// The first job after this one that hasn't been passed, going round to the start if need be.
pub fn next_job(after: Job) -> Job? {
  at = jobs.all.find(after) else never
  (jobs.all[at + 1..] + jobs.all[..at]).first_where(job => not has_passed(job))
}

// Anyone can edit what's saved, so these still have to be laid by the rules.
pub fn laid_tiles(job: Job) -> List<(Cell, Pose)>? {
  floor = try @saved.value.floors.get(job.id)
  floor.tiles.filter_map(tile => {
    [a, b, c] = tile.heights
    some((Cell { column: tile.column, row: tile.row }, try Pose.reaching([a, b, c])))
  })
}

pub fn save_floor(job: Job, floor: Floor) {
  tiles = floor.tiles.map((cell, pose) => {
    [a, b, c] = pose.heights()
    SavedTile { column: cell.column, row: cell.row, heights: [u8(a), u8(b), u8(c)] }
  })

  @saved.change(it => it.floors[job.id] = SavedFloor { tiles })
}
