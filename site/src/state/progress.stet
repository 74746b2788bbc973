// What the browser remembers from one visit to the next.
import json { Json }
import storage
import ../rules/floor { Floor }
import ../rules/grid { Cell }
import ../rules/jobs { Job }
import ../rules/puzzle { Puzzle }
import ../rules/tile { Pose }
import ../rules/work { Work }

pub data Progress {
  open_job: Text = "",
  passed: List<Text> = [],
  floors: Map<Text, SavedFloor> = Map(),
}

Progress is Json

pub data SavedFloor { crate_number: u32 = 0, tiles: List<SavedTile> }
SavedFloor is Json

pub data SavedTile { column: Int, row: Int, heights: [u8; 3] }
SavedTile is Json

// `seen` is the saved floor that the tab was showing when the player made the change.
type News =
  | opened(job_id: Text)
  | laid(job_id: Text, seen: SavedFloor?, floor: SavedFloor)
  | passed(job_id: Text)

fn Progress.note(edit self, news: News) {
  // Only a pass ticks a job off, and nothing takes a tick away.
  claim every id: Text {
    @passed.has(id) == ((old @passed).has(id) or news == :passed(id))
  }

  // A saved floor is only replaced by a tab that has seen it, and such a tab is never refused.
  claim every id, kept in old @floors {
    @floors.get(id) == kept or (news is :laid(job_id, seen, _) and job_id == id and seen == kept)
  }

  claim if news is :laid(id, seen, floor) {
    if not (old @floors).has(id) or (old @floors).get(id) == seen { @floors.get(id) == floor }
  }

  match news {
    :opened(id) => @open_job = id
    :laid(id, seen, floor) => if not @floors.has(id) or @floors.get(id) == seen {
      @floors[id] = floor
    }
    :passed(id) => if not @passed.has(id) { @passed.push(id) }
  }
}

live saved = storage.slot("progress", Progress {})

// Everything that's saved comes through here, which the claims in app.stet rely on.
fn save(news: News) { @saved.change(it => it.note(news)) }

pub fn open_job() -> Job {
  jobs.all.first_where(job => job.id == @saved.value.open_job) else jobs.all[0]
}

pub fn save_open_job(job: Job) { save(:opened(job.id)) }

pub fn has_passed(job: Job) -> Bool { @saved.value.passed.has(job.id) }

pub fn save_pass(job: Job) { save(:passed(job.id)) }

// The first job after this one that hasn't been passed, going round to the start if need be.
pub fn next_job(after: Job) -> Job? {
  at = jobs.all.find(after) else never
  (jobs.all[at + 1..] + jobs.all[..at]).first_where(job => not has_passed(job))
}

pub fn saved_floor(job: Job) -> SavedFloor? { @saved.value.floors.get(job.id) }

pub fn saved_puzzle(job: Job) -> Puzzle {
  Puzzle(job, crate_number: saved_floor(job)?.crate_number else 0)
}

// Anyone can edit what's saved, so the tiles are laid again by the rules.
pub fn saved_work(puzzle: Puzzle) -> Work {
  floor = saved_floor(puzzle.job) else return puzzle.start
  Work.resume(puzzle.start.crate, floor.poses())
}

// This does nothing if another tab has saved a different floor since `seen`.
pub fn save_floor(job: Job, seen: SavedFloor?, floor: SavedFloor) {
  save(:laid(job.id, seen, floor))
}

pub fn SavedFloor.new(floor: Floor, crate_number: u32) -> SavedFloor {
  tiles = floor.tiles.map((cell, pose) => {
    [a, b, c] = pose.heights()
    SavedTile { column: cell.column, row: cell.row, heights: [u8(a), u8(b), u8(c)] }
  })

  SavedFloor { crate_number, tiles }
}

pub fn SavedFloor.poses(self) -> List<(Cell, Pose)> {
  @tiles.filter_map(tile => {
    [a, b, c] = tile.heights
    some((Cell { column: tile.column, row: tile.row }, try Pose.reaching([a, b, c])))
  })
}
