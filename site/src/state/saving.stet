// Keeps the player's progress in the browser, from one visit to the next.
import storage
import ../rules/help { CrateId, HelpedTiles }
import ../rules/jobs { Job }
import ../rules/progress { News, Progress }
import ../rules/puzzle { Puzzle }
import ../rules/saved_floor { SavedFloor }
import ../rules/work { Work }

live saved = storage.slot("progress", Progress {})

// Everything that's saved comes through here, which the claims in app.stet rely on.
fn save(news: News) { @saved.change(it => it.note(news)) }

// A tab that was frozen may have missed what the others saved.
pub fn catch_up() { @saved.read_again() }

pub fn open_job() -> Job { jobs.find(@saved.value.open_job) else jobs.all[0] }

pub fn save_open_job(job: Job) { save(:opened(job.id)) }

pub fn has_passed(job: Job) -> Bool { @saved.value.passed.has(job.id) }

pub fn has_star(job: Job) -> Bool { @saved.value.starred.has(job.id) }

pub fn save_pass(puzzle: Puzzle) { save(:passed(CrateId.of(puzzle))) }

// This changes only when more help is saved, so a move doesn't pack each of those crates again.
live saved_help = @saved.value.helped_crates()

pub fn helped_tiles(job: Job) -> HelpedTiles { HelpedTiles(@saved_help, job.id) }

pub fn save_help(puzzle: Puzzle) { save(:helped(CrateId.of(puzzle))) }

pub fn next_job(after: Job) -> Job? { jobs.next_to_pass(after, @saved.value.passed) }

pub fn saved_floor(job: Job) -> SavedFloor? { @saved.value.floors.get(job.id) }

pub fn saved_puzzle(job: Job) -> Puzzle {
  Puzzle(job, crate_number: saved_floor(job)?.crate_number else 0)
}

// Anyone can edit what's saved, so the tiles are laid again by the rules.
pub fn saved_work(puzzle: Puzzle) -> Work {
  floor = saved_floor(puzzle.job) else return puzzle.start
  Work.resume(puzzle.start.crate, floor.poses())
}

// This does nothing if another tab has saved a different floor since `seen`.
pub fn save_floor(job: Job, seen: SavedFloor?, floor: SavedFloor) {
  save(:laid(job.id, seen, floor))
}
