// A job with a crate to do it from.
import ./crate { Crate }
import ./floor { Floor }
import ./grid { Cell }
import ./jobs { Job }
import ./kiln
import ./sketch
import ./work { Work }

// The `guides` are the cells whose tiles in `start` come from the crate's plan, and can be trusted.
pub data Puzzle { job: Job, crate_number: u32, start: Work, guides: List<Cell> = [] }

// Crate number 0 is the job's own, and any other number is the seed for a new one.
pub fn Puzzle.new(job: Job, crate_number: u32 = 0) -> Puzzle {
  original = Crate.pack(sketch.read(job.plan)) else panic("the job's plan doesn't drain")
  crate = if crate_number == 0 { original } else { kiln.vary(original, crate_number) }
  if crate_number == 0 and job.opening is some(opening) {
    laid = sketch.read(opening).tiles.map((cell, pose) => (cell, pose))
    return Puzzle { job, crate_number, start: Work.resume(crate, laid) }
  }

  start = lay_guides(crate, job.guides)
  Puzzle { job, crate_number, guides: start.floor.tiles.keys(), start }
}

pub fn Puzzle.brief(self) -> Text {
  if @crate_number == 0 { return @job.brief }
  about_guides = if @guides.is_empty() { "" } else { " The taped tiles are right." }
  "A new crate for the same room, with just enough for one floor that drains.{about_guides}"
}

// The guide tiles that still lie just as they did at the start.
pub fn Puzzle.guides_on(self, floor: Floor) -> List<Cell> {
  @guides.filter(cell => floor.tiles.get(cell) == @start.floor.tiles.get(cell))
}

// Each guide goes as far as it can from the drain and from the other guides.
fn lay_guides(crate: Crate, count: Int) -> Work {
  var work = Work(crate), taken = [crate.plan.room.drain.at_height(0)].list()
  for _ in 0..count {
    cell = work.floor.gaps().max_by(gap => {
      taken.map(point => (point - gap.center()).length()).min() else never
    }) else break

    _ = work.lay(cell, crate.plan.tiles[cell])
    taken.push(cell.center())
  }

  work
}
