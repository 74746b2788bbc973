// A job with a crate to do it from.
import ./crate { Crate }
import ./floor { Floor }
import ./grid { Cell }
import ./jobs { Job }
import ./sketch
import ./work { Work }

// The `guides` are the cells whose tiles in `start` come from the crate's plan, and can be trusted.
pub data Puzzle { start: Work, guides: List<Cell> = [] }

pub fn Puzzle.new(job: Job) -> Puzzle {
  crate = Crate.pack(sketch.read(job.plan)) else panic("the job's plan doesn't drain")
  if job.opening is some(opening) {
    laid = sketch.read(opening).tiles.map((cell, pose) => (cell, pose))
    return Puzzle { start: Work.resume(crate, laid) }
  }

  start = lay_guides(crate, job.guides)
  Puzzle { guides: start.floor.tiles.keys(), start }
}

// The guide tiles that still lie just as they did at the start.
pub fn Puzzle.guides_on(self, floor: Floor) -> List<Cell> {
  @guides.filter(cell => floor.tiles.get(cell) == @start.floor.tiles.get(cell))
}

// Each guide goes as far as it can from the drain and from the other guides.
fn lay_guides(crate: Crate, count: Int) -> Work {
  var work = Work(crate), taken = [crate.plan.room.drain.at_height(0)].list()
  for _ in 0..count {
    cell = work.floor.gaps().max_by(gap => {
      taken.map(point => (point - gap.center()).length()).min() else never
    }) else break

    _ = work.lay(cell, crate.plan.tiles[cell])
    taken.push(cell.center())
  }

  work
}
