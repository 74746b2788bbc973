// A job with a crate to do it from.
import ./crate { Crate, Tally }
import ./floor { Floor }
import ./grid { Cell }
import ./jobs { Job }
import ./kiln
import ./sketch
import ./work { Work }

pub type Puzzle {
  pub readonly job: Job,
  pub readonly crate_number: u32,
  pub readonly start: Work,
  pub readonly taped: List<Cell> = [],
}
  // Each taped tile lies just as it does in the crate's plan, which passes.
  claim every cell in @taped { follows_plan(@start.crate, @start.floor, cell) }

spec fn follows_plan(crate: Crate, floor: Floor, cell: Cell) -> Bool {
  floor.tiles.get(cell) is some(pose) and crate.plan.tiles.get(cell) == pose
}

// Crate number 0 is the job's own, and any other number is the seed for a new one.
pub fn Puzzle.new(job: Job, crate_number: u32 = 0) -> Puzzle {
  claim result.job == job and result.crate_number == crate_number

  original = Crate.pack(sketch.read(job.plan)) else panic("the job's plan doesn't drain")
  crate = if crate_number == 0 { original } else { kiln.vary(original, crate_number) }
  if crate_number == 0 and job.opening is some(opening) {
    return Puzzle { job, crate_number, start: Work.from_floor(crate, sketch.read(opening)) }
  }

  start = lay_taped(crate, job.taped_count)
  Puzzle { job, crate_number, taped: start.floor.tiles.keys(), start }
}

pub fn Puzzle.tally(self) -> Tally { @start.crate.tally() }

pub fn Puzzle.brief(self) -> Text {
  if @crate_number == 0 { return @job.brief }
  about_tape = if @taped.is_empty() { "" } else { " The taped tiles are right." }
  "A new crate for the same room, with just enough for one floor that drains.{about_tape}"
}

// The taped tiles that still lie just as they did at the start.
pub fn Puzzle.still_taped(self, floor: Floor) -> List<Cell> {
  claim every cell: Cell {
    result.has(cell) == (@taped.has(cell) and follows_plan(@start.crate, floor, cell))
  }

  @taped.filter(cell => floor.tiles.get(cell) == @start.floor.tiles.get(cell))
}

// Whether the job came with tape, and none of it has been moved.
pub fn Puzzle.has_all_tape(self, floor: Floor) -> Bool {
  claim result
    == (@taped.size > 0 and every cell in @taped { follows_plan(@start.crate, floor, cell) })

  not @taped.is_empty() and @still_taped(floor).size == @taped.size
}

// Each taped tile goes as far as it can from the drain and from the others.
fn lay_taped(crate: Crate, count: Int) -> Work {
  claim identical(result.crate, crate)
  claim result.floor.is_part_of(crate.plan)

  var work = Work(crate), taken = [crate.plan.room.drain.at_height(0)].list()
  for _ in 0..count {
    cell = work.floor.gaps().max_by(gap => {
      taken.map(point => (point - gap.center()).length()).min() else never
    }) else break

    _ = work.lay(cell, crate.plan.tiles[cell])
    taken.push(cell.center())
  }

  work
}
