// The job in hand, and the floor as it stands.
import extra/undo { History }
import ../rules/grid { Cell }
import ../rules/jobs { Job }
import ../rules/puzzle { Puzzle }
import ../rules/tile { Pose }
import ../rules/work { Work }
import ./hand
import ./pouring
import ./progress

pub var job = progress.open_job()
pub var puzzle = Puzzle(@job)
pub var work = resume(@job, @puzzle)
pub var history = History<Work>.new(max_steps: 200)

fn resume(saved_job: Job, saved_puzzle: Puzzle) -> Work {
  laid = progress.laid_tiles(saved_job) else return saved_puzzle.start
  Work.resume(saved_puzzle.start.crate, laid)
}

pub fn open(chosen: Job) {
  if chosen == @job { return }
  @job = chosen
  @puzzle = Puzzle(chosen)
  @work = resume(chosen, @puzzle)
  @history.clear()
  progress.save_open_job(chosen)
  hand.forget_aim()
  settle()
}

pub fn lay(cell: Cell, pose: Pose) { change(it => _ = it.lay(cell, pose)) }

pub fn lift(cells: [Cell]) {
  change(it => for cell in cells { _ = it.lift(cell) })
}

pub fn start_over() {
  start = copy @puzzle.start
  change(it => it = start)
}

pub fn undo() {
  if @history.undo(edit @work) { settle() }
}

pub fn redo() {
  if @history.redo(edit @work) { settle() }
}

fn change(make_change: pure fn(edit Work)) {
  @history.change(edit @work, make_change)
  settle()
}

// This follows every change to the floor.
fn settle() {
  // The crate may no longer have the tile that was being held.
  hand.put_back()
  pouring.mop_up()
  progress.save_floor(@job, @work.floor)
}
