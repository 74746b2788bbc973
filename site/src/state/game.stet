// The job in hand, and the floor as it stands.
import extra/undo { History }
import ../rules/grid { Cell }
import ../rules/jobs { Job }
import ../rules/puzzle { Puzzle }
import ../rules/tile { Pose }
import ../rules/work { Work }
import ./hand
import ./hints
import ./pouring
import ./progress

pub var puzzle = progress.saved_puzzle(progress.open_job())
pub var work = progress.saved_work(@puzzle)
pub var history = History<Work>.new(max_steps: 200)

pub live job = @puzzle.job
pub live floor = @work.floor
pub live guides = @puzzle.guides_on(@work.floor)

pub fn open(chosen: Job) {
  if chosen == @job { return }
  saved = progress.saved_puzzle(chosen)
  begin(saved, progress.saved_work(saved))
}

pub fn open_crate(crate_number: u32) {
  fresh = Puzzle(@job, crate_number: crate_number)
  begin(fresh, fresh.start)
}

fn begin(new_puzzle: Puzzle, new_work: Work) {
  @puzzle = new_puzzle
  @work = new_work
  @history.clear()
  progress.save_open_job(new_puzzle.job)
  hand.forget_aim()
  hints.forget_crate()
  settle()
}

pub fn lay(cell: Cell, pose: Pose) { change(it => _ = it.lay(cell, pose)) }

pub fn lift(cells: [Cell]) {
  change(it => for cell in cells { _ = it.lift(cell) })
}

pub fn start_over() {
  start = copy @puzzle.start
  change(it => it = start)
}

pub fn undo() {
  if @history.undo(edit @work) { settle() }
}

pub fn redo() {
  if @history.redo(edit @work) { settle() }
}

fn change(make_change: pure fn(edit Work)) {
  @history.change(edit @work, make_change)
  settle()
}

// This follows every change to the floor.
fn settle() {
  // The crate may no longer have the tile that was being held.
  hand.put_back()
  hints.dismiss()
  pouring.mop_up()
  progress.save_floor(@puzzle, @work.floor)
}
