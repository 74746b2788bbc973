// The job in hand, and the floor as it stands.
import extra/undo { History }
import ../rules/grid { Cell }
import ../rules/jobs
import ../rules/puzzle { Puzzle }
import ../rules/tile { Pose }
import ../rules/work { Work }
import ./hand
import ./pouring

pub var job = jobs.all[0]
pub var puzzle = Puzzle(@job)
pub var work = @puzzle.start
pub var history = History<Work>.new(max_steps: 200)

pub fn lay(cell: Cell, pose: Pose) { change(it => _ = it.lay(cell, pose)) }

pub fn lift(cells: [Cell]) {
  change(it => for cell in cells { _ = it.lift(cell) })
}

pub fn start_over() {
  start = copy @puzzle.start
  change(it => it = start)
}

pub fn undo() {
  if @history.undo(edit @work) { settle() }
}

pub fn redo() {
  if @history.redo(edit @work) { settle() }
}

fn change(make_change: pure fn(edit Work)) {
  @history.change(edit @work, make_change)
  settle()
}

// This follows every change to the floor.
fn settle() {
  // The crate may no longer have the tile that was being held.
  hand.put_back()
  pouring.mop_up()
}
