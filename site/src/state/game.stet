// The job in hand, and the floor as it stands.
import extra/undo { History }
import ../rules/fitting
import ../rules/grid { Cell }
import ../rules/help { next_crate }
import ../rules/jobs { Job }
import ../rules/link { Link }
import ../rules/puzzle { Puzzle }
import ../rules/saved_floor { SavedFloor }
import ../rules/tile { Pose }
import ../rules/work { Work }
import ./checking
import ./hand
import ./hints
import ./pouring
import ./saving

pub var puzzle = saving.saved_puzzle(saving.open_job())
pub var work = saving.saved_work(@puzzle)
pub var history = History<Work>.new(max_steps: 200)

// The job's floor as this tab last loaded or saved it.
var seen = saving.saved_floor(@puzzle.job)

pub live job = @puzzle.job
pub live crate_number = @puzzle.crate_number
pub live floor = @work.floor
pub live taped = @puzzle.still_taped(@floor)
pub live crossed = fitting.crossed_gaps(@work)

live helped_tiles = saving.helped_tiles(@job)
pub live is_helped = @helped_tiles.has(@puzzle.tally())

pub fn open(chosen: Job) {
  if chosen == @job { return }
  saving.save_open_job(chosen)
  load(chosen)
}

task follow_other_tabs {
  restart on saving.saved_floor(@job)

  if saving.saved_floor(@job) is some(latest) and latest != @seen { load(copy @job) }
}

fn load(chosen: Job) {
  @seen = saving.saved_floor(chosen)
  saved = saving.saved_puzzle(chosen)
  begin(saved, saving.saved_work(saved))
}

pub fn open_crate(crate_number: u32) {
  fresh = Puzzle(@job, crate_number: crate_number)
  begin(fresh, fresh.start)
  save()
}

pub fn new_crate_number() -> u32 {
  saving.catch_up()
  next_crate(@puzzle, @helped_tiles, u32(1 + Random.below(1_000_000)))
}

pub fn open_link(link: Link) {
  saving.save_open_job(link.puzzle.job)
  @seen = saving.saved_floor(link.puzzle.job)
  begin(link.puzzle, link.work)
  save()
}

fn begin(new_puzzle: Puzzle, new_work: Work) {
  @puzzle = new_puzzle
  @work = new_work
  @history.clear()
  hand.forget_aim()
  hints.forget_crate()
  tidy_up()
}

pub fn lay(cell: Cell, pose: Pose) { change(it => _ = it.lay(cell, pose)) }

pub fn lift(cells: [Cell]) {
  change(it => for cell in cells { _ = it.lift(cell) })
}

pub fn start_over() {
  start = copy @puzzle.start
  change(it => it = start)
}

pub fn undo(moves: Int = 1) {
  if not @history.can_undo() { return }
  for _ in 0..moves { @history.undo(edit @work) }
  settle()
}

pub fn redo() {
  if @history.redo(edit @work) { settle() }
}

fn change(make_change: pure fn(edit Work)) {
  @history.change(edit @work, make_change)
  settle()
}

// This follows every move that the player makes.
fn settle() {
  tidy_up()
  save()
}

fn tidy_up() {
  // The crate may no longer have the tile that was being held.
  hand.put_back()
  hints.dismiss()
  checking.dismiss()
  pouring.mop_up()
}

fn save() {
  laid = SavedFloor(@floor, @crate_number)
  saving.save_floor(@job, @seen, laid)
  @seen = laid
}
