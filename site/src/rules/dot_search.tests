import ./examples {
  callback, failed_hotel, failed_locker_room, failed_long_run, hotel, locker_room, long_run,
}
import ./foreman { Foreman }
import ./grid { Corner }
import ./hint_search
import ./jobs { Job }
import ./plain_floors
import ./puddles
import ./puzzle { Puzzle }
import ./samples { botch }
import ./sketch

fn wet_cells(floor: Floor, taped: [Cell]) -> List<Cell> {
  puddles.find(floor).flat_map(puddle => puddle.cells).filter(cell => not taped.has(cell))
}

// The dry tiles that are marked on a floor from the job's own crate, as a column and a row each.
fn marked_on(job: Job, laid: Str) -> List<(Int, Int)> {
  puzzle = Puzzle(job)
  work = Work.from_floor(puzzle.start.crate, sketch.read(laid))
  taped = puzzle.still_taped(work.floor)
  find(work, wet_cells(work.floor, taped), taped).dry.map(cell => (cell.column, cell.row))
}

test marked_on {
  long_run, failed_long_run               => [(9, 1), (10, 1)]
  callback, (callback.opening else never) => []
  hotel, failed_hotel                     => [(2, 0), (6, 0)]
  locker_room, failed_locker_room         => [(8, 2), (9, 2), (10, 2), (8, 3)]
}

// How many dry tiles the plain model has to move, if it may only change the `loose` corners.
fn fewest_dry(work: Work, wet: [Cell], loose: [Corner]) -> Int? {
  dry = work.floor.tiles.keys().filter(cell => not wet.has(cell))
  plain_floors.find(work.crate, work.floor, loose)
    .map(heights => Floor.from_heights(work.floor.room, heights) else never)
    .filter(floor => passes(floor))
    .map(floor => dry.count(cell => floor.tiles[cell] != work.floor.tiles[cell]))
    .min()
}

test "with the tape in place, no fewer dry tiles would do" (seed: u32) {
  set_time_limit(5m)
  (puzzle, work) = botch(seed, true)
  loose = plain_floors.loose_corners(work.floor, puzzle.taped)

  // The model is too slow for the two large floors that have no tape.
  if loose.size > 13 { return }
  wet = wet_cells(work.floor, puzzle.taped)
  expect find(work, wet, puzzle.taped).dry.size == fewest_dry(work, wet, loose)
}

test "no dry tile is marked exactly when the wet ones are enough" (seed: u32, keeps_tape: Bool) {
  set_time_limit(5m)
  (puzzle, work) = botch(seed, keeps_tape)
  taped = puzzle.still_taped(work.floor)
  wet = wet_cells(work.floor, taped)
  dry = work.floor.tiles.keys().filter(cell => not wet.has(cell))
  fewest = fewest_dry(work, wet, plain_floors.loose_corners(work.floor, dry))
  expect find(work, wet, taped).dry.is_empty() == (fewest == 0)
}

test "however soon the search gives up, it marks enough, and no taped tile" (
  seed: u32,
  keeps_tape: Bool,
  tries: u8,
) {
  set_time_limit(5m)
  (puzzle, failed) = botch(seed, keeps_tape)
  taped = puzzle.still_taped(failed.floor)
  wet = wet_cells(failed.floor, taped)
  mend = find(failed, wet, taped, tries: tries)
  var work = failed
  for cell in wet + mend.dry { _ = work.lift(cell) }
  expect puzzle.still_taped(work.floor) == taped
  for cell in work.floor.gaps() { expect work.lay(cell, mend.goal.tiles[cell]) }
  expect passes(work.floor)
}

test "hints lift nothing after a mend, even from a foreman who has forgotten it in a reload" (
  seed: u32,
  keeps_tape: Bool,
  is_reloaded: Bool,
) {
  set_time_limit(5m)
  (puzzle, failed) = botch(seed, keeps_tape)
  taped = puzzle.still_taped(failed.floor)
  wet = wet_cells(failed.floor, taped)
  mend = find(failed, wet, taped)
  var work = failed, foreman = Foreman()
  if not is_reloaded { foreman.aim_for(mend.goal) }
  for cell in wet + mend.dry { _ = work.lift(cell) }

  // The plan or the hints' own search is enough for this, even without the check behind them.
  if is_reloaded {
    goals = [some(work.crate.plan), hint_search.find(work, taped)].filter_map(goal => goal)
    expect goals.any(goal => work.floor.tiles.all((cell, pose) => goal.tiles[cell] == pose))
  }

  while foreman.hint(puzzle, work) is :lay(cell, pose) { expect work.lay(cell, pose) }
  expect passes(work.floor)
}
