import random
import ./examples { any_job, cloakroom, large_jobs, locker_room }
import ./fitting
import ./grid { Cell }
import ./jobs { Job }
import ./plain_floors
import ./samples { botch }

fn word_for(answer: Answer) -> Str {
  match answer {
    :finishable(_) => "can"
    :lost => "can't"
    :too_early => "too early"
  }
}

// The answer once these tiles, each a column, a row and its corners, are laid in a job's first
// crate.
fn answer_after(job: Job, tiles: [(Int, Int, [Int; 3])]) -> Str {
  puzzle = Puzzle(job)
  var work = copy puzzle.start
  for (column, row, corners) in tiles {
    expect work.lay(Cell { column, row }, Pose.reaching(corners) else never)
  }

  word_for(check(puzzle, work))
}

test "the cloakroom is lost by its second tile" {
  expect answer_after(cloakroom, [(2, 0, [1, 0, 1])]) == "can"
  expect answer_after(cloakroom, [(2, 0, [1, 0, 1]), (3, 0, [1, 0, 1])]) == "can't"
}

test "one tile decides the locker room" {
  expect answer_after(locker_room, [(4, 1, [1, 0, 2])]) == "can't"
  expect answer_after(locker_room, [(4, 1, [2, 0, 1])]) == "can"
}

test "a corner that's too low for its distance loses even a bare locker room" {
  puzzle = Puzzle(locker_room)
  var work = Work(puzzle.start.crate)
  expect work.lay(Cell { column: 10, row: 3 }, Pose.reaching([1, 0, 1]) else never)
  expect check(puzzle, work) == :lost
}

test "a floor that follows the plan can be finished, even with no tape" (job: u8, seed: u32) {
  puzzle = Puzzle(any_job(job), crate_number: seed % 20)
  plan = puzzle.start.crate.plan
  var work = Work(puzzle.start.crate), rng = random.new(seed)
  for cell in rng.sample(plan.room.cells, rng.below(4)) { _ = work.lay(cell, plan.tiles[cell]) }
  expect check(puzzle, work) == :finishable(plan)
}

fn model_can_finish(work: Work) -> Bool {
  loose = plain_floors.loose_corners(work.floor, work.floor.tiles.keys())
  plain_floors.find(work.crate, work.floor, loose).any(heights => {
    passes(Floor.from_heights(work.floor.room, heights) else never)
  })
}

// A failed floor with some of its tiles lifted, which leaves few enough corners for the model.
fn half_lifted(seed: u32) -> (Puzzle, Work) {
  (puzzle, failed) = botch(seed, false)
  var work = failed, rng = random.new(seed)
  for corner in rng.sample(work.floor.room.distances().keys(), 1 + rng.below(5)) {
    for cell in corner.cells() { _ = work.lift(cell) }
  }

  (puzzle, work)
}

test "the check agrees with a model that tries every way to lay the crate" (seed: u32) {
  set_time_limit(5m)
  (puzzle, work) = half_lifted(seed)
  expect word_for(check(puzzle, work)) == if model_can_finish(work) { "can" } else { "can't" }
}

test "the samples for the model have floors of both kinds" {
  samples = List.filled_by(30, seed => half_lifted(u32(seed)))
  expect 3 <= samples.count(((puzzle, work)) => check(puzzle, work) == :lost) <= 27
}

test "a search that's cut short says so, and never guesses" (seed: u32, tries: u8) {
  set_time_limit(5m)
  (_, work) = half_lifted(seed)
  answer = search(work, Int(tries % 16))
  expect answer == :too_early or answer == search(work, none)
}

test "with its tape in place, any large job is decided quickly" (job: u8, number: u32, seed: u32) {
  set_time_limit(5m)
  puzzle = Puzzle(large_jobs[job % large_jobs.size], crate_number: number)
  var work = copy puzzle.start, rng = random.new(seed)
  for _ in 0..3 {
    gap = rng.choice(work.floor.gaps()) else never
    pose = Pose { tile: rng.choice(work.crate.shapes()) else never, turns: rng.below(3) }
    _ = work.lay(gap, Pose {
      ..pose,
      spacers: fitting.flush_stack(work.floor, gap, pose) else continue,
    })

    expect puzzle.has_all_tape(work.floor) and search(work, 10_000) != :too_early
  }
}
