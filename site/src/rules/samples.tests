// Makes floors for the tests of other modules.
import random { Rng }
import ./drainage { passes }
import ./fitting
import ./floor { Floor }
import ./grid { Room }
import ./jobs
import ./plain_floors
import ./puddles
import ./puzzle { Puzzle }
import ./sketch
import ./tile { Pose }
import ./work { Work }

const bowl = "  2 2 2\n 2 1 1 2\n2 1 0 1 2\n 2 1 1 2\n  2 2"

// The bowl or a job's room, perhaps with a few cells cut out, and with its drain at any corner.
fn any_room(edit rng: Rng) -> Room {
  var room = sketch.read(rng.choice(jobs.all.map(job => job.plan) + [bowl]) else never).room
  for _ in 0..rng.between(-3, 4) { _ = room.cells.remove(rng.below(room.cells.size)) }
  if rng.below(3) > 0 {
    room.drain = (rng.choice(room.cells) else never).corners()[rng.below(3)]
  }

  room
}

// A floor that rises by 1 with each edge from the drain. Its room is in one piece, as a crate's is.
fn even_floor(edit rng: Rng) -> Floor {
  loop {
    room = any_room(edit rng)
    floor = Floor.from_heights(room, room.distances()) else continue
    if floor.is_covered() { return floor }
  }
}

// A complete floor that has had some corners pushed up or down, so that it may or may not drain.
pub fn dented_floor(seed: u32) -> Floor {
  var rng = random.new(seed), floor = even_floor(edit rng), heights = floor.room.distances()

  // Many get only a few dents, since a floor that has had more seldom passes.
  for _ in 0..rng.below(rng.choice([6, 30, 90]) else never) {
    var dented = heights
    dented[rng.choice(heights.keys()) else never] += rng.between(-2, 2)
    floor = Floor.from_heights(floor.room, dented) else continue
    heights = dented
  }

  floor
}

// Half of these are complete, and the rest have had up to six tiles lifted.
pub fn any_floor(seed: u32) -> Floor {
  var rng = random.new(Int(seed) + 1), floor = dented_floor(seed)
  for _ in 0..rng.between(-5, 6) { _ = floor.lift(copy rng.choice(floor.room.cells) else never) }

  floor
}

// Lays whatever fits, with no thought for where the dye will go.
pub fn bungle(puzzle: Puzzle, seed: u32) -> Work {
  var rng = random.new(seed)
  bungle_on(puzzle.start, edit rng)
}

pub fn bungle_on(take work: Work, edit rng: Rng) -> Work {
  for _ in 0..rng.below(200) {
    gap = fitting.next_gap(work.floor, rng.choice(work.floor.room.cells) else never) else break
    pose = Pose { tile: rng.choice(work.crate.shapes()) else never, turns: rng.below(3) }
    spacers = fitting.flush_stack(work.floor, gap, pose) else continue
    _ = work.lay(gap, Pose { ..pose, spacers })
  }

  work
}

// A complete floor from one of the jobs' crates, which fails. It's made by laying parts of the plan
// again in other ways.
pub fn botch(seed: u32, keeps_tape: Bool) -> (Puzzle, Work) {
  var rng = random.new(seed)
  loop {
    puzzle = Puzzle(rng.choice(jobs.all) else never, crate_number: u32(rng.below(20)))
    crate = puzzle.start.crate
    loose = plain_floors.loose_corners(crate.plan, if keeps_tape { puzzle.taped } else { [] })
    var floor = crate.plan
    for _ in 0..=rng.below(8) {
      ways = plain_floors.find(crate, floor, rng.sample(loose, min(loose.size, 8)))
      floor = Floor.from_heights(floor.room, rng.choice(ways) else never) else never
    }

    if not passes(floor) { return (puzzle, Work.from_floor(crate, floor)) }
  }
}

// Euler's formula counts the holes from the corners, the edges and the cells.
fn has_hole(room: Room) -> Bool {
  walls = room.cells.sum(cell => [0, 1, 2].count(side => not room.cells.has(cell.across(side))))
  edges = (3 * room.cells.size + walls) / 2
  room.distances().size - edges + room.cells.size < 1
}

fn drains_at_wall(room: Room) -> Bool { not room.drain.cells().all(cell => room.cells.has(cell)) }

test "the samples pass, dip and have gutters, with or without a hole, wherever the drain is" {
  var kinds = Set<(Bool, Bool, Text)>()
  for seed in 0..400 {
    floor = dented_floor(u32(seed))
    (hole, wall) = (has_hole(floor.room), drains_at_wall(floor.room))
    if passes(floor) { kinds.add((hole, wall, "pass")) }
    for puddle in puddles.find(floor) {
      kinds.add((hole, wall, if puddle.is_gutter() { "gutter" } else { "dip" }))
    }

    if kinds.size == 12 { break }
  }

  expect kinds.size == 12
}
