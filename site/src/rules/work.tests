import ./drainage { passes }
import ./sketch

const gentle = Tile { second: 1, third: 1 }
const far_cell = Cell { column: 3, row: 0 }

// The three tiles are 0-1-1, 0-0-1 on one spacer, and 0-2-1 on another.
fn small_crate() -> Crate {
  Crate.pack(sketch.read("0 1 3\n 1 2")) else panic("the plan doesn't drain")
}

test "a crate holds its plan's tiles and spacers" {
  crate = small_crate()
  expect crate.shapes().map(tile => tile.name()) == ["0-0-1", "0-1-1", "0-2-1"]
  expect crate.spacers() == 2
}

test "a floor that has a gap or a dip can't be packed" {
  expect Crate.pack(sketch.read(each("0 1 .\n 1 2", "0 2 1\n 1 3"))) is none
}

test "laying the plan empties the crate and passes" {
  crate = small_crate()
  work = Work.resume(crate, (copy crate.plan.tiles).into_list().reversed())
  expect passes(work.floor) and work.spacers_left() == 0
  expect crate.shapes().all(tile => work.tiles_left(tile) == 0)
}

test "the last tile of a shape can't be laid twice, until it's lifted" {
  var work = Work(small_crate())
  near_cell = Cell { column: 1, row: 0 }
  by_the_drain = Pose { tile: gentle, turns: 2 }
  expect work.lay(far_cell, Pose { tile: gentle })
  expect work.refusal(near_cell, by_the_drain) == :out_of_tiles
  expect work.lift(far_cell) is not none
  expect work.lay(near_cell, by_the_drain)
}

test "a tile can take every spacer that's left, but no more" {
  var work = Work(small_crate())
  expect work.refusal(far_cell, Pose { tile: gentle, spacers: 3 }) == :out_of_spacers
  expect work.lay(far_cell, Pose { tile: gentle, spacers: 2 })
  expect work.spacers_left() == 0
}

test "lifting takes up the one tile, and lifting a gap does nothing" {
  crate = small_crate()
  var work = Work.from_floor(crate, crate.plan)
  expect work.lift(far_cell)?.heights() == [3, 2, 1]
  expect work.lift(far_cell) is none
  expect work.floor == sketch.read("0 1 .\n 1 2") and work.crate == crate
  expect crate.shapes().map(tile => work.tiles_left(tile)) == [0, 0, 1] and work.spacers_left() == 1
}
