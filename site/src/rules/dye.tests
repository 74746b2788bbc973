import ./grid { Cell }
import ./samples { any_floor }
import ./sketch

const two_dips = "0 2 1 4 3\n 2 3 4 5"

fn run_out(edit dye: Dye) {
  while dye.is_moving() { dye.advance(0.25) }
}

test "dye that's poured by hand fills only the puddle that it runs to, once it gets there" {
  var dye = Dye(sketch.read(two_dips))
  for _ in 0..2 { dye.drip(Place { cell: Cell { column: 7, row: 0 } }, 0.0) }
  dye.advance(0.4)
  expect dye.pools.is_empty() and dye.latest_ending is none
  run_out(edit dye)
  expect dye.pools.map(pool => (pool.puddle.level, pool.fullness())) == [(4, 1.0)]
}

test "dye that's poured straight down the drain has found it" {
  var dye = Dye(sketch.read(two_dips))
  dye.drip(Place { cell: Cell { column: 1, row: 0 }, weights: [0.0, 0.0, 1.0] }, 0.0)
  run_out(edit dye)
  expect dye.latest_ending == :drain
}

data Drip { cell: u8, starts_pour: Bool, tenths_of_a_second_after: u8 }

test "a pour's ending is that of its own drops, however they're timed" (
  seed: u32,
  drips: List<Drip>,
) {
  floor = any_floor(seed)
  cells = floor.tiles.keys()
  if cells.is_empty() { return }
  var dye = Dye(floor), pour = 0, endings = List<Ending>()
  for drip in drips {
    if drip.starts_pour {
      pour += 1
      endings.clear()
    }

    place = Place { cell: cells[drip.cell % cells.size] }
    dye.drip(place, 0.0, pour: pour)
    endings.push(trickle.follow(floor, place).ending)
    dye.advance(F64(drip.tenths_of_a_second_after) / 10.0)
  }

  run_out(edit dye)
  match dye.latest_ending {
    none => expect endings.is_empty()
    some(:drain) => expect endings.all(ending => ending == :drain)
    some(ending) => expect endings.has(ending)
  }
}

test "a flood ends with every puddle full" (seed: u32) {
  floor = any_floor(seed)
  var dye = Dye(floor)
  dye.flood()
  run_out(edit dye)
  expect dye.pools.map(pool => pool.puddle) == puddles.find(floor)
}
