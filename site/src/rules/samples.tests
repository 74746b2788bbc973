// Makes floors for the tests of other modules.
import random
import ./floor { Floor }
import ./sketch

const bowl = "  2 2 2\n 2 1 1 2\n2 1 0 1 2\n 2 1 1 2\n  2 2"

// A bowl that has had some of its corners pushed up or down, so that it may or may not drain.
pub fn dented_floor(seed: u32) -> Floor {
  var rng = random.new(seed), floor = sketch.read(bowl), heights = floor.room.distances()
  for _ in 0..rng.below(30) {
    var dented = heights
    dented[rng.choice(heights.keys()) else never] += rng.between(-2, 2)
    floor = Floor.from_heights(floor.room, dented) else continue
    heights = dented
  }

  floor
}
