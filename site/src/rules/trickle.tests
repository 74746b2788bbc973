import ./drainage { passes }
import ./puddles
import ./samples { any_floor, dented_floor }
import ./sketch

const far_cell = Cell { column: 3, row: 0 }

test "a drop runs straight down a slope, and then along the wall to the drain" {
  trail = follow(sketch.read("0 1\n 2"), Place { cell: Cell { column: 1, row: 0 } })
  expect trail.ending == :drain
  expect trail.points.map(p => "{p.x.to_fixed(2)} {p.y.to_fixed(2)} {p.z.to_fixed(2)}")
    == ["0.50 0.29 1.00", "0.33 0.00 0.33", "0.00 0.00 0.00"]
}

test "a drop stops at the bottom of a dip" {
  trail = follow(sketch.read("0 2 1\n 1 3"), Place { cell: far_cell })
  expect trail.ending == :rest(Spot.at(Corner { x: 4, y: 0 }, 1))
}

test "a drop falls into a gap that's in its way" {
  expect follow(sketch.read("0 1 3\n . 2"), Place { cell: far_cell }).ending == :gap
}

// Each corner, the middle of each edge, and two points inside.
fn places_in(cell: Cell) -> List<Place> {
  all_weights = [
    [1.0, 0.0, 0.0], [0.0, 1.0, 0.0], [0.0, 0.0, 1.0], [0.5, 0.5, 0.0], [0.0, 0.5, 0.5],
    [0.5, 0.0, 0.5], [0.2, 0.7, 0.1], [1.0 / 3.0; 3],
  ]
  all_weights.map(weights => Place { cell, weights })
}

test "a floor passes exactly when every drop finds the drain" (seed: u32) {
  floor = dented_floor(seed)
  starts = floor.room.cells.flat_map(places_in)
  expect starts.all(start => follow(floor, start).ending == :drain) == passes(floor)
}

test "a drop only ever goes down, and only rests in a puddle" (seed: u32) {
  floor = any_floor(seed)
  beds = puddles.find(floor).flat_map(puddle => puddle.bed)
  for start in floor.tiles.keys().flat_map(places_in) {
    trail = follow(floor, start)
    for i in 1..trail.points.size { expect trail.points[i].z < trail.points[i - 1].z }
    if trail.ending is :rest(spot) { expect beds.has(spot) }
  }
}
