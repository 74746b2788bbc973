import ./drainage { passes }
import ./grid { Corner }
import ./plain_puddles { PlainPuddle }
import ./samples { any_floor, dented_floor }
import ./sketch

fn corner_spot(x: Int, y: Int, height: Int) -> Spot { Spot.at(Corner { x, y }, height) }

test "a dip fills up to the lowest corner that leads to the drain" {
  [puddle] = find(sketch.read("0 3 4\n 2 1 4\n  3 3")) else panic("expected one puddle")
  expect (puddle.bottom(), puddle.level) == (1, 2)
  expect puddle.lip == [corner_spot(1, 1, 2)]
  expect puddle.cells.size == 6 and not puddle.cells.has(Cell { column: 1, row: 0 })
}

test "a corner that's as low as the lip, but leads nowhere, isn't part of it" {
  [puddle] = find(sketch.read("0 3 4\n 2 1 2\n  3 3")) else panic("expected one puddle")
  expect puddle.lip == [corner_spot(1, 1, 2)]
}

test "one puddle can spill into another" {
  puddles = find(sketch.read("0 2 1 4 3\n 2 3 4 5"))
  expect puddles.map(puddle => (puddle.bottom(), puddle.level)) == [(1, 2), (3, 4)]
}

test "a level gutter is held by the ends that drain" {
  [puddle] = find(sketch.read(" 1 0 1\n2 3 3 2\n 3 5 3\n  4 4")) else panic("expected one puddle")
  expect puddle.is_gutter() and puddle.cells == [Cell { column: 4, row: 2 }]
  expect Set.of(puddle.lip) == Set.of([corner_spot(3, 3, 4), corner_spot(5, 3, 4)])
}

test "a puddle behind the ring's hole spills on both sides, or else on the lower one" {
  (right, lip) = each(
    (3, [corner_spot(3, 1, 3), corner_spot(5, 1, 3)].list()),
    (4, [corner_spot(3, 1, 3)].list()),
  )
  ring = sketch.read("  5 2 5\n 4 3 {right} 5\n4 2   2 4\n 2 0 1 3\n  1 2 3")
  [puddle] = find(ring) else panic("expected one puddle")
  expect Set.of(puddle.lip) == Set.of(lip)
  expect puddle.cells == [3, 4, 5].map(column => Cell { column, row: 0 })
}

test "a dip beside a gap holds nothing" {
  expect find(sketch.read("0 3 4\n 2 1 .\n  3 3")).is_empty()
}

test "a covered floor has a puddle to show exactly when it fails" (seed: u32) {
  floor = dented_floor(seed)
  expect find(floor).is_empty() == passes(floor)
}

test "every puddle has a lip, which is level with its surface" (seed: u32) {
  floor = any_floor(seed)
  for puddle in find(floor) {
    expect not puddle.lip.is_empty()
    expect puddle.lip.all(spot => spot.height == 2 * puddle.level and not puddle.bed.has(spot))
  }
}

// Starts with the whole room under water, and lets it out along the edges until no more will go.
fn levels_after_a_flood(floor: Floor) -> Map<Corner, Int> {
  corners = floor.room.distances().keys()
  var levels = Map.of(corners, corner => (corner, if corner == floor.room.drain { 0 } else { 99 }))
  loop {
    before = copy levels
    for corner in corners[1..] {
      lowest = floor.room.neighbors(corner).map(other => levels[other]).min() else never
      levels[corner] = max(lowest, floor.height_at(corner) else never)
    }

    if levels == before { return levels }
  }
}

test "the dye over each corner is as deep as a plain flood leaves it" (seed: u32) {
  floor = dented_floor(seed)
  puddles = find(floor)
  for corner, level in levels_after_a_flood(floor) {
    height = floor.height_at(corner) else never
    puddle = puddles.first_where(puddle => puddle.bed.has(Spot.at(corner, height)))
    expect (puddle?.level else height) == level
  }
}

// The page only marks a lip at corners, so this leaves out the middles of edges.
fn as_shown(puddle: Puddle) -> PlainPuddle {
  at_corners = puddle.lip.filter(spot => spot.y % 2 == 0 and (spot.x + spot.y) % 4 == 0)
  PlainPuddle {
    bottom: puddle.bottom(),
    level: puddle.level,
    cells: Set.of(puddle.cells),
    lip: Set.of(at_corners.map(spot => Corner { x: spot.x / 2, y: spot.y / 2 })),
  }
}

test "each puddle has the depth, the wet tiles and the lip that a plain model finds" (seed: u32) {
  floor = any_floor(seed)
  expect find(floor).map(as_shown) == plain_puddles.find(floor)
}
