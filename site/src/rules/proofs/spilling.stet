// Basic facts about tiles' spots, and about spilling.
part of surface

pub proof fn rim_has_the_spots(cell: Cell, pose: Pose, x: Int, y: Int) {
  claim if spots(cell, pose) returns around {
    is_on_rim(cell, x, y) == any i in 0..6 { around[i].x == x and around[i].y == y }
  }
}

// A spot on one tile is also on any other that reaches to it.
proof fn tile_has_spot(floor: Floor, cell: Cell, spot: Spot) {
  require floor.tiles.has(cell) and is_on(floor, spot)
  claim spots(cell, floor.tiles[cell]).has(spot) == is_on_rim(cell, spot.x, spot.y)

  around = spots(cell, floor.tiles[cell])
  rim_has_the_spots(cell, floor.tiles[cell], spot.x, spot.y)
  prove every other, pose in floor.tiles {
    every i in 0..6 {
      every j in 0..6 {
        if spots(other, pose)[j] == spot and around[i].x == spot.x and around[i].y == spot.y {
          around[i] == spot
        }
      }
    }
  } by {
    drainage.is_continuous(floor, cell, other, i, j)
  }
}

proof fn spills_in(floor: Floor, from: Spot, level: Int, bed: [Spot], runs: Runs) {
  require spills_within(floor, from, level, bed, runs.count)
  claim spills(floor, from, level, bed)
}

// Dye spills from an exit that it covers, or from a spot that shares a tile with one that spills.
proof fn spilling_spreads(floor: Floor, from: Spot, next: Spot, level: Int) {
  require from.height <= level
  require is_exit(floor, from)
    or (share_a_tile(floor, from, next) and spills(floor, next, level, []))
  claim spills(floor, from, level, [])

  if is_exit(floor, from) {
    spills_in(floor, from, level, [], Runs { count: 0 })
  } else {
    prove every runs: Runs {
      if spills_within(floor, next, level, [], runs.count) { spills(floor, from, level, []) }
    } by {
      spills_in(floor, from, level, [], Runs { count: max(runs.count, 0) + 1 })
    }
  }
}

// Dye that spills at one level also spills at any other that covers the same spots.
proof fn deeper_dye_spills(floor: Floor, level: Int, other: Int) {
  require every spot: Spot {
    if is_on(floor, spot) and spot.height <= level { spot.height <= other }
  }

  claim every spot: Spot {
    if spills(floor, spot, level, []) { spills(floor, spot, other, []) }
  }

  prove every spot: Spot {
    every runs: Runs {
      if spills_within(floor, spot, level, [], runs.count) {
        spills_within(floor, spot, other, [], runs.count)
      }
    }
  } by {
    same_runs_serve(floor, level, other, spot, runs.count)
  }
}

proof fn same_runs_serve(floor: Floor, level: Int, other: Int, from: Spot, runs: Int) {
  require every spot: Spot {
    if is_on(floor, spot) and spot.height <= level { spot.height <= other }
  }

  claim if spills_within(floor, from, level, [], runs) {
    spills_within(floor, from, other, [], runs)
  }

  decreases max(runs, 0)

  if runs > 0 {
    prove every next: Spot {
      if spills_within(floor, next, level, [], runs - 1) {
        spills_within(floor, next, other, [], runs - 1)
      }
    } by {
      same_runs_serve(floor, level, other, next, runs - 1)
    }
  }
}

// Dye that stands on a tile spills as soon as any spot on that tile does.
pub proof fn dye_finds_its_level(floor: Floor, spot: Spot, next: Spot, level: Int) {
  require holds_dye(floor, spot) and share_a_tile(floor, spot, next)
  claim if spills(floor, next, level, []) { spills(floor, spot, level, []) }

  if spills(floor, next, level, []) {
    deeper_dye_spills(floor, level, max(level, spot.height))
    spilling_spreads(floor, spot, next, max(level, spot.height))
  }
}
