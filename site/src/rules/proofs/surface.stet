// The lemmas for surface.stet.
part of surface

// Each spot is an exit, or dye can go on from it to an earlier one.
spec fn leads_back(floor: Floor, found: [Spot], level: Int, bed: [Spot]) -> Bool {
  every at, spot in found {
    spot.height <= level
      and (is_exit(floor, spot) or any earlier in 0..at {
        share_a_tile(floor, spot, found[earlier]) and not is_beside(floor, bed, found[earlier])
      })
  }
}

proof fn found_spot_spills(
  floor: Floor,
  found: [Spot],
  level: Int,
  bed: [Spot],
  at: Int,
  runs: Int,
) {
  require leads_back(floor, found, level, bed) and 0 <= at < found.size and at <= runs
  claim spills_within(floor, found[at], level, bed, runs)
  decreases at

  prove every earlier in 0..at { spills_within(floor, found[earlier], level, bed, runs - 1) } by {
    found_spot_spills(floor, found, level, bed, earlier, runs - 1)
  }
}

// The search has been everywhere that it may go.
spec fn is_finished(floor: Floor, found: [Spot], level: Int, bed: [Spot]) -> Bool {
  every spot: Spot {
    if spot.height <= level and not found.has(spot) {
      not is_exit(floor, spot) and every next in found {
        is_beside(floor, bed, next) or not share_a_tile(floor, spot, next)
      }
    }
  }
}

proof fn spilling_spot_is_found(
  floor: Floor,
  found: [Spot],
  level: Int,
  bed: [Spot],
  from: Spot,
  runs: Int,
) {
  require is_finished(floor, found, level, bed)
  claim if spills_within(floor, from, level, bed, runs) { found.has(from) }
  decreases max(runs, 0)

  if runs > 0 {
    prove every next: Spot {
      if spills_within(floor, next, level, bed, runs - 1) { found.has(next) }
    } by {
      spilling_spot_is_found(floor, found, level, bed, next, runs - 1)
    }
  }
}

proof fn search_is_exact(floor: Floor, found: [Spot], level: Int, bed: [Spot]) {
  require leads_back(floor, found, level, bed) and is_finished(floor, found, level, bed)
  require found.size <= Int.max_value()
  claim every spot: Spot { found.has(spot) == spills(floor, spot, level, bed) }

  prove every at in 0..found.size { spills_within(floor, found[at], level, bed, at) } by {
    found_spot_spills(floor, found, level, bed, at, at)
  }

  prove every spot: Spot {
    every runs: Int {
      if spills_within(floor, spot, level, bed, runs) { found.has(spot) }
    }
  } by {
    spilling_spot_is_found(floor, found, level, bed, spot, runs)
  }
}

pub proof fn rim_has_the_spots(cell: Cell, pose: Pose, x: Int, y: Int) {
  claim if spots(cell, pose) returns around {
    is_on_rim(cell, x, y) == any i in 0..6 { around[i].x == x and around[i].y == y }
  }
}

pub spec fn spills_by(levels: Map<Spot, Int>, spot: Spot, level: Int) -> Bool {
  levels.get(spot) is some(lowest) and lowest <= level
}

// Dye that spills at one level also spills at any other that covers the same spots.
proof fn deeper_dye_spills(floor: Floor, level: Int, other: Int) {
  require every spot: Spot {
    if is_on(floor, spot) and spot.height <= level { spot.height <= other }
  }

  claim every spot: Spot {
    if spills(floor, spot, level, []) { spills(floor, spot, other, []) }
  }

  prove every spot: Spot {
    every runs: Int {
      if spills_within(floor, spot, level, [], runs) { spills_within(floor, spot, other, [], runs) }
    }
  } by {
    same_runs_serve(floor, level, other, spot, runs)
  }
}

proof fn same_runs_serve(floor: Floor, level: Int, other: Int, from: Spot, runs: Int) {
  require every spot: Spot {
    if is_on(floor, spot) and spot.height <= level { spot.height <= other }
  }

  claim if spills_within(floor, from, level, [], runs) {
    spills_within(floor, from, other, [], runs)
  }

  decreases max(runs, 0)

  if runs > 0 {
    prove every next: Spot {
      if spills_within(floor, next, level, [], runs - 1) {
        spills_within(floor, next, other, [], runs - 1)
      }
    } by {
      same_runs_serve(floor, level, other, next, runs - 1)
    }
  }
}

// Every step that may be taken from this spot leads to one that has been found.
pub spec fn is_explored(
  floor: Floor,
  found: [Spot],
  from: Spot,
  may_step: fn(Spot, Spot) -> Bool,
) -> Bool {
  every to: Spot {
    if share_a_tile(floor, from, to) and may_step(from, to) { found.has(to) }
  }
}

// Each spot is a start, or is a step from an earlier one.
pub spec fn grew_from(
  floor: Floor,
  found: [Spot],
  starts: [Spot],
  may_step: fn(Spot, Spot) -> Bool,
) -> Bool {
  every at, to in found {
    starts.has(to) or any earlier in 0..at {
      share_a_tile(floor, found[earlier], to) and may_step(found[earlier], to)
    }
  }
}
