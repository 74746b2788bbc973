// Why a search from the exits finds just the spots that spill.
part of surface

// Every step that may be taken from this spot leads to one that has been found.
pub spec fn is_explored(
  floor: Floor,
  found: [Spot],
  from: Spot,
  may_step: fn(Spot, Spot) -> Bool,
) -> Bool {
  every to: Spot {
    if share_a_tile(floor, from, to) and may_step(from, to) { found.has(to) }
  }
}

// Each spot is a start, or is a step from an earlier one.
pub spec fn grew_from(
  floor: Floor,
  found: [Spot],
  starts: [Spot],
  may_step: fn(Spot, Spot) -> Bool,
) -> Bool {
  every at, to in found {
    starts.has(to) or any earlier in 0..at {
      share_a_tile(floor, found[earlier], to) and may_step(found[earlier], to)
    }
  }
}

// Each spot is an exit, or dye can go on from it to an earlier one.
spec fn leads_back(floor: Floor, found: [Spot], level: Int, bed: [Spot]) -> Bool {
  every at, spot in found {
    spot.height <= level
      and (is_exit(floor, spot) or any earlier in 0..at {
        share_a_tile(floor, spot, found[earlier]) and not is_beside(floor, bed, found[earlier])
      })
  }
}

proof fn found_spot_spills(
  floor: Floor,
  found: [Spot],
  level: Int,
  bed: [Spot],
  at: Int,
  runs: Int,
) {
  require leads_back(floor, found, level, bed) and 0 <= at < found.size and at <= runs
  claim spills_within(floor, found[at], level, bed, runs)
  decreases at

  prove every earlier in 0..at { spills_within(floor, found[earlier], level, bed, runs - 1) } by {
    found_spot_spills(floor, found, level, bed, earlier, runs - 1)
  }
}

// The search has been everywhere that it may go.
spec fn is_finished(floor: Floor, found: [Spot], level: Int, bed: [Spot]) -> Bool {
  every spot: Spot {
    if spot.height <= level and not found.has(spot) {
      not is_exit(floor, spot) and every next in found {
        is_beside(floor, bed, next) or not share_a_tile(floor, spot, next)
      }
    }
  }
}

proof fn spilling_spot_is_found(
  floor: Floor,
  found: [Spot],
  level: Int,
  bed: [Spot],
  from: Spot,
  runs: Int,
) {
  require is_finished(floor, found, level, bed)
  claim if spills_within(floor, from, level, bed, runs) { found.has(from) }
  decreases max(runs, 0)

  if runs > 0 {
    prove every next: Spot {
      if spills_within(floor, next, level, bed, runs - 1) { found.has(next) }
    } by {
      spilling_spot_is_found(floor, found, level, bed, next, runs - 1)
    }
  }
}

proof fn search_is_exact(floor: Floor, found: [Spot], level: Int, bed: [Spot]) {
  require leads_back(floor, found, level, bed) and is_finished(floor, found, level, bed)
  claim every spot: Spot { found.has(spot) == spills(floor, spot, level, bed) }

  prove every at in 0..found.size { spills(floor, found[at], level, bed) } by {
    found_spot_spills(floor, found, level, bed, at, at)
  }

  prove every spot: Spot {
    every runs: Runs {
      if spills_within(floor, spot, level, bed, runs.count) { found.has(spot) }
    }
  } by {
    spilling_spot_is_found(floor, found, level, bed, spot, runs.count)
  }
}
