// The lemmas for surface.stet.
part of surface

// Each spot is an exit, or dye can go on from it to an earlier one.
spec fn leads_back(floor: Floor, found: [Spot], level: Int, bed: [Spot]) -> Bool {
  every at, spot in found {
    spot.height <= level
      and (is_exit(floor, spot) or any earlier in 0..at {
        share_a_tile(floor, spot, found[earlier]) and not is_beside(floor, bed, found[earlier])
      })
  }
}

proof fn found_spot_spills(
  floor: Floor,
  found: [Spot],
  level: Int,
  bed: [Spot],
  at: Int,
  runs: Int,
) {
  require leads_back(floor, found, level, bed) and 0 <= at < found.size and at <= runs
  claim spills_within(floor, found[at], level, bed, runs)
  decreases at

  prove every earlier in 0..at { spills_within(floor, found[earlier], level, bed, runs - 1) } by {
    found_spot_spills(floor, found, level, bed, earlier, runs - 1)
  }
}

// The search has been everywhere that it may go.
spec fn is_finished(floor: Floor, found: [Spot], level: Int, bed: [Spot]) -> Bool {
  every spot: Spot {
    if spot.height <= level and not found.has(spot) {
      not is_exit(floor, spot) and every next in found {
        is_beside(floor, bed, next) or not share_a_tile(floor, spot, next)
      }
    }
  }
}

proof fn spilling_spot_is_found(
  floor: Floor,
  found: [Spot],
  level: Int,
  bed: [Spot],
  from: Spot,
  runs: Int,
) {
  require is_finished(floor, found, level, bed)
  claim if spills_within(floor, from, level, bed, runs) { found.has(from) }
  decreases max(runs, 0)

  if runs > 0 {
    prove every next: Spot {
      if spills_within(floor, next, level, bed, runs - 1) { found.has(next) }
    } by {
      spilling_spot_is_found(floor, found, level, bed, next, runs - 1)
    }
  }
}

proof fn search_is_exact(floor: Floor, found: [Spot], level: Int, bed: [Spot]) {
  require leads_back(floor, found, level, bed) and is_finished(floor, found, level, bed)
  claim every spot: Spot { found.has(spot) == spills(floor, spot, level, bed) }

  prove every at in 0..found.size { spills(floor, found[at], level, bed) } by {
    found_spot_spills(floor, found, level, bed, at, at)
  }

  prove every spot: Spot {
    every runs: Runs {
      if spills_within(floor, spot, level, bed, runs.count) { found.has(spot) }
    }
  } by {
    spilling_spot_is_found(floor, found, level, bed, spot, runs.count)
  }
}

pub proof fn rim_has_the_spots(cell: Cell, pose: Pose, x: Int, y: Int) {
  claim if spots(cell, pose) returns around {
    is_on_rim(cell, x, y) == any i in 0..6 { around[i].x == x and around[i].y == y }
  }
}

pub spec fn spills_by(levels: Map<Spot, Int>, spot: Spot, level: Int) -> Bool {
  levels.get(spot) is some(lowest) and lowest <= level
}

// Dye that spills at one level also spills at any other that covers the same spots.
proof fn deeper_dye_spills(floor: Floor, level: Int, other: Int) {
  require every spot: Spot {
    if is_on(floor, spot) and spot.height <= level { spot.height <= other }
  }

  claim every spot: Spot {
    if spills(floor, spot, level, []) { spills(floor, spot, other, []) }
  }

  prove every spot: Spot {
    every runs: Runs {
      if spills_within(floor, spot, level, [], runs.count) {
        spills_within(floor, spot, other, [], runs.count)
      }
    }
  } by {
    same_runs_serve(floor, level, other, spot, runs.count)
  }
}

proof fn same_runs_serve(floor: Floor, level: Int, other: Int, from: Spot, runs: Int) {
  require every spot: Spot {
    if is_on(floor, spot) and spot.height <= level { spot.height <= other }
  }

  claim if spills_within(floor, from, level, [], runs) {
    spills_within(floor, from, other, [], runs)
  }

  decreases max(runs, 0)

  if runs > 0 {
    prove every next: Spot {
      if spills_within(floor, next, level, [], runs - 1) {
        spills_within(floor, next, other, [], runs - 1)
      }
    } by {
      same_runs_serve(floor, level, other, next, runs - 1)
    }
  }
}

// Every step that may be taken from this spot leads to one that has been found.
pub spec fn is_explored(
  floor: Floor,
  found: [Spot],
  from: Spot,
  may_step: fn(Spot, Spot) -> Bool,
) -> Bool {
  every to: Spot {
    if share_a_tile(floor, from, to) and may_step(from, to) { found.has(to) }
  }
}

// Each spot is a start, or is a step from an earlier one.
pub spec fn grew_from(
  floor: Floor,
  found: [Spot],
  starts: [Spot],
  may_step: fn(Spot, Spot) -> Bool,
) -> Bool {
  every at, to in found {
    starts.has(to) or any earlier in 0..at {
      share_a_tile(floor, found[earlier], to) and may_step(found[earlier], to)
    }
  }
}

proof fn spills_in(floor: Floor, from: Spot, level: Int, bed: [Spot], runs: Runs) {
  require spills_within(floor, from, level, bed, runs.count)
  claim spills(floor, from, level, bed)
}

// Dye spills from an exit that it covers, or from a spot that shares a tile with one that spills.
pub proof fn spilling_spreads(floor: Floor, from: Spot, next: Spot, level: Int) {
  require from.height <= level
  require is_exit(floor, from)
    or (share_a_tile(floor, from, next) and spills(floor, next, level, []))
  claim spills(floor, from, level, [])

  if is_exit(floor, from) {
    spills_in(floor, from, level, [], Runs { count: 0 })
  } else {
    prove every runs: Runs {
      if spills_within(floor, next, level, [], runs.count) { spills(floor, from, level, []) }
    } by {
      spills_in(floor, from, level, [], Runs { count: max(runs.count, 0) + 1 })
    }
  }
}

// A spot on one tile is also on any other that reaches to it.
proof fn tile_has_spot(floor: Floor, cell: Cell, spot: Spot) {
  require floor.tiles.has(cell) and is_on(floor, spot)
  claim spots(cell, floor.tiles[cell]).has(spot) == is_on_rim(cell, spot.x, spot.y)

  around = spots(cell, floor.tiles[cell])
  rim_has_the_spots(cell, floor.tiles[cell], spot.x, spot.y)
  prove every other, pose in floor.tiles {
    every i in 0..6 {
      every j in 0..6 {
        if spots(other, pose)[j] == spot and around[i].x == spot.x and around[i].y == spot.y {
          around[i] == spot
        }
      }
    }
  } by {
    drainage.is_continuous(floor, cell, other, i, j)
  }
}

// Wherever dye could go from `middle`, it could go from `end`, which is lower.
spec fn is_lower_end(floor: Floor, middle: Spot, end: Spot) -> Bool {
  end.height < middle.height
    and (is_exit(floor, end) or not is_exit(floor, middle))
    and every other: Spot {
      if share_a_tile(floor, other, middle) { share_a_tile(floor, other, end) }
    }
}

proof fn edge_is_shared_whole(cell: Cell, pose: Pose, middle: Int, other: Cell) {
  require middle == 1 or middle == 3 or middle == 5
  claim if spots(cell, pose) returns around {
    (a, b) = (around[middle - 1], around[(middle + 1) % 6])
    if is_on_rim(other, around[middle].x, around[middle].y) {
      is_on_rim(other, a.x, a.y) and is_on_rim(other, b.x, b.y)
    }
  }
}

// A spot at half a height is the middle of a sloping edge.
proof fn edge_has_lower_end(floor: Floor, cell: Cell, i: Int) {
  require floor.tiles.has(cell) and 0 <= i < 6 and spots(cell, floor.tiles[cell])[i].height % 2 == 1
  claim any end: Spot { is_lower_end(floor, spots(cell, floor.tiles[cell])[i], end) }

  around = spots(cell, floor.tiles[cell])
  middle = around[i]
  prove i == 1 or i == 3 or i == 5
  end = if around[i - 1].height < middle.height { around[i - 1] } else { around[(i + 1) % 6] }
  prove end.height < middle.height
  prove is_on(floor, middle) and is_on(floor, end)
  prove every other: Cell {
    if is_on_rim(other, middle.x, middle.y) { is_on_rim(other, end.x, end.y) }
  } by {
    edge_is_shared_whole(cell, floor.tiles[cell], i, other)
  }

  prove every other, pose in floor.tiles {
    if spots(other, pose).has(middle) { spots(other, pose).has(end) }
  } by {
    tile_has_spot(floor, other, middle)
  }

  prove is_lower_end(floor, middle, end)
}

proof fn spot_has_lower_end(floor: Floor, middle: Spot) {
  require is_on(floor, middle) and middle.height % 2 == 1
  claim any end: Spot { is_lower_end(floor, middle, end) }

  prove every cell, pose in floor.tiles {
    every i in 0..6 {
      if spots(cell, pose)[i] == middle {
        any end: Spot { is_lower_end(floor, middle, end) }
      }
    }
  } by {
    edge_has_lower_end(floor, cell, i)
  }
}

// Dye never has to rise to half a height, since it can go round by the edge's lower end.
proof fn half_is_not_needed(floor: Floor, near: Spot, from: Spot, level: Int, runs: Int) {
  require level % 2 == 1 and spills_within(floor, from, level, [], runs)
  require share_a_tile(floor, near, from) and near.height < level
  claim spills(floor, near, level - 1, [])
  decreases max(runs, 0)

  if from.height == level { spot_has_lower_end(floor, from) }
  prove every end: Spot {
    if end.height < level and (end == from or is_lower_end(floor, from, end)) {
      spills(floor, near, level - 1, [])
    }
  } by {
    if is_exit(floor, from) {
      spilling_spreads(floor, end, end, level - 1)
    } else {
      prove every next: Spot {
        if share_a_tile(floor, from, next) and spills_within(floor, next, level, [], runs - 1) {
          spills(floor, end, level - 1, [])
        }
      } by {
        half_is_not_needed(floor, end, next, level, runs - 1)
      }
    }

    // The lower end spills, and it's on a tile with `near`.
    spilling_spreads(floor, near, end, level - 1)
  }
}

// So a puddle's level is a whole height.
pub proof fn level_is_whole(floor: Floor, spot: Spot, level: Int) {
  require holds_dye(floor, spot) and spills(floor, spot, level, []) and level % 2 == 1
  claim spills(floor, spot, level - 1, [])

  if spot.height == level { spot_has_lower_end(floor, spot) }
  prove every runs: Runs {
    if spills_within(floor, spot, level, [], runs.count) { spills(floor, spot, level - 1, []) }
  } by {
    half_is_not_needed(floor, spot, spot, level, runs.count)
  }
}

// Dye that stands on a tile spills as soon as any spot on that tile does.
pub proof fn dye_finds_its_level(floor: Floor, spot: Spot, next: Spot, level: Int) {
  require holds_dye(floor, spot) and share_a_tile(floor, spot, next)
  claim if spills(floor, next, level, []) { spills(floor, spot, level, []) }

  if spills(floor, next, level, []) {
    deeper_dye_spills(floor, level, max(level, spot.height))
    spilling_spreads(floor, spot, next, max(level, spot.height))
  }
}

// A downhill route is a way to spill without rising at all.
pub proof fn route_leaves_no_dye(floor: Floor, from: Spot) {
  require is_on(floor, from) and has_downhill_route(floor, from)
  require Spot.at(floor.room.drain, 0) returns _
  claim spills(floor, from, from.height, []) and not holds_dye(floor, from)
  decreases max(from.height, 0)

  if is_exit(floor, from) { spilling_spreads(floor, from, from, from.height) }
  prove every next: Spot {
    if 0 <= next.height < from.height
        and share_a_tile(floor, from, next)
        and has_downhill_route(floor, next) {
      spills(floor, from, from.height, [])
    }
  } by {
    route_leaves_no_dye(floor, next)
    deeper_dye_spills(floor, next.height, from.height)

    // The route's first run leads to a spot that spills.
    spilling_spreads(floor, from, next, from.height)
  }
}

spec fn is_at_a_corner(spot: Spot) -> Bool { spot.y % 2 == 0 and (spot.x + spot.y) % 4 == 0 }

proof fn every_other_spot_is_a_corner(cell: Cell, pose: Pose, i: Int) {
  require 0 <= i < 6
  claim if spots(cell, pose) returns around { is_at_a_corner(around[i]) == (i % 2 == 0) }
}

// Were the drain in the middle of an edge, the ends of that edge would be dead ends at 0.
proof fn drain_is_at_a_corner(plan: Floor, drain: Spot) {
  require is_on(plan, drain) and drain == Spot.at(plan.room.drain, 0)
  require every spot: Spot {
    if is_on(plan, spot) { has_downhill_route(plan, spot) }
  }

  claim is_at_a_corner(drain)

  prove every cell, pose in plan.tiles {
    every i in 0..6 {
      if spots(cell, pose)[i] == drain { is_at_a_corner(drain) }
    }
  } by {
    end = spots(cell, pose)[i - i % 2]
    every_other_spot_is_a_corner(cell, pose, i - i % 2)
    prove end.height == 0 and is_on(plan, end)
    prove end == drain
  }
}

proof fn floor_meets_drain(floor: Floor, spot: Spot) {
  require is_on(floor, spot)
    and is_at_a_corner(spot)
    and is_between(spot, floor.room.drain, floor.room.drain)
  claim spot.height == 0

  prove every cell, pose in floor.tiles {
    every i in 0..6 {
      if spots(cell, pose)[i] == spot { spot.height == 0 }
    }
  } by {
    every_other_spot_is_a_corner(cell, pose, i)
  }
}

// A tile joins a spot on its rim to every other place on its rim.
proof fn tile_spans_cell(floor: Floor, cell: Cell, from: Spot, to: Spot) {
  require floor.tiles.get(cell) is some(pose) and spots(cell, pose) returns _
  require is_on(floor, from) and is_on_rim(cell, from.x, from.y) and is_on_rim(cell, to.x, to.y)
  claim any spot: Spot {
    spot.x == to.x and spot.y == to.y and share_a_tile(floor, from, spot)
  }

  tile_has_spot(floor, cell, from)
  rim_has_the_spots(cell, floor.tiles[cell], to.x, to.y)
  prove every i in 0..6 { share_a_tile(floor, from, spots(cell, floor.tiles[cell])[i]) }
}

// The room isn't so far from the origin that its coordinates overflow.
pub spec fn is_in_range(floor: Floor) -> Bool {
  Spot.at(floor.room.drain, 0) returns _
    and every cell, pose in floor.tiles { spots(cell, pose) returns _ }
}

// Dye that's deep enough can follow the plan's route over any other floor in the same room.
proof fn plan_shows_a_way_out(plan: Floor, floor: Floor, planned: Spot, from: Spot) {
  require floor.room == plan.room and is_in_range(floor)
  require is_on(plan, planned) and every spot: Spot {
    if is_on(plan, spot) { has_downhill_route(plan, spot) }
  }

  require is_on(floor, from) and from.x == planned.x and from.y == planned.y
  claim spills(floor, from, brim, [])
  decreases max(planned.height, 0)

  prove from.height <= brim

  if is_exit(floor, from) {
    spilling_spreads(floor, from, from, brim)
    return
  }

  if is_drain(plan, planned) {
    drain_is_at_a_corner(plan, planned)
    floor_meets_drain(floor, from)
  }

  prove every next: Spot {
    if 0 <= next.height < planned.height and share_a_tile(plan, planned, next) {
      spills(floor, from, brim, [])
    }
  } by {
    prove is_on(plan, next)
    prove every cell, pose in plan.tiles {
      if spots(cell, pose).has(planned) and spots(cell, pose).has(next) {
        spills(floor, from, brim, [])
      }
    } by {
      tile_has_spot(plan, cell, planned)

      // Were this cell a gap, the dye would be at an exit already.
      prove floor.tiles.has(cell)
      tile_spans_cell(floor, cell, from, next)
      prove every onward: Spot {
        if onward.x == next.x and onward.y == next.y and share_a_tile(floor, from, onward) {
          spills(floor, from, brim, [])
        }
      } by {
        plan_shows_a_way_out(plan, floor, next, onward)

        // The dye crosses this floor's tile, to where the plan's route goes next.
        spilling_spreads(floor, from, onward, brim)
      }
    }
  }
}

// No part of a room is cut off, if it has a plan that passes.
pub proof fn room_is_in_one_piece(plan: Floor, floor: Floor, from: Spot) {
  require passes(plan) and floor.room == plan.room and is_in_range(floor)
  claim if is_on(floor, from) { spills(floor, from, brim, []) }

  prove every spot: Spot {
    if is_on(plan, spot) { has_downhill_route(plan, spot) }
  }

  prove every cell, pose in floor.tiles {
    every i in 0..6 {
      if spots(cell, pose)[i] == from { spills(floor, from, brim, []) }
    }
  } by {
    prove plan.tiles.has(cell)
    plan_shows_a_way_out(plan, floor, spots(cell, plan.tiles[cell])[i], from)
  }
}
