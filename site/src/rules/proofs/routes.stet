// What downhill routes say about spilling.
part of surface

// A downhill route is a way to spill without rising at all.
pub proof fn route_leaves_no_dye(floor: Floor, from: Spot) {
  require is_on(floor, from) and has_downhill_route(floor, from)
  require Spot.at(floor.room.drain, 0) returns _
  claim spills(floor, from, from.height, []) and not holds_dye(floor, from)
  decreases max(from.height, 0)

  prove every next: Spot {
    if 0 <= next.height < from.height
        and share_a_tile(floor, from, next)
        and has_downhill_route(floor, next) {
      spills(floor, from, from.height, [])
    }
  } by {
    route_leaves_no_dye(floor, next)
    deeper_dye_spills(floor, next.height, from.height)

    // The route's first run leads to a spot that spills.
    spilling_spreads(floor, from, next, from.height)
  }
}

spec fn is_at_a_corner(spot: Spot) -> Bool { spot.y % 2 == 0 and (spot.x + spot.y) % 4 == 0 }

proof fn every_other_spot_is_a_corner(cell: Cell, pose: Pose, i: Int) {
  require 0 <= i < 6
  claim if spots(cell, pose) returns around { is_at_a_corner(around[i]) == (i % 2 == 0) }
}

// Were the drain in the middle of an edge, the ends of that edge would be dead ends at 0.
proof fn drain_is_at_a_corner(plan: Floor, drain: Spot) {
  require is_on(plan, drain) and drain == Spot.at(plan.room.drain, 0)
  require every spot: Spot {
    if is_on(plan, spot) { has_downhill_route(plan, spot) }
  }

  claim is_at_a_corner(drain)

  prove every cell, pose in plan.tiles {
    every i in 0..6 {
      if spots(cell, pose)[i] == drain { is_at_a_corner(drain) }
    }
  } by {
    end = spots(cell, pose)[i - i % 2]
    every_other_spot_is_a_corner(cell, pose, i - i % 2)
    prove end.height == 0 and is_on(plan, end)
    prove end == drain
  }
}

proof fn floor_meets_drain(floor: Floor, spot: Spot) {
  require is_on(floor, spot)
    and is_at_a_corner(spot)
    and is_between(spot, floor.room.drain, floor.room.drain)
  claim spot.height == 0

  prove every cell, pose in floor.tiles {
    every i in 0..6 {
      if spots(cell, pose)[i] == spot { spot.height == 0 }
    }
  } by {
    every_other_spot_is_a_corner(cell, pose, i)
  }
}

// A tile joins a spot on its rim to every other place on its rim.
proof fn tile_spans_cell(floor: Floor, cell: Cell, from: Spot, to: Spot) {
  require floor.tiles.get(cell) is some(pose) and spots(cell, pose) returns _
  require is_on(floor, from) and is_on_rim(cell, from.x, from.y) and is_on_rim(cell, to.x, to.y)
  claim any spot: Spot {
    spot.x == to.x and spot.y == to.y and share_a_tile(floor, from, spot)
  }

  tile_has_spot(floor, cell, from)
  rim_has_the_spots(cell, floor.tiles[cell], to.x, to.y)
  prove every i in 0..6 { share_a_tile(floor, from, spots(cell, floor.tiles[cell])[i]) }
}

// Dye that's deep enough can follow the plan's route over any other floor in the same room.
proof fn plan_shows_a_way_out(plan: Floor, floor: Floor, planned: Spot, from: Spot) {
  require floor.room == plan.room and is_in_range(floor)
  require is_on(plan, planned) and every spot: Spot {
    if is_on(plan, spot) { has_downhill_route(plan, spot) }
  }

  require is_on(floor, from) and from.x == planned.x and from.y == planned.y
  claim spills(floor, from, brim, [])
  decreases max(planned.height, 0)

  if is_exit(floor, from) { return }

  if is_drain(plan, planned) {
    drain_is_at_a_corner(plan, planned)
    floor_meets_drain(floor, from)
  }

  prove every next: Spot {
    if 0 <= next.height < planned.height and share_a_tile(plan, planned, next) {
      spills(floor, from, brim, [])
    }
  } by {
    prove is_on(plan, next)
    prove every cell, pose in plan.tiles {
      if spots(cell, pose).has(planned) and spots(cell, pose).has(next) {
        spills(floor, from, brim, [])
      }
    } by {
      tile_has_spot(plan, cell, planned)

      // Were this cell a gap, the dye would be at an exit already.
      prove floor.tiles.has(cell)
      tile_spans_cell(floor, cell, from, next)
      prove every onward: Spot {
        if onward.x == next.x and onward.y == next.y and share_a_tile(floor, from, onward) {
          spills(floor, from, brim, [])
        }
      } by {
        plan_shows_a_way_out(plan, floor, next, onward)

        // The dye crosses this floor's tile, to where the plan's route goes next.
        spilling_spreads(floor, from, onward, brim)
      }
    }
  }
}

// No part of a room is cut off, if it has a plan that passes.
pub proof fn room_is_in_one_piece(plan: Floor, floor: Floor, from: Spot) {
  require passes(plan) and floor.room == plan.room and is_in_range(floor)
  claim if is_on(floor, from) { spills(floor, from, brim, []) }

  prove every spot: Spot {
    if is_on(plan, spot) { has_downhill_route(plan, spot) }
  }

  prove every cell, pose in floor.tiles {
    every i in 0..6 {
      if spots(cell, pose)[i] == from { spills(floor, from, brim, []) }
    }
  } by {
    prove plan.tiles.has(cell)
    plan_shows_a_way_out(plan, floor, spots(cell, plan.tiles[cell])[i], from)
  }
}
