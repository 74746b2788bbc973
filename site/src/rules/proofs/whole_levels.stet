// Why a puddle's level is a whole height, though the middle of an edge may be at half of one.
part of surface

// Wherever dye could go from `middle`, it could go from `end`, which is lower.
spec fn is_lower_end(floor: Floor, middle: Spot, end: Spot) -> Bool {
  end.height < middle.height
    and (is_exit(floor, end) or not is_exit(floor, middle))
    and every other: Spot {
      if share_a_tile(floor, other, middle) { share_a_tile(floor, other, end) }
    }
}

proof fn edge_is_shared_whole(cell: Cell, pose: Pose, middle: Int, other: Cell) {
  require middle == 1 or middle == 3 or middle == 5
  claim if spots(cell, pose) returns around {
    (a, b) = (around[middle - 1], around[(middle + 1) % 6])
    if is_on_rim(other, around[middle].x, around[middle].y) {
      is_on_rim(other, a.x, a.y) and is_on_rim(other, b.x, b.y)
    }
  }
}

// A spot at half a height is the middle of a sloping edge.
proof fn edge_has_lower_end(floor: Floor, cell: Cell, i: Int) {
  require floor.tiles.has(cell) and 0 <= i < 6 and spots(cell, floor.tiles[cell])[i].height % 2 == 1
  claim any end: Spot { is_lower_end(floor, spots(cell, floor.tiles[cell])[i], end) }

  around = spots(cell, floor.tiles[cell])
  middle = around[i]
  prove i == 1 or i == 3 or i == 5
  end = if around[i - 1].height < middle.height { around[i - 1] } else { around[(i + 1) % 6] }
  prove end.height < middle.height
  prove is_on(floor, middle) and is_on(floor, end)
  prove every other: Cell {
    if is_on_rim(other, middle.x, middle.y) { is_on_rim(other, end.x, end.y) }
  } by {
    edge_is_shared_whole(cell, floor.tiles[cell], i, other)
  }

  prove every other, pose in floor.tiles {
    if spots(other, pose).has(middle) { spots(other, pose).has(end) }
  } by {
    tile_has_spot(floor, other, middle)
  }

  prove is_lower_end(floor, middle, end)
}

proof fn spot_has_lower_end(floor: Floor, middle: Spot) {
  require is_on(floor, middle) and middle.height % 2 == 1
  claim any end: Spot { is_lower_end(floor, middle, end) }

  prove every cell, pose in floor.tiles {
    every i in 0..6 {
      if spots(cell, pose)[i] == middle {
        any end: Spot { is_lower_end(floor, middle, end) }
      }
    }
  } by {
    edge_has_lower_end(floor, cell, i)
  }
}

// Dye never has to rise to half a height, since it can go round by the edge's lower end.
proof fn half_is_not_needed(floor: Floor, near: Spot, from: Spot, level: Int, runs: Int) {
  require level % 2 == 1 and spills_within(floor, from, level, [], runs)
  require share_a_tile(floor, near, from) and near.height < level
  claim spills(floor, near, level - 1, [])
  decreases max(runs, 0)

  if from.height == level { spot_has_lower_end(floor, from) }
  prove every end: Spot {
    if end.height < level and (end == from or is_lower_end(floor, from, end)) {
      spills(floor, near, level - 1, [])
    }
  } by {
    if not is_exit(floor, from) {
      prove every next: Spot {
        if share_a_tile(floor, from, next) and spills_within(floor, next, level, [], runs - 1) {
          spills(floor, end, level - 1, [])
        }
      } by {
        half_is_not_needed(floor, end, next, level, runs - 1)
      }
    }

    // The lower end spills, and it's on a tile with `near`.
    spilling_spreads(floor, near, end, level - 1)
  }
}

// So a puddle's level is a whole height.
pub proof fn level_is_whole(floor: Floor, spot: Spot, level: Int) {
  require holds_dye(floor, spot) and spills(floor, spot, level, []) and level % 2 == 1
  claim spills(floor, spot, level - 1, [])

  if spot.height == level { spot_has_lower_end(floor, spot) }
  prove every runs: Runs {
    if spills_within(floor, spot, level, [], runs.count) { spills(floor, spot, level - 1, []) }
  } by {
    half_is_not_needed(floor, spot, spot, level, runs.count)
  }
}
