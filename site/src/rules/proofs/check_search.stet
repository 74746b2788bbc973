// The definitions and lemmas for check_search.stet.
part of check_search

// Whether the search could still end at this floor.
spec fn is_within_reach(supply: Supply, relief: Relief, goal: Floor) -> Bool {
  relief.leads_to(goal) and is_enough(supply, relief.corners, goal)
}

// Whether the supply has the goal's tiles and spacers, and a triangle for each of its own cells.
spec fn is_enough(supply: Supply, corners: [Corner], goal: Floor) -> Bool {
  opaque

  goal.spacers() <= supply.stock.spacers
    and (every tile: Tile { goal.count_of(tile) <= supply.stock.count_of(tile) })
    and supply.triangles.size == supply.cells.size
    and every i, cell in supply.cells {
      goal.room.cells.has(cell)
        and is_triangle_of(supply.triangles[i], cell, corners)
        and every j in 0..i { supply.cells[j] != cell }
    }
}

spec fn is_in_stock(supply: Supply, poses: [Pose?]) -> Bool {
  poses.sum(pose => Int(pose?.spacers else 0)) <= supply.stock.spacers and every tile: Tile {
    poses.count(pose => pose?.tile == tile) <= supply.stock.count_of(tile)
  }
}

proof fn settled_are_in_stock(supply: Supply, poses: [Pose?], corners: [Corner], goal: Floor) {
  require is_enough(supply, corners, goal) and poses.size == supply.cells.size
  require every i, pose in poses { pose is none or goal.tiles.get(supply.cells[i]) == pose }
  claim is_in_stock(supply, poses)

  some_use_less(supply.cells, poses, goal, Tile { second: 0, third: 1 })
  prove every tile: Tile {
    poses.count(pose => pose?.tile == tile) <= supply.stock.count_of(tile)
  } by {
    some_use_less(supply.cells, poses, goal, tile)
  }
}

proof fn has_some_height(floor: Floor, corner: Corner) {
  claim any height in 0..=greatest_height { has_height(floor, corner, height) }

  prove every cell, pose in floor.tiles {
    every i in 0..3 {
      if cell.corners() returns corners and corners[i] == corner {
        has_height(floor, corner, pose.heights()[i])
      }
    }
  }

  prove has_height(floor, corner, 0)
    or any height in 0..=greatest_height { has_height(floor, corner, height) }
}
