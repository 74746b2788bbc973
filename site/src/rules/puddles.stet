// Finds where dye would stand on a floor, how high it would rise, and what holds it there.
import ./drainage { Spot, is_dead_end, passes, share_a_tile, spots }
import ./floor { Floor }
import ./grid { Cell }
import ./surface {
  Surface, brim, dye_finds_its_level, holds_dye, is_beside, is_in_range, is_on, level_is_whole,
  room_is_in_one_piece, route_leaves_no_dye, spills,
}
import ./work { Work }

part proofs/puddles

// `level` is the height that the dye rises to, and `bed` has the spots that it covers. `lip` has
// the spots where any more would spill over. `cells` are the tiles that it lies on.
pub data Puddle { level: Int, bed: List<Spot>, lip: List<Spot>, cells: List<Cell> }

pub fn Puddle.bottom(self) -> Int { (@bed.map(spot => spot.height).min() else never) / 2 }

// A level gutter has no depth, but nothing makes dye leave it either.
pub fn Puddle.is_gutter(self) -> Bool { @bottom() == @level }

spec fn is_puddle(floor: Floor, puddle: Puddle) -> Bool {
  is_bed(floor, puddle.bed, 2 * puddle.level)
    and is_lip(floor, puddle.lip, puddle.bed, 2 * puddle.level)
    and are_wet(floor, puddle.cells, puddle.bed)
}

// Dye stands all over a bed, up to the one level, and nowhere else on its tiles.
spec fn is_bed(floor: Floor, bed: [Spot], level: Int) -> Bool {
  not bed.is_empty() and (every spot in bed { fills_to(floor, spot, level) }) and every spot: Spot {
    if is_beside(floor, bed, spot) and holds_dye(floor, spot) { bed.has(spot) }
  }
}

spec fn fills_to(floor: Floor, spot: Spot, level: Int) -> Bool {
  holds_dye(floor, spot)
    and spills(floor, spot, level, [])
    and not spills(floor, spot, level - 1, [])
}

// A lip has each spot on the wet tiles from which dye gets away, without coming back to them.
spec fn is_lip(floor: Floor, lip: [Spot], bed: [Spot], level: Int) -> Bool {
  every spot: Spot {
    lip.has(spot) == (is_beside(floor, bed, spot) and spills(floor, spot, level, bed))
  }
}

spec fn are_wet(floor: Floor, cells: [Cell], bed: [Spot]) -> Bool {
  (every cell in cells { floor.tiles.has(cell) }) and every cell, pose in floor.tiles {
    cells.has(cell) == any spot in spots(cell, pose) { bed.has(spot) }
  }
}

// The puddles come in the order of the room's cells, from the back to the front.
pub fn find(floor: Floor) -> List<Puddle> {
  claim every puddle in result { is_puddle(floor, puddle) }
  claim every spot: Spot {
    if holds_dye(floor, spot) {
      any puddle in result { puddle.bed.has(spot) }
    }
  }

  surface = Surface(floor)
  wet = wet_spots(floor, surface)
  var puddles = List<Puddle>()
  for start, _ in wet {
    invariant every puddle in puddles { is_puddle(floor, puddle) }
    invariant every spot, _ in wet {
      _rest.has(spot) or any puddle in puddles { puddle.bed.has(spot) }
    }

    if puddles.any(puddle => puddle.bed.has(start)) { continue }
    puddles.push(puddle_at(floor, surface, wet, start))
  }

  puddles.sorted_by(puddle => (puddle.cells[0].row, puddle.cells[0].column))
}

// A complete floor never fails without a puddle to show for it, and never passes with one.
pub proof fn has_a_puddle_exactly_when_it_fails(work: Work) {
  require work.floor.is_covered() and is_in_range(work.floor)
  claim if find(work.floor) returns puddles and passes(work.floor) returns is_passed {
    puddles.is_empty() == is_passed
  }

  floor = work.floor
  prove every spot: Spot {
    if holds_dye(floor, spot) { is_on(floor, spot) }
  }

  if passes(floor) {
    prove every spot: Spot {
      if is_on(floor, spot) { not holds_dye(floor, spot) }
    } by {
      route_leaves_no_dye(floor, spot)
    }
  } else {
    prove every spot: Spot {
      if is_on(floor, spot) { spills(floor, spot, brim, []) }
    } by {
      room_is_in_one_piece(work.crate.plan, floor, spot)
    }
  }
}

spec fn has_the_levels(floor: Floor, wet: Map<Spot, Int>) -> Bool {
  every spot: Spot {
    if wet.get(spot) is some(level) {
      level >= 0 and fills_to(floor, spot, level)
    } else {
      not holds_dye(floor, spot)
    }
  }
}

// Each spot where dye stands, and the level that it rises to there.
fn wet_spots(floor: Floor, surface: Surface) -> Map<Spot, Int> {
  proved require identical(surface.floor, floor)
  claim has_the_levels(floor, result)

  var levels = surface.spill_levels()
  prove every spot: Spot { levels.has(spot) == spills(floor, spot, brim, []) }
  prove every spot, level in levels {
    spills(floor, spot, level, []) and not spills(floor, spot, level - 1, [])
  }

  prove every spot, _ in levels { 0 <= spot.height <= brim }
  prove every spot, level in levels {
    spills(floor, spot, spot.height, []) == (level <= spot.height)
  }

  levels.retain((spot, level) => {
    level > spot.height or (is_dead_end(floor, spot) and not surface.exits.has(spot))
  })

  levels
}

fn puddle_at(floor: Floor, surface: Surface, wet: Map<Spot, Int>, start: Spot) -> Puddle {
  proved require identical(surface.floor, floor) and has_the_levels(floor, wet)
  claim is_puddle(floor, result) and result.bed.has(start)

  level = wet[start]
  bed = surface.reach([start], (_, to) => wet.has(to))
  prove every at in 0..bed.size { fills_to(floor, bed[at], level) } by {
    bed_is_level(floor, bed, level, at)
  }

  prove level % 2 == 0 by {
    if level % 2 == 1 { level_is_whole(floor, start, level) }
  }

  Puddle { level: level / 2, lip: surface.lip_of(bed, level), cells: cells_under(floor, bed), bed }
}

fn cells_under(floor: Floor, bed: [Spot]) -> List<Cell> {
  claim are_wet(floor, result, bed)

  floor.room.cells.filter(cell => {
    floor.tiles.get(cell) is some(pose) and spots(cell, pose).any(spot => bed.has(spot))
  })
}
