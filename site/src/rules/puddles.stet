// Finds where dye would stand on a floor, how high it would rise, and what holds it there.
import ./drainage { Spot, is_dead_end, spots }
import ./floor { Floor }
import ./grid { Cell }
import ./surface { Surface }

// `level` is the height that the dye rises to, and `bed` has the spots that it covers. `lip` has
// the spots where any more would spill over. `cells` are the tiles that it lies on.
pub data Puddle { level: Int, bed: List<Spot>, lip: List<Spot>, cells: List<Cell> }

pub fn Puddle.bottom(self) -> Int { (@bed.map(spot => spot.height).min() else never) / 2 }

// A level gutter has no depth, but nothing makes dye leave it either.
pub fn Puddle.is_gutter(self) -> Bool { @bottom() == @level }

// The puddles come in the order of the room's cells, from the back to the front.
pub fn find(floor: Floor) -> List<Puddle> {
  surface = Surface(floor)
  levels = surface.spill_levels()
  wet = Set.of(levels.keys().filter(spot => {
    levels[spot] > spot.height or (is_dead_end(floor, spot) and not surface.exits.has(spot))
  }))

  var puddles = List<Puddle>()
  for start in wet {
    if puddles.any(puddle => puddle.bed.has(start)) { continue }
    bed = surface.reach([start], (_, to) => wet.has(to))
    lip = surface.lip_of(bed, levels[start])
    puddles.push(Puddle { level: levels[start] / 2, lip, cells: cells_under(floor, bed), bed })
  }

  puddles.sorted_by(puddle => (puddle.cells[0].row, puddle.cells[0].column))
}

fn cells_under(floor: Floor, bed: [Spot]) -> List<Cell> {
  floor.room.cells.filter(cell => {
    floor.tiles.get(cell) is some(pose) and spots(cell, pose).any(spot => bed.has(spot))
  })
}
