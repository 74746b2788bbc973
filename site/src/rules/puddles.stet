// Finds where dye would stand on a floor, how high it would rise, and what holds it there.
import ./drainage { Spot, is_dead_end, spots }
import ./floor { Floor }
import ./grid { Cell }

// `level` is the height that the dye rises to, and `bed` has the spots that it covers. `lip` has
// the spots where any more would spill over. `cells` are the tiles that it lies on.
pub data Puddle { level: Int, bed: List<Spot>, lip: List<Spot>, cells: List<Cell> }

pub fn Puddle.bottom(self) -> Int { (@bed.map(spot => spot.height).min() else never) / 2 }

// A level gutter has no depth, but nothing makes dye leave it either.
pub fn Puddle.is_gutter(self) -> Bool { @bottom() == @level }

// For each spot, `links` has those that share a tile with it. Dye leaves the floor at the `exits`.
type Surface { links: Map<Spot, List<Spot>> = Map(), exits: List<Spot> = [] }

// The puddles come in the order of the room's cells, from the back to the front.
pub fn find(floor: Floor) -> List<Puddle> {
  surface = survey(floor)
  levels = surface.spill_levels()
  wet = Set.of(levels.keys().filter(spot => {
    levels[spot] > spot.height or (is_dead_end(floor, spot) and not surface.exits.has(spot))
  }))

  var puddles = List<Puddle>()
  for start in wet {
    if puddles.any(puddle => puddle.bed.has(start)) { continue }
    bed = surface.reach([start], (_, to) => wet.has(to))
    lip = surface.lip_of(bed, levels[start])
    puddles.push(Puddle { level: levels[start] / 2, lip, cells: cells_under(floor, bed), bed })
  }

  puddles.sorted_by(puddle => (puddle.cells[0].row, puddle.cells[0].column))
}

// On an unfinished floor, dye that comes to a gap falls in, so the edges of gaps are exits too.
fn survey(floor: Floor) -> Surface {
  var surface = Surface {}
  for cell, pose in floor.tiles {
    around = spots(cell, pose)
    for i, spot in around {
      surface.links.get_or_insert(spot, []).extend(around)
      beside = if i % 2 == 0 { cell.corners()[i / 2].cells() } else { [cell.across(i / 2)] }
      if spot == Spot.at(floor.room.drain, 0) or beside.any(other => floor.is_gap(other)) {
        surface.exits.push(spot)
      }
    }
  }

  surface
}

// All the spots that a walk from `starts` can get to.
fn Surface.reach(self, starts: [Spot], may_step: fn(Spot, Spot) -> Bool) -> List<Spot> {
  var reached = Set.of(starts), waiting = reached.keys()
  while waiting.pop() is some(from) {
    for to in @links[from] {
      if reached.has(to) or not may_step(from, to) { continue }
      reached.add(to)
      waiting.push(to)
    }
  }

  reached.keys()
}

// How high dye has to rise at each spot before it can get to an exit. This floods the floor
// backward from the exits, a little deeper each time.
fn Surface.spill_levels(self) -> Map<Spot, Int> {
  var levels = Map<Spot, Int>()
  for level in Set.of(@links.map((spot, _) => spot.height)).keys().sorted() {
    open_exits = @exits.filter(exit => exit.height <= level)
    for spot in @reach(open_exits, (_, to) => to.height <= level) {
      if not levels.has(spot) { levels[spot] = level }
    }
  }

  levels
}

// The lip is where a walk from the exits first meets the shore, without going above the dye's
// level. Other parts of the shore may be just as low, but nothing spills there.
fn Surface.lip_of(self, bed: [Spot], level: Int) -> List<Spot> {
  shore = Set.of(bed.flat_map(spot => @links[spot]))
  open_exits = @exits.filter(exit => exit.height <= level)
  outside = @reach(open_exits, (from, to) => to.height <= level and not shore.has(from))
  outside.filter(spot => shore.has(spot))
}

fn cells_under(floor: Floor, bed: [Spot]) -> List<Cell> {
  floor.room.cells.filter(cell => {
    floor.tiles.get(cell) is some(pose) and spots(cell, pose).any(spot => bed.has(spot))
  })
}
