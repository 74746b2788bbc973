// The search for a flood's dots. It finds the dry tiles that have to come up, with the wet ones,
// before a failed floor can pass.
import ./draft { Draft }
import ./drainage { passes }
import ./floor { Floor }
import ./grid { Cell }
import ./relief { Relief, Triangle, triangle_of }
import ./tile { Tile, greatest_height }
import ./work { Work, comes_from }

// This keeps a search short enough to wait for, so it can mark more than the fewest tiles.
const most_tries = 20_000

// `goal` is a floor that can be built once the wet tiles and the `dry` ones have been lifted.
pub data Mend { goal: Floor, dry: List<Cell> }

pub fn find(work: Work, wet: [Cell], taped: [Cell], tries: Int = most_tries) -> Mend {
  require work.floor.is_covered()
  require taped.all(cell => work.floor.tiles.get(cell) == work.crate.plan.tiles.get(cell))

  // The tiles that aren't marked are all part of one floor that passes, from the same crate.
  claim passes(result.goal) and comes_from(work.crate, result.goal)
  claim every cell, pose in work.floor.tiles {
    wet.has(cell) or result.dry.has(cell) or result.goal.tiles.get(cell) == pose
  }

  claim every cell in result.dry {
    work.floor.tiles.has(cell) and not wet.has(cell) and not taped.has(cell)
  }

  // The plan will always do, so a search can only make the mend smaller.
  var best = toward(work.crate.plan, work.floor, wet)

  // The wet tiles get a search of their own, which is far less likely to run out of tries.
  for kept in [work.floor.tiles.keys().filter(cell => not wet.has(cell)) + taped, taped.list()] {
    found = search(work, wet, kept, best.dry.size, tries) else continue
    goal = Work.from_floor(copy work.crate, found).floor
    mend = toward(goal, work.floor, wet)
    if passes(goal) and not mend.dry.any(cell => taped.has(cell)) { best = mend }
  }

  best
}

fn toward(goal: Floor, floor: Floor, wet: [Cell]) -> Mend {
  dry = floor.room.cells.filter(cell => {
    floor.tiles.get(cell) is some(pose) and not wet.has(cell) and goal.tiles.get(cell) != pose
  })

  Mend { goal, dry }
}

// `shape` is a position in the search's `shapes`.
data DryTile { triangle: Triangle, shape: Int }

// `lying` counts the dry tiles of each shape that the draft has neither laid nor moved a corner of.
type Search {
  draft: Draft,
  dry_at: List<List<DryTile>>,
  shapes: List<Tile>,
  lying: List<Int>,
  to_beat: Int,
  best: Relief? = none,
}

// A floor that has the `kept` tiles, and moves as few dry ones as can be found, if that's fewer
// than `to_beat`.
fn search(work: Work, wet: [Cell], kept: [Cell], to_beat: Int, tries: Int) -> Floor? {
  var draft = Draft(work, kept, kept)
  draft.allow_tries(tries)
  (corners, shapes) = (copy draft.relief.corners, work.crate.shapes())
  dry = work.floor.tiles.keys().filter(cell => not wet.has(cell)).map(cell => {
    shape = shapes.find(work.floor.tiles[cell].tile) else never
    DryTile { triangle: triangle_of(cell, corners), shape }
  })

  var state = Search {
    draft,
    dry_at: List.filled_by(corners.size, i => dry.filter(tile => tile.triangle.has(i))),
    lying: List.filled_by(shapes.size, i => dry.count(tile => tile.shape == i)),
    shapes,
    to_beat,
  }

  state.settle_from(0, 0)
  (try state.best).to_floor()
}

// Tries the ways to settle this corner and all later ones, when `moved` dry tiles have moved so
// far. The heights that are nearest to the player's go first.
fn Search.settle_from(edit self, corner: Int, moved: Int) {
  if moved + @shortfall() >= @to_beat { return }
  if corner == @draft.laid.size {
    @best = @draft.relief
    @to_beat = moved
    return
  }

  if not @draft.spend_try() { return }
  laid = @draft.laid[corner]
  in_place = @dry_at[corner].filter(tile => {
    tile.triangle.all(
      other => other >= corner or @draft.relief.heights[other] == @draft.laid[other]
    )
  })

  closed = in_place.filter(tile => tile.triangle.max() == corner)
  @try_height(corner, laid, closed, moved)
  if @draft.is_fixed[corner] { return }
  for step in 1..=greatest_height {
    if moved + in_place.size >= @to_beat { return }
    for height in [laid - step, laid + step] {
      if 0 <= height <= greatest_height {
        @try_height(corner, height, in_place, moved + in_place.size)
      }
    }
  }
}

// `decided` has the dry tiles that this height either lays again as they were, or moves.
fn Search.try_height(edit self, corner: Int, height: Int, decided: [DryTile], moved: Int) {
  if not @draft.settle(corner, height) { return }
  for tile in decided { @lying[tile.shape] -= 1 }
  @settle_from(corner + 1, moved)
  for tile in decided { @lying[tile.shape] += 1 }
  @draft.unsettle(corner)
}

// How many more dry tiles are sure to move, since the draft has used them somewhere else.
fn Search.shortfall(self) -> Int {
  var count = 0
  for i, tile in @shapes { count += max(0, @lying[i] - @draft.stock.count_of(tile)) }

  count
}
