// A slow model of the puddles. It knows only corners and edges, and shares no code with the real
// search or its spots.
import ./floor { Floor }
import ./grid { Cell, Corner }

pub data PlainPuddle { bottom: Int, level: Int, cells: Set<Cell>, lip: Set<Corner> = Set() }

// The `outlets` are the drain, and the corners of the gaps.
data Terrain { cells: List<Cell>, heights: Map<Corner, Int>, outlets: List<Corner> }

pub fn find(floor: Floor) -> List<PlainPuddle> {
  outlets = floor.gaps().flat_map(gap => gap.corners()) + [floor.room.drain]
  var terrain = Terrain { cells: floor.tiles.keys(), heights: Map(), outlets }
  for cell, pose in floor.tiles {
    for i, corner in cell.corners() { terrain.heights[corner] = pose.heights()[i] }
  }

  var puddles = List<PlainPuddle>()
  for patch in terrain.dips() + terrain.gutters(floor.gaps()) { join(edit puddles, patch) }
  for edit puddle in puddles {
    // A corner is part of the lip if dye would still spill there, were all the others dammed.
    rim = puddle.cells.keys().flat_map(cell => cell.corners())
    puddle.lip = Set.of(rim.filter(corner => terrain.spills(corner, puddle.level, dams: rim)))
  }

  puddles.sorted_by(puddle => puddle.cells.keys().map(cell => (cell.row, cell.column)).sorted())
}

// Patches of dye that wet the same tile make one puddle.
fn join(edit puddles: List<PlainPuddle>, take patch: PlainPuddle) {
  for other in replace(edit puddles, []) {
    if other.cells.keys().any(cell => patch.cells.has(cell)) {
      for cell in other.cells { patch.cells.add(cell) }
      patch.bottom = min(patch.bottom, other.bottom)
    } else {
      puddles.push(other)
    }
  }

  puddles.push(patch)
}

// The corners that are under dye, or that have no lower neighbor.
fn Terrain.dips(self) -> List<PlainPuddle> {
  var patches = List<PlainPuddle>()
  for corner, bottom in @heights {
    var level = bottom
    while not @spills(corner, level) { level += 1 }
    cells = @cells_at([corner])
    if level > bottom or not (@outlets.has(corner) or @go_below(cells, bottom)) {
      patches.push(PlainPuddle { bottom, level, cells: Set.of(cells) })
    }
  }

  patches
}

// The level edges that have no gap and no lower corner on either side, and aren't under a dip's
// dye.
fn Terrain.gutters(self, gaps: [Cell]) -> List<PlainPuddle> {
  var patches = List<PlainPuddle>()
  for cell in @cells {
    [a, b, c] = cell.corners()
    for (from, to) in [(a, b), (b, c), (c, a)] {
      (level, cells) = (@heights[from], @cells_at([from, to]))
      if @heights[to] != level or @go_below(cells, level) or not @spills(from, level) { continue }
      if gaps.any(gap => gap.corners().has(from) and gap.corners().has(to)) { continue }
      patches.push(PlainPuddle { bottom: level, level, cells: Set.of(cells) })
    }
  }

  patches
}

fn Terrain.cells_at(self, corners: [Corner]) -> List<Cell> {
  @cells.filter(cell => corners.all(corner => cell.corners().has(corner)))
}

fn Terrain.go_below(self, cells: [Cell], height: Int) -> Bool {
  cells.any(cell => cell.corners().any(corner => @heights[corner] < height))
}

// Whether dye at this level gets from `start` to an outlet, without going on to any of the `dams`.
fn Terrain.spills(self, start: Corner, level: Int, dams: [Corner] = []) -> Bool {
  var seen = Set.of(dams + [start]), waiting = [start].list()
  while waiting.pop() is some(corner) {
    if @heights[corner] > level { continue }
    if @outlets.has(corner) { return true }
    for next in @cells_at([corner]).flat_map(cell => cell.corners()) {
      if not seen.has(next) { waiting.push(next) }
      seen.add(next)
    }
  }

  false
}
