// The lemmas for work.stet.
part of work

// Someone who has laid part of a floor from its crate isn't refused any of the rest.
proof fn rest_can_be_laid(work: Work, whole: Floor, next: Cell) {
  require comes_from(work.crate, whole) and whole.tiles.has(next) and not work.floor.tiles.has(next)
  require work.floor.is_part_of(whole)
  claim whole.tiles.get(next) is some(pose) and work.refusal(next, pose) is none

  (floor, pose) = (work.floor, whole.tiles[next])
  laid = SpecMap.of(floor.tiles).with_entry(next, pose)
  part_uses_less(laid, SpecMap.of(whole.tiles), pose.tile)
  prove floor.first_step(next, pose) is none
  prove spacers_in(laid) == floor.spacers() + pose.spacers
  prove count_in(laid, pose.tile) == floor.count_of(pose.tile) + 1
  prove work.spacers_left() >= pose.spacers
  prove work.tiles_left(pose.tile) > 0
}

// Some of a floor's tiles have no more spacers, and no more of any shape, than all of them.
proof fn part_uses_less(part: SpecMap<Cell, Pose>, whole: SpecMap<Cell, Pose>, tile: Tile) {
  require every cell: Cell {
    if part.has(cell) { whole.get(cell) == part.get(cell) }
  }

  claim spacers_in(part) <= spacers_in(whole) and count_in(part, tile) <= count_in(whole, tile)
  decreases part.size()

  if part.entry_list().first() is some(entry) {
    part_uses_less(part.without(entry.key), whole.without(entry.key), tile)
  }
}

// Poses that lie in different cells of a floor have no more spacers, or tiles of a shape, than it.
pub proof fn some_use_less(cells: [Cell], poses: [Pose?], whole: Floor, tile: Tile) {
  require cells.size == poses.size
  require every i in 0..cells.size {
    every j in 0..i { cells[i] != cells[j] }
  }

  require every i, pose in poses { pose is none or whole.tiles.get(cells[i]) == pose }
  claim poses.sum(pose => Int(pose?.spacers else 0)) <= whole.spacers()
  claim poses.count(pose => pose?.tile == tile) <= whole.count_of(tile)

  listed_use_less(cells, poses, SpecMap.of(whole.tiles), tile)
}

proof fn listed_use_less(cells: [Cell], poses: [Pose?], whole: SpecMap<Cell, Pose>, tile: Tile) {
  require cells.size == poses.size
  require every i in 0..cells.size {
    every j in 0..i { cells[i] != cells[j] }
  }

  require every i, pose in poses { pose is none or whole.get(cells[i]) == pose }
  claim poses.sum(pose => Int(pose?.spacers else 0)) <= spacers_in(whole)
  claim poses.count(pose => pose?.tile == tile) <= count_in(whole, tile)
  decreases cells.size

  if cells.size > 0 {
    last = cells.size - 1
    listed_use_less(cells[..last], poses[..last], whole.without(cells[last]), tile)
  }
}

spec fn spacers_in(tiles: SpecMap<Cell, Pose>) -> Int {
  tiles.entry_list().sum(entry => Int(entry.value.spacers))
}

spec fn count_in(tiles: SpecMap<Cell, Pose>, tile: Tile) -> Int {
  tiles.entry_list().count(entry => entry.value.tile == tile)
}
