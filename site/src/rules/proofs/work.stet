// The lemmas for work.stet.
part of work

// Someone who has laid part of a floor from its crate isn't refused any of the rest.
proof fn rest_can_be_laid(work: Work, whole: Floor, next: Cell) {
  require comes_from(work.crate, whole) and whole.tiles.has(next) and not work.floor.tiles.has(next)
  require every cell, pose in work.floor.tiles { whole.tiles.get(cell) == pose }
  claim whole.tiles.get(next) is some(pose) and work.refusal(next, pose) is none

  (floor, pose) = (work.floor, whole.tiles[next])
  laid = SpecMap.of(floor.tiles).with_entry(next, pose)
  part_uses_less(laid, SpecMap.of(whole.tiles), pose.tile)
  prove floor.first_step(next, pose) is none
  prove spacers_in(laid) == floor.spacers() + pose.spacers
  prove count_in(laid, pose.tile) == floor.count_of(pose.tile) + 1
  prove work.spacers_left() >= pose.spacers
  prove work.tiles_left(pose.tile) > 0
}

// Some of a floor's tiles have no more spacers, and no more of any shape, than all of them.
proof fn part_uses_less(part: SpecMap<Cell, Pose>, whole: SpecMap<Cell, Pose>, tile: Tile) {
  require every cell: Cell {
    if part.has(cell) { whole.get(cell) == part.get(cell) }
  }

  claim spacers_in(part) <= spacers_in(whole) and count_in(part, tile) <= count_in(whole, tile)
  decreases part.size()

  if part.entry_list().first() is some(entry) {
    part_uses_less(part.without(entry.key), whole.without(entry.key), tile)
  }
}

spec fn spacers_in(tiles: SpecMap<Cell, Pose>) -> Int {
  tiles.entry_list().sum(entry => Int(entry.value.spacers))
}

spec fn count_in(tiles: SpecMap<Cell, Pose>, tile: Tile) -> Int {
  tiles.entry_list().count(entry => entry.value.tile == tile)
}
