// The lemmas for work.stet.
part of work

// Some of a floor's tiles have no more spacers, and no more of any shape, than all of them.
proof fn part_uses_less(part: SpecMap<Cell, Pose>, whole: SpecMap<Cell, Pose>, tile: Tile) {
  require every cell: Cell {
    if part.has(cell) { whole.get(cell) == part.get(cell) }
  }

  claim spacers_in(part) <= spacers_in(whole) and count_in(part, tile) <= count_in(whole, tile)
  decreases part.size()

  if part.entry_list().first() is some(entry) {
    part_uses_less(part.without(entry.key), whole.without(entry.key), tile)
  }
}

spec fn spacers_in(tiles: SpecMap<Cell, Pose>) -> Int {
  tiles.entry_list().sum(entry => Int(entry.value.spacers))
}

spec fn count_in(tiles: SpecMap<Cell, Pose>, tile: Tile) -> Int {
  tiles.entry_list().count(entry => entry.value.tile == tile)
}
