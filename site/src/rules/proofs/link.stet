// The lemmas for link.stet.
part of link

proof fn each_part_is_read_back(link: Link) {
  claim if is_from_game(link) returns true and link.text() returns text {
    if Link.read(text) returns opened { opened == link }
  }

  if is_from_game(link) returns true and link.text() returns text {
    job_is_found(link.puzzle.job)
    has_five_parts(link)
    floor_is_read_back(link.work, link.puzzle.start.crate)
    laid = read_tiles(link.work.floor.room.cells, write_tiles(link.work.floor)) else never
    order_is_ignored(Link { ..link, work: Work.resume(link.puzzle.start.crate, laid) }, link)
    parts = text.split('-').list()
    prove parts.size == 5
    prove parts[0] == link.puzzle.job.id
    prove jobs.find(parts[0]) == link.puzzle.job
    prove parts[1].to_int() == Int(link.puzzle.crate_number)
    prove (parts[2] == "1") == link.is_helped
    prove parts[3] == write_tiles(link.work.floor)
    prove read_tiles(link.puzzle.start.floor.room.cells, parts[3]) == laid
    prove if Link.read(text) returns again { again is not none }
    prove if Link.read(text) returns again { again == link }
  }
}

proof fn job_is_found(job: Job) {
  require jobs.all.has(job)
  claim jobs.find(job.id) == job and not job.id.bytes.has('-')
}

proof fn has_five_parts(link: Link) {
  require not link.puzzle.job.id.bytes.has('-')

  spec parts = link.text().bytes.parts('-')
  claim parts.size == 5 and parts[0] == link.puzzle.job.id.bytes
  claim parts[1] == signed_decimal(link.puzzle.crate_number)
  claim parts[2] == signed_decimal(Int(link.is_helped))
  claim parts[3] == write_tiles(link.work.floor).bytes
}

proof fn floor_is_read_back(work: Work, crate: Crate) {
  require identical(crate, work.crate)
  claim read_tiles(work.floor.room.cells, write_tiles(work.floor)) is some(laid)
    and Work.resume(crate, laid) == work

  (floor, digits) = (work.floor, write_tiles(work.floor))
  found = read_tiles(floor.room.cells, digits) else never
  prove every tile in found { floor.tiles.get(tile.0) == tile.1 } by {
    heights_tell_poses_apart(floor, tile.0, tile.1)
  }

  prove every cell, pose in floor.tiles { found.has((cell, pose)) }
  again = Work.resume(crate, found)
  prove again.floor.is_part_of(floor)
}

// No two poses have the same heights, and none has those of a gap.
proof fn heights_tell_poses_apart(floor: Floor, cell: Cell, pose: Pose) {
  claim (heights_in(floor, cell) == pose.heights()) == (floor.tiles.get(cell) == pose)
}

// The order in which the tiles were laid makes no difference.
proof fn order_is_ignored(a: Link, b: Link) {
  require a == b
  claim a.text() == b.text()

  (first, second) = (write_tiles(a.work.floor), write_tiles(b.work.floor))
  prove every at in 0..first.size { first[at] == second[at] } by {
    prove heights_at(first, at / 3) == heights_at(second, at / 3)
  }
}
