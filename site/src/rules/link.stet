// A floor as the text that follows the # in a link. Dashes separate the job's id, the crate's
// number, 1 if the crate has had help or else 0, the tiles, and a checksum of all that.
import crc
import ./crate { Crate }
import ./floor { Floor }
import ./grid { Cell }
import ./jobs { Job }
import ./puzzle { Puzzle }
import ./tile { Pose }
import ./work { Work }

part proofs/link

pub data Link { puzzle: Puzzle, work: Work, is_helped: Bool }

pub fn Link.text(self) -> Text {
  tiles = write_tiles(@work.floor)
  body = "{@puzzle.job.id}-{@puzzle.crate_number}-{Int(@is_helped)}-{tiles}"
  "{body}-{crc.crc32(0, body)}"
}

pub fn Link.read(text: Str) -> Link? {
  claim if result is some(link) { link.text() == text and is_from_game(link) }

  [job_id, number, help, tiles, _] = text.split('-').list() else return none
  job = try jobs.find(job_id)
  puzzle = Puzzle(job, crate_number: try u32.of(try number.to_int()))
  laid = try read_tiles(puzzle.start.floor.room.cells, tiles)
  link = Link { puzzle, work: Work.resume(puzzle.start.crate, laid), is_helped: help == "1" }

  // This catches a wrong checksum, and any tile that the rules refused.
  if link.text() == text { link } else { none }
}

// The puzzle is one of the jobs', and the floor has been laid from its crate.
spec fn is_from_game(link: Link) -> Bool {
  jobs.all.has(link.puzzle.job)
    and identical(link.puzzle, Puzzle(link.puzzle.job, crate_number: link.puzzle.crate_number))
    and identical(link.work.crate, link.puzzle.start.crate)
}

// A link gives back just the job, the crate, the floor and the help that it was written from.
pub proof fn opens_what_was_copied(link: Link) {
  claim if is_from_game(link) returns true and link.text() returns text {
    if Link.read(text) returns opened { opened == link }
  }

  each_part_is_read_back(link)
}

// Whether opening the link would take up tiles that the player has moved in this puzzle.
pub fn Link.replaces_moves(self, puzzle: Puzzle, work: Work) -> Bool {
  // Where there's no question, each tile that the player has moved is where they left it.
  claim if not result and puzzle.job == @puzzle.job {
    every cell: Cell {
      work.floor.tiles.get(cell) == puzzle.start.floor.tiles.get(cell)
        or (work.floor.tiles.get(cell) == @work.floor.tiles.get(cell)
          and puzzle.crate_number == @puzzle.crate_number)
    }
  }

  // There's no question about another job, an untouched floor, or the link's own crate and floor.
  claim if puzzle.job != @puzzle.job or work == puzzle.start { not result }
  claim if puzzle == @puzzle and work == @work { not result }

  puzzle.job == @puzzle.job
    and work != puzzle.start
    and (puzzle.crate_number != @puzzle.crate_number or work != @work)
}

// Each cell of the room has three digits, which are its tile's heights. No tile is flat, so 000 is
// a gap.
fn write_tiles(floor: Floor) -> Text {
  claim result.size == 3 * floor.room.cells.size and not result.bytes.has('-')
  claim every i, cell in floor.room.cells { heights_at(result, i) == heights_in(floor, cell) }

  var digits = ""
  for at, cell in floor.room.cells {
    invariant digits.size == 3 * at and not digits.bytes.has('-')

    for height in heights_in(floor, cell) { digits.push('0' + u8(height)) }
  }

  digits
}

fn heights_in(floor: Floor, cell: Cell) -> [Int; 3] {
  floor.tiles.get(cell)?.heights() else [0, 0, 0]
}

fn read_tiles(cells: [Cell], digits: Str) -> List<(Cell, Pose)>? {
  claim (result is none) == (digits.size != 3 * cells.size)
  claim if result is some(laid) {
    every tile: (Cell, Pose) {
      laid.has(tile)
        == any i, cell in cells { cell == tile.0 and heights_at(digits, i) == tile.1.heights() }
    }
  }

  if digits.size != 3 * cells.size { return none }
  var laid = List<(Cell, Pose)>()
  for at, cell in cells {
    if Pose.reaching(heights_at(digits, at)) is some(pose) { laid.push((cell, pose)) }
  }

  laid
}

fn heights_at(digits: Str, i: Int) -> [Int; 3] {
  [Int(digits[3 * i]) - '0', Int(digits[3 * i + 1]) - '0', Int(digits[3 * i + 2]) - '0']
}
