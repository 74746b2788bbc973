// A floor as the text that follows the # in a link. Dashes separate the job's id, the crate's
// number, 1 if the crate has had help or else 0, the tiles, and a checksum of all that.
import crc
import ./floor { Floor }
import ./grid { Cell }
import ./jobs
import ./puzzle { Puzzle }
import ./tile { Pose }
import ./work { Work }

pub data Link { puzzle: Puzzle, work: Work, is_helped: Bool }

pub fn Link.text(self) -> Text {
  tiles = write_tiles(@work.floor)
  body = "{@puzzle.job.id}-{@puzzle.crate_number}-{Int(@is_helped)}-{tiles}"
  "{body}-{crc.crc32(0, body)}"
}

pub fn Link.read(text: Str) -> Link? {
  [job_id, number, help, tiles, _] = text.split('-').list() else return none
  job = try jobs.all.first_where(job => job.id == job_id)
  puzzle = Puzzle(job, crate_number: try u32.of(try number.to_int()))
  laid = try read_tiles(puzzle.start.floor.room.cells, tiles)
  link = Link { puzzle, work: Work.resume(puzzle.start.crate, laid), is_helped: help == "1" }

  // This catches a wrong checksum, and any tile that the rules refused.
  if link.text() == text { link } else { none }
}

// Whether opening the link would take up tiles that the player has moved in this puzzle.
pub fn Link.replaces_moves(self, puzzle: Puzzle, work: Work) -> Bool {
  puzzle.job == @puzzle.job
    and work != puzzle.start
    and (puzzle.crate_number != @puzzle.crate_number or work != @work)
}

// Each cell of the room has three digits, which are its tile's heights. No tile is flat, so 000 is
// a gap.
fn write_tiles(floor: Floor) -> Text {
  var digits = ""
  for cell in floor.room.cells {
    for height in floor.tiles.get(cell)?.heights() else [0, 0, 0] { digits.push('0' + u8(height)) }
  }

  digits
}

fn read_tiles(cells: [Cell], digits: Str) -> List<(Cell, Pose)>? {
  if digits.size != 3 * cells.size { return none }
  var laid = List<(Cell, Pose)>()
  for i, cell in cells {
    if Pose.reaching(heights_at(digits, 3 * i)) is some(pose) { laid.push((cell, pose)) }
  }

  laid
}

fn heights_at(digits: Str, at: Int) -> [Int; 3] {
  [Int(digits[at]) - '0', Int(digits[at + 1]) - '0', Int(digits[at + 2]) - '0']
}
