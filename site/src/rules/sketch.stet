// Reads a floor from a sketch of its corners, which is how the jobs and the tests write them.
//
//      1 2
//     1 0 1
//      . 1
//
// A digit is a corner's height, and the first 0 is the drain. Any three corners that make a cell
// are part of the room. The cells around a dot are left as gaps.
import ./floor { Floor }
import ./grid { Corner, Room }

pub fn read(sketch: Str) -> Floor {
  marks = read_marks(sketch)
  var heights = Map<Corner, Int>()
  for corner, mark in marks {
    if mark.to_digit(10) is some(height) { heights[corner] = height }
  }

  cells = Set.of(marks.keys().flat_map(corner => corner.cells()))
    .keys()
    .filter(cell => cell.corners().all(corner => marks.has(corner)))
    .sorted_by(cell => (cell.row, cell.column))
  drain = heights.keys().first_where(corner => heights.get(corner) == 0)
    else panic("the sketch has no drain")

  Floor.from_heights(Room { cells, drain }, heights) else panic("the sketch has an impossible tile")
}

fn read_marks(sketch: Str) -> Map<Corner, u8> {
  // A corner's x and y add up to an even number, so the whole sketch may have to move over by one.
  shift = (sketch.bytes.find_where(mark => mark != ' ') else 0) % 2
  var marks = Map<Corner, u8>()
  for y, line in sketch.lines() {
    for x, mark in line.bytes {
      if mark != ' ' { marks[Corner { x: x + shift, y }] = mark }
    }
  }

  marks
}
