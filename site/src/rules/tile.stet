// Wedge-shaped tiles, and the ways that one can be turned and raised.

pub const steepest_rise = 3
pub const tallest_stack = 6
pub const greatest_height = steepest_rise + tallest_stack

pub type Rise = Int where 0 <= it <= steepest_rise
pub type Turns = Int where 0 <= it <= 2
pub type Stack = Int where 0 <= it <= tallest_stack

// Going clockwise, a tile's corners have the heights 0, `second` and `third`. Since `third` is
// never 0, no tile is flat, and there's only one way to write each shape.
pub data Tile { second: Rise, third: Rise } where third > 0

pub fn Tile.name(self) -> Text { "0-{@second}-{@third}" }
pub fn Tile.rise(self) -> Int { max(@second, @third) }

// A tile that has been turned clockwise by thirds of a circle, and raised by 1 for each spacer.
pub data Pose { tile: Tile, turns: Turns = 0, spacers: Stack = 0 }

// The heights of the corners, in the order of a cell's corners.
pub fn Pose.heights(self) -> [Int; 3] {
  claim every height in result { 0 <= height <= greatest_height }
  claim result[0] != result[1] or result[1] != result[2]

  // The tile keeps its own three heights in clockwise order, and each spacer adds 1 to all of them.
  spec own_heights = [0, @tile.second, @tile.third]
  claim every i in 0..3 { result[(i + @turns) % 3] == own_heights[i] + @spacers }

  first: Int = @spacers
  (second, third) = (first + @tile.second, first + @tile.third)
  match @turns {
    0 => [first, second, third]
    1 => [third, first, second]
    else => [second, third, first]
  }
}

pub fn Pose.turned(self) -> Pose {
  claim result.tile == @tile and result.spacers == @spacers
  claim every i in 0..3 { result.heights()[(i + 1) % 3] == @heights()[i] }

  Pose { ..self, turns: (@turns + 1) % 3 }
}

// The pose that puts a cell's corners at these heights, if any tile can.
pub fn Pose.reaching(heights: [Int; 3]) -> Pose? {
  claim if result is some(pose) {
    every i in 0..3 { pose.heights()[i] == heights[i] }
  }

  // No pose is missed, and no two have the same heights. A saved tile is only its heights.
  claim every pose: Pose {
    if pose.heights() == heights { result == pose }
  }

  lowest = min(heights[0], min(heights[1], heights[2]))
  for turns in 0..3 {
    second = try Rise.of(heights[(turns + 1) % 3] - lowest)
    third = try Rise.of(heights[(turns + 2) % 3] - lowest)
    if heights[turns] == lowest and third > 0 {
      return Pose { tile: Tile { second, third }, turns, spacers: try Stack.of(lowest) }
    }
  }

  none
}
