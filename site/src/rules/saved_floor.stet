// A floor as it's saved, which is its crate's number and the heights of its tiles.
import json { Json }
import ./floor { Floor }
import ./grid { Cell }
import ./tile { Pose }

pub data SavedFloor { crate_number: u32 = 0, tiles: List<SavedTile> }
SavedFloor is Json

pub data SavedTile { column: Int, row: Int, heights: [u8; 3] }
SavedTile is Json

pub fn SavedFloor.new(floor: Floor, crate_number: u32) -> SavedFloor {
  tiles = floor.tiles.map((cell, pose) => {
    [a, b, c] = pose.heights()
    SavedTile { column: cell.column, row: cell.row, heights: [u8(a), u8(b), u8(c)] }
  })

  SavedFloor { crate_number, tiles }
}

pub fn SavedFloor.poses(self) -> List<(Cell, Pose)> {
  @tiles.filter_map(tile => {
    [a, b, c] = tile.heights
    some((Cell { column: tile.column, row: tile.row }, try Pose.reaching([a, b, c])))
  })
}
