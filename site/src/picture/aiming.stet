// Finds the tile or the gap that someone means by pointing at the picture.
import ../rules/grid { Cell }
import ./camera { Camera, Pixel, top_face }
import ./scene { Scene }

// A held tile hides whatever is behind it, just as a laid one does.
pub fn cell_at(scene: Scene, camera: Camera, pixel: Pixel) -> Cell? {
  found = camera.cell_at(scene.floor, pixel)
  (gap, pose) = scene.offer else return found
  is_on_held_tile = camera.place_in(gap, top_face(gap, pose), pixel) is not none
  if is_on_held_tile and (found?.row else gap.row) <= gap.row { gap } else { found }
}
