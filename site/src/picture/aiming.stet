// Finds the tile or the gap that someone means by pointing at the picture.
import ../rules/grid { Cell }
import ./camera { Camera, Pixel, top_face }
import ./chalk_marks { mouth }
import ./scene { Scene }
import ./tiles

// The middle of a mark reaches as far as a cross's arms, which is this share of a tile's side.
const middle_reach = 0.15

// An outline, with the width of its line, takes up this share of its gap's mouth.
const outline_reach = 0.8

// Chalk is drawn over everything else, so the middle of a mark comes first.
pub fn cell_at(scene: Scene, camera: Camera, pixel: Pixel) -> Cell? {
  if mark_near(scene, camera, pixel) is some(marked) { return marked }
  found = outline_around(scene, camera, pixel) else camera.cell_at(scene.floor, pixel)

  // A held tile hides whatever is behind it, just as a laid one does.
  (gap, pose) = scene.offer else return found
  is_on_held_tile = camera.place_in(gap, top_face(gap, pose), pixel) is not none
  if is_on_held_tile and (found?.row else gap.row) <= gap.row { gap } else { found }
}

// Pointing at a mark brings the held tile there, which lifts the mark away from the pointer. So the
// middle of the mouth goes on counting too.
fn mark_near(scene: Scene, camera: Camera, pixel: Pixel) -> Cell? {
  distances = (scene.crossed + scene.outlined).flat_map(gap => {
    [scene.face_to_chalk(gap), mouth(scene.floor, gap)].map(face => {
      (gap, (camera.project(tiles.middle(face)) - pixel).length())
    })
  })

  (nearest, distance) = try distances.min_by(found => found.1)
  if distance <= middle_reach * camera.scale { nearest } else { none }
}

fn outline_around(scene: Scene, camera: Camera, pixel: Pixel) -> Cell? {
  scene.outlined.first_where(gap => {
    camera.place_in(gap, tiles.shrunk(mouth(scene.floor, gap), outline_reach), pixel) is not none
  })
}
