// Finds the tile or the gap that someone means by pointing at the picture.
import ../rules/grid { Cell }
import ./camera { Camera, Pixel, top_face }
import ./chalk_marks { middle_reach, mouth, outline_reach }
import ./scene { Scene }
import ./tiles

// The cell that a press here would act on. Chalk is drawn over everything else, so the middle of a
// mark comes first, and what the camera sees comes last.
pub fn chosen_cell(scene: Scene, camera: Camera, pixel: Pixel) -> Cell? {
  if mark_near(scene, camera, pixel) is some(marked) { return marked }
  found = outline_around(scene, camera, pixel) else camera.cell_in_sight(scene.floor, pixel)

  // A held tile hides whatever is behind it, just as a laid one does.
  (gap, pose) = scene.offer else return found
  is_on_held_tile = camera.place_in(gap, top_face(gap, pose), pixel) is not none
  if is_on_held_tile and (found?.row else gap.row) <= gap.row { gap } else { found }
}

// Pointing at a mark brings the held tile there, which lifts the mark away from the pointer. So the
// middle of the mouth goes on counting too.
fn mark_near(scene: Scene, camera: Camera, pixel: Pixel) -> Cell? {
  distances = (scene.crossed + scene.outlined).flat_map(gap => {
    [scene.face_to_chalk(gap), mouth(scene.floor, gap)].map(face => {
      (gap, (camera.project(tiles.middle(face)) - pixel).length())
    })
  })

  (nearest, distance) = try distances.min_by(found => found.1)
  if distance <= middle_reach * camera.scale { nearest } else { none }
}

fn outline_around(scene: Scene, camera: Camera, pixel: Pixel) -> Cell? {
  scene.outlined.first_where(gap => {
    camera.place_in(gap, tiles.shrunk(mouth(scene.floor, gap), outline_reach), pixel) is not none
  })
}
