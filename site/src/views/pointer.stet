// What a mouse or a finger does on the floor.
import page
import vectors { vec2 }
import ../picture/camera { Camera, Pixel }
import ../rules/grid { Cell }
import ../rules/trickle { Place }
import ../state/game
import ../state/hand
import ../state/pouring

// Only the first pointer that goes down is followed, until it's let go.
var pressed_by: Int? = none

pub fn press(event: PointerEvent) {
  if event.button != 0 or @pressed_by is not none { return }
  @pressed_by = event.id
  move(event)
}

pub fn move(event: PointerEvent) {
  if not pouring.holds_jug {
    hand.hover(cell_under(event))
  } else if @pressed_by == event.id {
    pouring.pour_at(place_under(event))
  }
}

pub fn release(event: PointerEvent) {
  if @pressed_by != event.id { return }
  cancel()
  if not pouring.holds_jug and cell_under(event) is some(cell) { hand.use_on(cell) }
}

pub fn cancel() {
  @pressed_by = none
  pouring.pour_at(none)
  hand.hover(none)
}

// A button that's let go in another window is never reported.
task cancel_on_blur {
  loop {
    await Window.wait_for(["blur"])
    cancel()
  }
}

fn locate(event: PointerEvent) -> (Camera, Pixel) {
  box = page.rect("#floor") else never
  camera = Camera.fitting(game.work.floor.room, box.width, box.height)
  (camera, vec2(event.client_x - box.x, event.client_y - box.y))
}

fn cell_under(event: PointerEvent) -> Cell? {
  (camera, pixel) = locate(event)
  camera.cell_at(game.work.floor, pixel)
}

fn place_under(event: PointerEvent) -> Place? {
  (camera, pixel) = locate(event)
  camera.place_at(game.work.floor, pixel)
}
