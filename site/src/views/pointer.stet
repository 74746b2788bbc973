// What a mouse or a finger does on the floor, or on its way there from the crate.
import page
import vectors { vec2 }
import ../picture/aiming
import ../picture/camera { Camera, Pixel }
import ../rules/fitting { advise }
import ../rules/grid { Cell }
import ../rules/tile { Tile }
import ../rules/trickle { Place }
import ../state/game
import ../state/hand
import ../state/pouring
import ./shown

// These are in pixels.
const shortest_drag = 10.0
const wheel_per_spacer = 50.0

type Purpose = pour | lay | carry_from_floor | carry_from_crate
data Gesture { pointer_id: Int, start: Pixel, purpose: Purpose }

// Only the first pointer that goes down is followed, until it's let go.
var gesture: Gesture? = none
var wheel_travel = 0.0

pub fn press(event: PointerEvent) {
  if not can_begin(event) { return }
  if pouring.holds_jug {
    begin(event, :pour)
    pouring.start_pour()
  } else if cell_under(event) is some(cell) and game.floor.tiles.has(cell) {
    begin(event, :carry_from_floor)
    hand.use_on(cell)
  } else {
    begin(event, :lay)
  }

  move(event)
}

pub fn press_in_crate(event: PointerEvent, tile: Tile) {
  if not can_begin(event) or game.work.tiles_left(tile) == 0 { return }
  begin(event, :carry_from_crate)
  hand.pick(tile)
}

fn can_begin(event: PointerEvent) -> Bool { event.button == 0 and is_followed(event) }

fn is_followed(event: PointerEvent) -> Bool { @gesture is none or @gesture?.pointer_id == event.id }

fn begin(event: PointerEvent, purpose: Purpose) {
  @gesture = Gesture { pointer_id: event.id, start: vec2(event.client_x, event.client_y), purpose }
}

pub fn move(event: PointerEvent) {
  if not is_followed(event) { return }
  if not pouring.holds_jug {
    hand.hover(cell_under(event))
  } else if @gesture?.purpose == :pour {
    pouring.pour_at(place_under(event))
  }
}

pub fn release(event: PointerEvent) {
  ended = copy @gesture else return
  if ended.pointer_id != event.id { return }
  target = cell_under(event)
  has_moved = (vec2(event.client_x, event.client_y) - ended.start).length() >= shortest_drag
  match (ended.purpose, target) {
    (:lay, some(cell)) => tap(cell)
    (:carry_from_floor | :carry_from_crate, some(cell)) if has_moved => drop_on(cell)
    (:carry_from_floor, none) if has_moved => hand.put_back()
    else => {}
  }

  if ended.purpose == :lay { hand.note_tap(target) }
  cancel()
}

// A tap lays the held tile, or turns it if that's what it needs.
fn tap(cell: Cell) {
  drop_on(cell)
  if hand.offer is some((gap, pose)) and gap == cell and advise(game.work, gap, pose) == :turn {
    hand.turn()
  }
}

fn drop_on(cell: Cell) {
  if game.floor.is_gap(cell) { hand.use_on(cell) }
}

pub fn interrupt(event: PointerEvent) {
  if is_followed(event) { cancel() }
}

fn cancel() {
  @gesture = none
  pouring.pour_at(none)
  hand.hover(none)
}

// A button that's let go in another window is never reported.
task cancel_on_blur {
  loop {
    await Window.wait_for(["blur"])
    cancel()
  }
}

pub fn right_click(event: PointerEvent) {
  event.prevent_default()
  event.stop_propagation()
  hand.turn()
}

// A right click goes to wherever the drag began, and not to the floor that it's over. A finger that
// rests on the crate asks for a menu too, and means no turn by it.
pub fn right_click_in_drag(event: PointerEvent) {
  if @gesture is not none and not event.touch { right_click(event) }
}

// A trackpad sends many small turns, so they're added up.
pub fn turn_wheel(event: PointerEvent) {
  if hand.held is none or event.ctrl { return }
  event.prevent_default()
  @wheel_travel += event.dy
  if @wheel_travel.abs() < wheel_per_spacer { return }
  hand.add_spacers(if @wheel_travel < 0.0 { 1 } else { -1 })
  @wheel_travel = 0.0
}

fn locate(event: PointerEvent) -> (Camera, Pixel) {
  box = page.rect("#floor") else never
  camera = Camera.fitting(game.floor.room, box.width, box.height)
  (camera, vec2(event.client_x - box.x, event.client_y - box.y))
}

fn cell_under(event: PointerEvent) -> Cell? {
  (camera, pixel) = locate(event)
  aiming.chosen_cell(shown.floor_scene, camera, pixel)
}

fn place_under(event: PointerEvent) -> Place? {
  (camera, pixel) = locate(event)
  camera.place_at(game.floor, pixel)
}
