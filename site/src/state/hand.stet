// The tile that the player is holding, and the cell that they're aiming at.
import storage
import ../rules/fitting
import ../rules/grid { Cell }
import ../rules/tile { Pose, Stack, Tile }
import ./game
import ./pouring
import ./sound

// A held tile and its spacers still count as being in the crate.
pub var held: Pose? = none

// The advice about a held tile is only proved right if the crate has one.
tested claim if @held is some(pose) { game.work.tiles_left(pose.tile) > 0 }

live spacer_choice = storage.slot("matches_spacers", false)
pub live matches_spacers = @spacer_choice.value

// The cursor stays where it was last put, so a held tile waits there while the mouse is away.
var cursor: Cell? = none
var hovered: Cell? = none
var is_using_keys = false

// A finger can't hover, so a gap that an empty hand has tapped stays aimed at.
var tapped: Cell? = none

pub live aim = if @is_using_keys { @cursor } else { @hovered else @tapped }

// The held tile, and the gap that it's over.
pub live offer = find_offer()

// The cell that's read out, and that the keys act on or move from.
pub live target = @offer?.0 else @aim

// The tiles that can go in the gap that an empty hand is aiming at.
pub live choices = find_choices()

// The gaps where the held tile can go.
pub live openings = @held.map(pose => fitting.gaps_for(game.work, pose.tile)) else []

fn find_choices() -> List<Tile>? {
  cell = try @aim
  if @held is not none or pouring.holds_jug or not game.floor.is_gap(cell) { return none }
  fitting.tiles_for(game.work, cell)
}

fn find_offer() -> (Cell, Pose)? {
  cells = [@hovered, @cursor].filter_map(cell => cell)
  (try cells.first_where(cell => game.floor.is_gap(cell)), try @held)
}

pub fn pick(tile: Tile) {
  if game.work.tiles_left(tile) == 0 or @held?.tile == tile { return }
  pouring.put_jug_down()
  @held = Pose { tile }
  @tapped = none
  floor = game.floor
  if not (@cursor is some(cell) and floor.is_gap(cell)) {
    @cursor = fitting.next_gap(floor, @cursor else floor.room.cells[0])
  }

  match_spacers()
}

pub fn pick_next() {
  shapes = game.work.crate.shapes().filter(tile => game.work.tiles_left(tile) > 0)
  if shapes.is_empty() { return }
  after = shapes.find_where(tile => @held?.tile == tile) else (shapes.size - 1)
  pick(shapes[(after + 1) % shapes.size])
}

pub fn hold_over(cell: Cell, pose: Pose) {
  @held = pose
  move_to(cell)
}

pub fn put_back() {
  @held = none
  @tapped = none
}

pub fn turn() {
  @held = @held.map(pose => pose.turned())
  match_spacers()
}

pub fn add_spacers(count: Int) {
  pose = @held else return
  spacers = Stack.of(pose.spacers + count) else return
  @held = Pose { ..pose, spacers }
}

pub fn set_matches_spacers(is_on: Bool) {
  @spacer_choice.set(is_on)
  match_spacers()
}

fn match_spacers() {
  if not @matches_spacers { return }
  (cell, pose) = @offer else return
  spacers = fitting.flush_stack(game.floor, cell, pose) else return
  @held = Pose { ..pose, spacers }
}

pub fn hover(cell: Cell?) {
  if cell == @hovered { return }
  @hovered = cell
  @is_using_keys = false
  match_spacers()
}

pub fn note_tap(cell: Cell?) {
  @tapped = if @held is none and cell is some(gap) and game.floor.is_gap(gap) { gap } else { none }
}

pub fn forget_aim() {
  @cursor = none
  @hovered = none
}

pub fn move_to(cell: Cell) {
  @cursor = cell
  @hovered = none
  @tapped = none
  match_spacers()
}

// Shows the cursor at the target, or else where it was last put.
pub fn show_cursor() -> Cell {
  cell = copy (@target else @cursor else game.floor.room.cells[0])
  @is_using_keys = true
  move_to(cell)
  cell
}

// Dye can only be poured on a tile, so the cursor goes to the nearest one.
pub fn aim_jug() {
  from = show_cursor().center()
  move_to(game.floor.tiles.keys().min_by(cell => (cell.center() - from).length()) else return)
}

// Moves the cursor to the next cell along its row, or to the nearest in the next row.
pub fn step(columns: Int, rows: Int) {
  is_first_step = @target is none and @cursor is none
  from = show_cursor()
  if is_first_step { return }
  ahead = game.floor.room.cells.filter(cell => {
    cell.row == from.row + rows and (columns == 0 or (cell.column - from.column) * columns > 0)
  })

  move_to(ahead.min_by(cell => (cell.column - from.column).abs()) else from)
}

// Picks up the tile that's in this cell, or lays the held one there if it fits.
pub fn use_on(cell: Cell) {
  move_to(cell)
  if copy game.floor.tiles.get(cell) is some(laid) {
    game.lift([cell])
    @held = laid
  } else if copy @held is some(pose) {
    if game.work.refusal(cell, pose) is not none { return sound.thud() }
    game.lay(cell, pose)
    sound.clink()
  }
}
