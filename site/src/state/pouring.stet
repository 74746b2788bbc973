// The jug of dye, the flood test, and what they've shown about the floor as it is now.
import ../rules/dot_search
import ../rules/drainage
import ../rules/dye { Dye }
import ../rules/grid { Cell }
import ../rules/trickle { Place }
import ../rules/verdict { FloodPhase, judge }
import ./game
import ./hand
import ./hints
import ./saving
import ./sound

const seconds_between_drops = 0.02
const jug_scatter = 0.16

pub var holds_jug = false
pub var dye: Dye? = none
var phase = FloodPhase.untried

// This is worked out from the floor as it stands, so a pass can't outlast the floor that earned it.
pub live flood = judge(game.floor, @phase)

// Where the jug is being emptied.
var spout: Place? = none

// Each press of the jug is one pour, however far it's dragged.
var pours = 0

pub live can_pour = not game.floor.tiles.is_empty()
pub live puddles = @dye?.full_puddles() else []

// The tiles that need another try. A taped tile is never to blame, even if it's wet.
pub live wet_cells =
  Set.of(@puddles.flat_map(puddle => puddle.cells)).keys().filter(cell => not game.taped.has(cell))

// The dry tiles that have to come up too, once a flood has failed a complete floor.
pub var dry_cells: List<Cell> = []

live is_flowing = @spout is not none or (@dye?.is_moving() else false)

pub fn take_jug() {
  if not @can_pour { return }
  hand.put_back()
  hints.dismiss()
  @holds_jug = true
}

pub fn put_jug_down() {
  @holds_jug = false
  @spout = none
}

pub fn toggle_jug() {
  if @holds_jug { put_jug_down() } else { take_jug() }
}

pub fn start_pour() { @pours += 1 }

// The jug goes on pouring at this place until it's given another, or none.
pub fn pour_at(place: Place?) {
  is_starting = @spout is none
  @spout = place

  // Even the quickest click makes a splash that can be seen.
  if is_starting {
    for _ in 0..8 { drip() }
  }
}

fn drip() {
  place = @spout else return
  if @dye is none { @dye = Dye(game.floor) }
  if edit @dye is some(dye) { dye.drip(place, jug_scatter, pour: @pours) }
}

pub fn start_flood() {
  if @flood == :running or not @can_pour { return }
  hand.put_back()
  hints.dismiss()
  mop_up()
  var fresh = Dye(game.floor)
  fresh.flood()
  @dye = fresh
  @phase = :running
}

// What the dye has shown stops being true as soon as a tile is moved.
pub fn mop_up() {
  put_jug_down()
  @dye = none
  @dry_cells = []
  @phase = :untried
}

task flow {
  run while @is_flowing or @flood == :running

  var last_frame = await Window.next_frame(), seconds_since_drop = 0.0
  loop {
    now = await Window.next_frame()

    // A hidden tab gets no frames, so a long gap counts as a short one.
    seconds = min(now - last_frame, 250.0) / 1000.0
    last_frame = now
    seconds_since_drop += seconds
    while seconds_since_drop > seconds_between_drops {
      seconds_since_drop -= seconds_between_drops
      drip()
    }

    advance(if Window.matches_media("(prefers-reduced-motion: reduce)") { 60.0 } else { seconds })
  }
}

fn advance(seconds: F64) {
  if edit @dye is some(dye) { dye.advance(seconds) }
  if @flood == :running and not @is_flowing { give_verdict() }
}

fn give_verdict() {
  @phase = :over
  if drainage.passes(game.floor) {
    saving.save_pass(game.puzzle)
    sound.chime()
  } else if game.floor.is_covered() {
    mend = dot_search.find(game.work, @wet_cells, game.taped)
    @dry_cells = mend.dry
    hints.aim_for(mend.goal)
  }
}

task patter {
  run while @is_flowing

  loop {
    // Waiting for a frame keeps a hidden tab quiet.
    _ = await Window.next_frame()
    sound.drip()
    await sleep(Duration.from_ms(60 + Random.below(120)))
  }
}
