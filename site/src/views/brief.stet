// The job's title and story, the choice of crate, and the link to this floor.
import browser
import icons { Icon }
import widgets/dialog
import ../state/game
import ../state/sharing

pub view Brief() {
  <header class="brief">
    <h2>{game.job.title}</h2>
    <div class="choices">
      if game.crate_number != 0 {
        <button class="ghost small" on.click={swap_crate(:first)}>"First crate"</button>
      }
      <button class="ghost small" on.click={swap_crate(:new)}>
        <Icon name={icons.package_open}/>"New crate"
      </button>
      <button class="ghost small" on.click={sharing.copy_link()}>
        <Icon name={icons.link}/>"Copy link"
      </button>
    </div>
    <p>{game.puzzle.brief()}</p>
  </header>
  if sharing.uncopied is some(address) { <CopyByHand address={address}/> }
}

view CopyByHand(address: Str) {
  <dialog.Dialog aria-labelledby="by-hand-title" on.close={sharing.dismiss()}>
    <h2 id="by-hand-title">"Copy this link"</h2>
    <p>"This browser wouldn't copy it for you."</p>
    <textarea
      aria-label="Link"
      readonly
      autofocus
      value={address}
      on.mount={element.select()}
    ></textarea>
    <footer><button class="primary" on.click={sharing.dismiss()}>"Done"</button></footer>
  </dialog.Dialog>
}

type Swap = first | new

action swap_crate(swap: Swap) {
  skip if running

  if game.work != game.puzzle.start {
    detail = "The tiles that you've laid in this room will be taken up."
    if not await dialog.confirm("Swap this crate?", detail: detail, accept: "Swap") { return }
  }

  // A new crate is chosen only now, since another tab may have had help while the question was up.
  game.open_crate(if swap == :new { game.new_crate_number() } else { 0 })
}
