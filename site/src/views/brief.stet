// The job's title and story, and the choice of crate.
import icons { Icon }
import widgets/dialog
import ../state/game
import ../state/progress

pub view Brief() {
  <header class="brief">
    <h2>{game.job.title}</h2>
    if game.puzzle.crate_number != 0 {
      <button class="ghost small" on.click={swap_crate(0)}>"First crate"</button>
    }
    <button class="ghost small" on.click={swap_crate(progress.new_crate_number(game.job))}>
      <Icon name={icons.package_open}/>"New crate"
    </button>
    <p>{game.puzzle.brief()}</p>
  </header>
}

action swap_crate(crate_number: u32) {
  skip if running

  if game.work != game.puzzle.start {
    detail = "The tiles that you've laid in this room will be taken up."
    if not await dialog.confirm("Swap this crate?", detail: detail, accept: "Swap") { return }
  }

  game.open_crate(crate_number)
}
