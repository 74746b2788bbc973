// Links, which take a floor to another browser.
import browser
import router
import widgets/dialog
import widgets/toasts
import ../rules/link { Link }
import ./game
import ./saving

// A test's browser always agrees to copy, so a refusal is faked through this.
pub port Copier {
  write(text: Str) within forever -> copied | refused
}

pub data BrowserCopier {}

pub BrowserCopier is Copier {
  fn write(self, text: Str) -> Copier.write {
    if await Clipboard.write(text) { :copied } else { :refused }
  }
}

// The link that the browser wouldn't copy, for as long as it's shown.
pub var uncopied: Text? = none

pub action copy_link() {
  skip if running

  link = Link { puzzle: game.puzzle, work: game.work, is_helped: game.is_helped }
  address = "{window.origin}{window.location.pathname}#{link.text()}"
  match await Copier.write(address) {
    :copied => toasts.show("Link copied.")
    else => @uncopied = address
  }
}

pub fn dismiss() { @uncopied = none }

task follow_address {
  restart on router.fragment()

  text = router.fragment()
  if text.is_empty() { return }

  // The link leaves the address, so that neither a reload nor Back opens it again.
  router.replace(Href.on_this_site(window.location.pathname) else "/")
  open(text)
}

// A later link takes away this one's question, or its notice.
action open(text: Text) {
  restart if running

  link = Link.read(text) else {
    _ = await toasts.show_with_button("That link doesn't work.", "OK", kind: :error, duration: 0s)
    return
  }

  saving.catch_up()
  if would_lose_moves(link) {
    detail =
      "Its floor will replace the one that you've begun in {link.puzzle.job.title.lower_ascii()}."
    if not await dialog.confirm("Open this link?", detail: detail, accept: "Open") { return }
  }

  // Otherwise a link would be a way to earn a star with hints.
  if link.is_helped { saving.save_help(link.puzzle) }
  game.open_link(link)
}

// The floor that's showing can differ from the saved one, as when storage has been cleared.
fn would_lose_moves(link: Link) -> Bool {
  saved = saving.saved_puzzle(link.puzzle.job)
  link.replaces_moves(saved, saving.saved_work(saved))
    or link.replaces_moves(game.puzzle, game.work)
}
