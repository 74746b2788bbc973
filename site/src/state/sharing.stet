// Links, which take a floor to another browser.
import browser
import widgets/toasts
import ../rules/link { Link }
import ./game
import ./progress

// A test's browser always agrees to copy, so a refusal is faked through this.
pub port Copier {
  write(text: Str) within forever -> copied | refused
}

pub data BrowserCopier {}

pub BrowserCopier is Copier {
  fn write(self, text: Str) -> Copier.write {
    if await Clipboard.write(text) { :copied } else { :refused }
  }
}

// The link that the browser wouldn't copy, for as long as it's shown.
pub var uncopied: Text? = none

pub action copy_link() {
  skip if running

  link = Link { puzzle: game.puzzle, work: game.work, is_helped: progress.is_helped(game.puzzle) }
  address = "{window.origin}{window.location.pathname}#{link.text()}"
  match await Copier.write(address) {
    :copied => toasts.show("Link copied.")
    else => @uncopied = address
  }
}

pub fn dismiss() { @uncopied = none }
