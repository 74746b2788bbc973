// Copying a link, and opening one.
import test_tabs { BrowserTab, css, open_blank_tab, open_tab, role }
import ../rules/work { Work }
import ../player { flood_floor, hold, lay_at, lay_the_last_three, report, saved_work }

with test_tabs

const site = "https://page.test"

type RefusingCopier {}

RefusingCopier is Copier {
  fn write(self, _text: Str) -> Copier.write { :refused }
}

// Returns the part of the link that a test's tab can visit.
fn link_from(tab: BrowserTab) -> Text {
  tab.click("Copy link")
  (tab.copied() else never).strip_prefix(site) else never
}

fn work_in(address: Str) -> Work? { Link.read(try address.cut('#').1)?.work }

// All that the game shows and has saved.
fn state_of(tab: BrowserTab) -> (List<Text>, Int, Text?) {
  (tab.texts(css(".site")), tab.count(css(".site :disabled")), tab.stored(:local, "progress"))
}

test "copying says that it has, and leaves the hand, Undo, the dye and the star as they were" {
  tab = open_tab("/")
  lay_the_last_three(tab)
  if each(true, false) {
    flood_floor(tab)
  } else {
    tab.click("Undo")
    hold(tab, "0-1-2", spacers: 1)
  }

  before = state_of(tab)
  expect not tab.is_visible("Link copied.")
  expect work_in(link_from(tab)) == saved_work(tab)
  expect tab.is_visible("Link copied.") and state_of(tab) == before and tab.address() == "/"
}

test "a link is copied by a finger, or by keys" {
  tab = open_blank_tab()
  tab.add_touch_screen()
  tab.visit("/")
  if each(true, false) {
    tab.tap("Copy link")
  } else {
    tab.focus("New crate")
    for key in ["tab", "enter"] { tab.press(key) }
  }

  expect work_in(tab.copied() else "") == saved_work(tab)
}

test "a link that the browser won't copy is shown, and fits a phone"
    with Copier = RefusingCopier {} {
  tab = open_tab("/")
  tab.resize(320, 568)
  tab.click(role(:tab, "The locker room"))
  tab.click("Copy link")
  expect tab.is_focused("Link") and not tab.is_visible("Link copied.")
  expect tab.value("Link").starts_with("{site}/#") and work_in(tab.value("Link")) == saved_work(tab)
  box = tab.bounding_box(role(:dialog))
  expect box.x >= 0.0 and box.x + box.width <= 320.0 and box.y + box.height <= 568.0
  expect not tab.overflows_horizontally("Link")
  tab.click("Done")
  expect tab.count(role(:dialog)) == 0 and tab.is_focused("Copy link")
}

test "Copy link fits a phone beside both swaps, and leaves the report in view" {
  set_time_limit(2m)
  tab = open_tab("/")
  tab.click(role(:tab, "The corner drain"))
  tab.click("New crate")
  for (width, height) in [(320, 568), (390, 800), (568, 320), (844, 390)] {
    tab.resize(width, height)
    (brief, report_box) = (tab.bounding_box(css(".brief")), tab.bounding_box(css(".report")))
    for button in tab.bounding_boxes(css(".brief button")) {
      expect button.x + button.width <= brief.x + brief.width + 0.5
    }

    expect report_box.y + report_box.height <= F64(height)
    expect not tab.overflows_horizontally(css("html"))
  }
}
