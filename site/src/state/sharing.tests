// Copying a link, and opening one.
import test_tabs { BrowserTab, css, open_blank_tab, open_tab, role }
import vectors { vec3 }
import ../picture/camera { top_face }
import ../picture/tiles
import ../player {
  click_at, color_at, crosses, flood_floor, hold, lay_at, lay_the_last_three, middle_of, open_job,
  place_of, point_at, read_out, report, saved_work, stock, title_of,
}
import ../rules/examples { cloakroom, corner_drain, last_three, locker_room, ring }
import ../rules/jobs { Job }
import ../rules/puzzle { Puzzle }
import ../rules/saved_floor { SavedFloor }
import ../rules/work { Work }
import ../saves { clear_progress, open_stored, progress_in, store_progress, stored_text }

with test_tabs

const site = "https://page.test"

type RefusingCopier {}

RefusingCopier is Copier {
  fn write(self, _text: Str) -> Copier.write { :refused }
}

// Returns the part of the link that a test's tab can visit.
fn link_from(tab: BrowserTab) -> Text {
  tab.click("Copy link")
  (tab.copied() else never).strip_prefix(site) else never
}

fn work_in(address: Str) -> Work? { Link.read(try address.cut('#').1)?.work }

// All that the game shows and has saved.
fn state_of(tab: BrowserTab) -> (List<Text>, Int, Text?) {
  (tab.texts(css(".site")), tab.count(css(".site :disabled")), stored_text(tab))
}

test "copying says that it has, and leaves the hand, Undo, the dye and the star as they were" {
  set_time_limit(2m)
  tab = open_tab("/")
  lay_the_last_three(tab)
  if each(true, false) {
    flood_floor(tab)
  } else {
    tab.click("Undo")
    hold(tab, "0-1-2", spacers: 1)
  }

  before = state_of(tab)
  expect not tab.is_visible("Link copied.")
  expect work_in(link_from(tab)) == saved_work(tab)
  expect tab.is_visible("Link copied.") and state_of(tab) == before and tab.address() == "/"
}

test "a link is copied by a finger, or by keys" {
  tab = open_blank_tab()
  tab.add_touch_screen()
  tab.visit("/")
  if each(true, false) {
    tab.tap("Copy link")
  } else {
    tab.focus("New crate")
    for key in ["tab", "enter"] { tab.press(key) }
  }

  expect work_in(tab.copied() else "") == saved_work(tab)
}

test "a link that the browser won't copy is shown, and fits a phone"
    with Copier = RefusingCopier {} {
  tab = open_tab("/")
  tab.resize(320, 568)
  tab.click(role(:tab, "The locker room"))
  tab.click("Copy link")
  expect tab.is_focused("Link") and not tab.is_visible("Link copied.")
  expect tab.value("Link").starts_with("{site}/#") and work_in(tab.value("Link")) == saved_work(tab)
  box = tab.bounding_box(role(:dialog))
  expect box.x >= 0.0 and box.x + box.width <= 320.0 and box.y + box.height <= 568.0
  expect not tab.overflows_horizontally("Link")
  tab.click("Done")
  expect tab.count(role(:dialog)) == 0 and tab.is_focused("Copy link")
}

test "Copy link fits a phone beside both swaps, and leaves the report in view" {
  set_time_limit(2m)
  tab = open_job(corner_drain)
  tab.click("New crate")
  for (width, height) in [(320, 568), (390, 800), (568, 320), (844, 390)] {
    tab.resize(width, height)
    (brief, report_box) = (tab.bounding_box(css(".brief")), tab.bounding_box(css(".report")))
    for button in tab.bounding_boxes(css(".brief button")) {
      expect button.x + button.width <= brief.x + brief.width + 0.5
    }

    expect report_box.y + report_box.height <= F64(height)
    expect not tab.overflows_horizontally(css("html"))
  }
}

fn is_asking(tab: BrowserTab) -> Bool { tab.is_visible("Open this link?") }

// The row, place and corners of each saved tile.
fn laid_in(tab: BrowserTab) -> List<(Int, Int, [Int; 3])> {
  floor = saved_work(tab).floor
  floor.tiles.map(
    (cell, pose) => (place_of(floor, cell).0, place_of(floor, cell).1, pose.heights())
  )
}

// The row and place of each tile that has tape drawn on it.
fn taped_in(tab: BrowserTab) -> List<(Int, Int)> {
  floor = saved_work(tab).floor
  floor.tiles.keys()
    .filter(cell => {
      color_at(tab, tiles.middle(top_face(cell, floor.tiles[cell])) + vec3(0.1, 0.0, 0.0))
        == "#f3dc9c"
    })
    .map(cell => place_of(floor, cell))
    .sorted()
}

fn cloakroom_link() -> Text {
  tab = open_job(cloakroom, browser: "desk")
  lay_at(tab, 1, 5, [4, 4, 3])
  hold(tab, "0-1-1")
  link_from(tab)
}

fn locker_room_link() -> Text {
  tab = open_job(locker_room, browser: "desk")
  tab.resize(390, 800)
  lay_at(tab, 2, 4, [2, 0, 1])
  click_at(tab, middle_of(tab, 2, 1))
  link_from(tab)
}

test "a link opens its job and floor in another browser, with nothing held or to undo" {
  tab = open_tab(cloakroom_link())
  expect not is_asking(tab) and title_of(tab) == "The cloakroom"
  expect laid_in(tab) == [(1, 5, [4, 4, 3])] and stock(tab) == ["9 tiles left", "1 left"]
  expect crosses(tab) == [(1, 3), (1, 4), (2, 3), (2, 5)]
  expect tab.is_disabled("Turn") and tab.is_disabled("Undo")
}

test "a taped tile that was lifted stays up, and Start over puts it back" {
  set_time_limit(2m)
  tab = open_tab(locker_room_link())
  point_at(tab, middle_of(tab, 2, 1))
  expect read_out(tab).starts_with("Row 2, place 1: a gap.")
  expect stock(tab) == ["35 tiles left", "55 left"]
  taped = taped_in(tab)
  expect taped.size == 4
  tab.click("Start over")
  expect taped_in(tab) == (taped + [(2, 1)]).sorted() and laid_in(tab).size == 5
}

test "a link that's pasted into an open tab brings a new crate" {
  set_time_limit(2m)
  desk = open_job(ring, browser: "desk")
  desk.click("New crate")
  tab = open_tab("/")
  tab.visit(link_from(desk))
  expect title_of(tab) == "The ring" and tab.is_visible("First crate")
  expect tab.texts(css(".site")) == desk.texts(css(".site")) and saved_work(tab) == saved_work(desk)
  expect taped_in(tab) == taped_in(desk) and taped_in(tab).size == 3
}

test "a link opens once, and its floor can be finished for a star" {
  set_time_limit(2m)
  desk = open_tab("/", browser: "desk")
  lay_at(desk, 4, 2, [3, 3, 4])
  tab = open_tab(link_from(desk))
  expect stock(tab) == ["2 tiles left", "2 left"]
  lay_at(tab, 4, 3, [1, 3, 3])
  tab.reload()
  expect stock(tab)[0] == "1 tile left" and not is_asking(tab)
  lay_at(tab, 4, 4, [1, 2, 3])
  flood_floor(tab)
  expect tab.is_visible(role(:tab, "The last three, passed without help"))
}

test "a link brings no stamp, tick or star" {
  desk = open_tab("/", browser: "desk")
  lay_the_last_three(desk)
  flood_floor(desk)
  awards = css(".stamp, .job.passed, .job.starred")
  tab = open_tab(link_from(desk))
  expect desk.count(awards) == 2 and tab.count(awards) == 0
  expect stock(tab)[0] == "0 tiles left" and report(tab).starts_with("Not a step anywhere.")
}

test "a link asks before it replaces moved tiles, unless its floor is the same" {
  set_time_limit(2m)
  link = cloakroom_link()
  tab = open_job(cloakroom)
  lay_at(tab, 1, 1, [1, 0, 1])
  before = state_of(tab)
  tab.visit(link)
  expect is_asking(tab) and tab.has_text(css("dialog"), "you've begun in the cloakroom.")
  tab.click("Cancel")
  expect state_of(tab) == before
  tab.reload()
  expect not is_asking(tab) and laid_in(tab) == [(1, 1, [1, 0, 1])]
  tab.visit(link)
  tab.click("Open")
  expect laid_in(tab) == [(1, 5, [4, 4, 3])] and stock(tab) == ["9 tiles left", "1 left"]
  tab.visit(link)
  expect not is_asking(tab) and laid_in(tab) == [(1, 5, [4, 4, 3])]
}

test "a link that's cut short says so, and changes nothing" {
  set_time_limit(2m)
  link = locker_room_link()
  tab = open_tab("/")
  lay_at(tab, 4, 2, [3, 3, 4])
  before = state_of(tab)
  for lost in [1, 10] {
    tab.visit(link[..link.size - lost])
    expect tab.is_visible("That link doesn't work.") and state_of(tab) == before
    tab.click("OK")
    expect not tab.is_visible("That link doesn't work.")
  }

  expect title_of(tab) == "The last three" and stock(tab)[0] == "2 tiles left"
  tab.click(role(:tab, "The locker room"))
  expect tab.is_disabled("Start over")
}

// A link to a job's floor as it should end up.
fn link_to_plan(job: Job, crate_number: u32 = 0, is_helped: Bool = false) -> Text {
  puzzle = Puzzle(job, crate_number: crate_number)
  crate = puzzle.start.crate
  work = Work.from_floor(crate, crate.plan)
  "/#{Link { puzzle, work, is_helped }.text()}"
}

test "a floor that had help earns only a tick in another browser" {
  set_time_limit(2m)
  desk = open_tab("/", browser: "desk")
  desk.click(each("Hint", "Check my work"))
  desk.press("escape")
  lay_the_last_three(desk)
  tab = open_tab(link_from(desk))
  expect tab.is_visible("This crate can't earn a star")
  flood_floor(tab)
  expect tab.is_visible(role(:tab, "The last three, passed"))
}

test "a link takes no help away, and one that's refused brings none" {
  tab = open_tab("/")
  lay_at(tab, 4, 2, [3, 3, 4])
  tab.visit(link_to_plan(last_three, is_helped: true))
  tab.click("Cancel")
  expect tab.is_visible("This crate can still earn a star")
  tab.click("Hint")
  tab.visit(link_to_plan(last_three))
  tab.click("Open")
  expect stock(tab)[0] == "0 tiles left" and tab.is_visible("This crate can't earn a star")
}

test "a link isn't help in a browser whose save is from before there were stars" {
  old_save = `{"open_job":"ring","passed":[],"floors":{}}`
  tab = open_stored(old_save, address: link_to_plan(last_three))
  expect stock(tab)[0] == "0 tiles left" and tab.is_visible("This crate can still earn a star")
}

test "a link to the floor that's showing still empties the hand, the dye and Undo" {
  tab = open_tab("/")
  lay_at(tab, 4, 2, [3, 3, 4])
  link = link_from(tab)
  flood_floor(tab)
  if each(true, false) { hold(tab, "0-2-2") }
  tab.visit(link)
  expect not is_asking(tab) and report(tab).starts_with("Pick a tile")
  expect tab.is_disabled("Turn") and tab.is_disabled("Undo")
}

test "a link asks about a job that isn't open, and leaves the other jobs alone" {
  set_time_limit(2m)
  tab = open_job(cloakroom)
  lay_at(tab, 1, 1, [1, 0, 1])
  tab.click(role(:tab, "The last three"))
  lay_at(tab, 4, 2, [3, 3, 4])
  before = state_of(tab)
  tab.visit(link_to_plan(cloakroom, crate_number: 5))
  tab.press("escape")
  expect state_of(tab) == before

  // This time the link loads the page, and the first tab is left open.
  other = open_tab(link_to_plan(cloakroom, crate_number: 5))
  other.click("Open")
  other.reload()
  expect title_of(other) == "The cloakroom" and stock(other)[0] == "0 tiles left"
  expect stock(tab)[0] == "2 tiles left" and tab.is_enabled("Undo")
  tab.click(role(:tab, "The cloakroom"))
  expect stock(tab)[0] == "0 tiles left" and tab.is_visible("First crate")
}

test "a link asks about moves that the tab hasn't heard of, or that aren't saved" {
  set_time_limit(3m)
  tab = open_tab("/")
  match each("unheard", "cleared", "full") {
    "unheard" => {
      emptied = progress_in(last_three, SavedFloor { tiles: [] })
      store_progress(tab, emptied, is_heard: false)
    }
    "cleared" => {
      lay_at(tab, 4, 2, [3, 3, 4])
      clear_progress(tab)
    }
    else => {
      lay_at(tab, 4, 2, [3, 3, 4])
      tab.set_storage_full(true)
      lay_at(tab, 4, 3, [1, 3, 3])
      tab.visit(link_to_plan(last_three))
      tab.click("Cancel")
      expect stock(tab)[0] == "1 tile left" and tab.is_enabled("Undo")
    }
  }

  tab.visit(link_to_plan(last_three))
  tab.click("Open")
  expect stock(tab)[0] == "0 tiles left"
}

test "a yes opens the link though another tab has moved meanwhile, and that tab follows" {
  (tab, other) = (open_tab("/"), open_tab("/"))
  lay_at(other, 4, 2, [3, 3, 4])
  tab.visit(link_to_plan(last_three))
  lay_at(other, 4, 3, [1, 3, 3])
  tab.click("Open")
  expect stock(tab)[0] == "0 tiles left" and stock(other)[0] == "0 tiles left"
}

test "a link takes away any earlier question or notice, so a yes can't be for the wrong floor" {
  set_time_limit(2m)
  tab = open_tab("/")
  lay_at(tab, 4, 2, [3, 3, 4])
  match each("swap", "link", "notice") {
    "swap" => tab.click("New crate")
    "link" => tab.visit(link_to_plan(last_three))
    else => tab.visit("/#nonsense")
  }

  pending = css("dialog, .toast")
  expect tab.count(pending) == 1
  tab.visit(link_to_plan(cloakroom))
  expect tab.count(pending) == 0 and title_of(tab) == "The cloakroom"
  tab.click(role(:tab, "The last three"))
  expect stock(tab)[0] == "2 tiles left"
}

test "a second link that has to ask is the one that a yes opens" {
  tab = open_tab("/")
  lay_at(tab, 4, 2, [3, 3, 4])
  for crate_number in [0, 7] {
    tab.visit(link_to_plan(last_three, crate_number: u32(crate_number)))
  }

  tab.click("Open")
  expect stock(tab)[0] == "0 tiles left" and tab.is_visible("First crate") and not is_asking(tab)
}

test "Back and Forward don't open a link again" {
  tab = open_tab("/")
  tab.visit(link_to_plan(last_three))
  tab.click("Start over")
  tab.back()
  tab.forward()
  expect tab.address() == "/" and stock(tab)[0] == "3 tiles left" and tab.is_enabled("Undo")
}

test "a link that can't be understood says so when it loads the page, and saves nothing" {
  tab = open_tab(each("/#nonsense", "/#%", "/#%ff-é---", "/#----"))
  expect tab.is_visible("That link doesn't work.") and stored_text(tab) is none
  expect tab.address() == "/" and stock(tab)[0] == "3 tiles left"
}

test "How to play mentions links" {
  tab = open_tab("/")
  tab.click("How to play")
  expect tab.has_text(css(".how-to-play"), "press Copy link")
}
