import test_tabs { BrowserTab, css, open_blank_tab, role, wait }
import ../player { are_apart, floor, middle_of, report, slot, tap_at }
import ../rules/examples { hotel }
import ../rules/jobs
import ../rules/saved_floor { SavedFloor }
import ../saves { open_floor }

with test_tabs

fn open_phone(width: Int, height: Int) -> BrowserTab {
  tab = open_blank_tab()
  tab.add_touch_screen()
  tab.visit("/")
  tab.resize(width, height)
  tab
}

fn expect_playable_floor(tab: BrowserTab, width: Int, height: Int) {
  box = tab.bounding_box(floor())
  expect 260.0 <= box.width and 0.0 <= box.x and box.x + box.width <= F64(width)
  expect 160.0 <= box.height <= F64(height)
  expect not tab.overflows_horizontally(css("html"))
}

const short_windows = [(568, 320), (640, 280), (568, 232), (427, 240), (320, 200)]

test "in a short window, every job's floor is big enough, with its first crate or a new one" {
  set_time_limit(5m)
  (width, height) = short_windows[each(0..5)]
  tab = open_phone(width, height)
  for job in jobs.all {
    tab.tap(role(:tab, job.title))
    expect_playable_floor(tab, width, height)
    tab.tap("New crate")
    expect_playable_floor(tab, width, height)
  }
}

test "in a short window, the last three can be finished by finger, for a pass" {
  set_time_limit(5m)
  (width, height) = short_windows[each(0..5)]
  tab = open_phone(width, height)
  for (name, spacers, place) in [("0-0-1", 3, 2), ("0-2-2", 1, 3), ("0-1-2", 1, 4)] {
    tab.tap(slot(name))
    for _ in 0..spacers { tab.tap("Raise") }
    tap_at(tab, middle_of(tab, 4, place))
  }

  tab.set_frame_rate(4)
  tab.tap("Flood the floor")
  wait(8s)
  expect report(tab).starts_with("Every drop found the drain.")
}

// This crate of the hotel's has twelve shapes, and the job has a long title and both swaps beside
// it.
const crowded = SavedFloor { crate_number: 22, tiles: [] }

// The sizes are the smallest, and each side of the style sheet's breakpoints.
test "in any window from 320 by 200, the floor is big enough, and nothing is cut off or covered" {
  set_time_limit(5m)
  tab = open_floor(hotel, crowded, has_touch: each(false, true))
  for width in [320, 427, 544, 545, 559, 560, 600, 799, 800, 895, 896, 1920] {
    for height in [200, 280, 320, 321, 558, 576, 577, 736, 737, 1200] {
      tab.resize(width, height)
      expect_playable_floor(tab, width, height)
      expect not tab.overflows_horizontally(css(".bench"))
      expect are_apart(tab.bounding_boxes(css(".masthead, .brief, .stage, .report, .bench")))
    }
  }
}

// A pointer scrolls to its target, and the step fails if that can't be brought into view.
test "in a small window, every control and the report can be reached" {
  set_time_limit(5m)
  (width, height) = each((320, 200), (559, 200), (560, 200), (896, 200), (580, 577))
  tab = open_floor(hotel, crowded)
  tab.resize(width, height)
  for control in tab.texts(css(".site button:not(.slot)")).filter(text => not text.is_empty()) {
    tab.hover(css(".site button", text: control))
  }

  for part in [".slot:first-child", ".slot:last-child", ".handling input", ".report p", "#floor"] {
    tab.hover(css(part))
  }

  for control in [role(:tab, "The locker room"), "Sound", "How to play", "Back to work"] {
    tab.click(control)
  }

  for control in ["Hint", "Lay it", "New crate", "Swap"] { tab.click(control) }
  expect tab.is_disabled("Undo")
}
