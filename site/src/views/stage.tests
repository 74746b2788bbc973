import test_tabs { BrowserTab, css, open_blank_tab, role, wait }
import ../player { floor, middle_of, report, slot, tap_at }
import ../rules/jobs

with test_tabs

fn open_phone(width: Int, height: Int) -> BrowserTab {
  tab = open_blank_tab()
  tab.add_touch_screen()
  tab.visit("/")
  tab.resize(width, height)
  tab
}

fn expect_playable_floor(tab: BrowserTab, width: Int, height: Int) {
  box = tab.bounding_box(floor())
  expect 260.0 <= box.width and 0.0 <= box.x and box.x + box.width <= F64(width)
  expect 160.0 <= box.height <= F64(height)
  expect not tab.overflows_horizontally(css("html"))
}

const short_windows = [(568, 320), (640, 280), (568, 232), (427, 240), (320, 200)]

test "in a short window, every job's floor is big enough, with its first crate or a new one" {
  set_time_limit(5m)
  (width, height) = short_windows[each(0..5)]
  tab = open_phone(width, height)
  for job in jobs.all {
    tab.tap(role(:tab, job.title))
    expect_playable_floor(tab, width, height)
    tab.tap("New crate")
    expect_playable_floor(tab, width, height)
  }
}

test "in a short window, the last three can be finished by finger, for a pass" {
  set_time_limit(5m)
  (width, height) = short_windows[each(0..5)]
  tab = open_phone(width, height)
  for (name, spacers, place) in [("0-0-1", 3, 2), ("0-2-2", 1, 3), ("0-1-2", 1, 4)] {
    tab.tap(slot(name))
    for _ in 0..spacers { tab.tap("Raise") }
    tap_at(tab, middle_of(tab, 4, place))
  }

  tab.set_frame_rate(4)
  tab.tap("Flood the floor")
  wait(8s)
  expect report(tab).starts_with("Every drop found the drain.")
}
