import test_tabs { css, open_tab, role, wait }
import ../player { click_at, floor, hold, open_job, over, pixel_of, point_at, report, slot, stock }
import ../rules/examples { hotel, locker_room }
import ../rules/saved_floor { SavedFloor }
import ../saves { progress_in, store_progress }

with test_tabs

test "a tile that's dragged from the crate waits over its gap until the wheel raises it" {
  tab = open_tab("/")
  tab.hover(slot("0-1-2"))
  tab.pointer_down()
  point_at(tab, over(5, 3))
  tab.pointer_up()
  expect report(tab).ends_with("Raise it by 1.")
  tab.scroll_by(floor(), 0.0, -100.0)
  tab.click("Lay it")
  expect stock(tab) == ["2 tiles left", "4 left"]
}

test "a right click turns the tile, and so does a tap when it's the wrong way round" {
  tab = open_tab("/")
  hold(tab, "0-0-1", spacers: 3)
  point_at(tab, over(3, 3))
  tab.right_click(floor())
  for _ in 0..2 {
    expect report(tab).ends_with("Turn it.")
    click_at(tab, over(3, 3))
  }

  expect report(tab) == "It fits here without a step." and stock(tab)[0] == "3 tiles left"
}

test "a tile that's dragged off the floor goes back in the crate" {
  tab = open_tab("/")
  point_at(tab, over(5, 0, z: 3.3))
  tab.pointer_down()
  tab.point_at(floor(), 2.0, 2.0)
  tab.pointer_up()
  expect stock(tab) == ["4 tiles left", "7 left"] and tab.is_disabled("Turn")
}

test "clicking a tall tile twice puts it back, and not in the gap behind it" {
  tab = open_job(locker_room)
  near_the_tip = over(7, 3, z: 2.3).mix(over(7, 2, z: 2.3), 0.36)
  click_at(tab, near_the_tip)
  expect stock(tab)[0] == "36 tiles left"
  click_at(tab, near_the_tip)
  expect tab.is_disabled("Start over")
}

test "a second finger is ignored, and an interrupted touch lays nothing" {
  tab = open_tab("/")
  hold(tab, "0-0-1", spacers: 3)
  (gap, laid) = (pixel_of(tab, over(3, 3)), pixel_of(tab, over(5, 0, z: 3.3)))
  tab.finger_down(floor(), gap.x, gap.y)
  tab.finger_down(floor(), laid.x, laid.y, finger: 2)
  tab.cancel_touch()
  expect stock(tab)[0] == "3 tiles left"
  tab.finger_down(floor(), gap.x, gap.y)
  tab.finger_up()
  expect stock(tab)[0] == "2 tiles left"
}

test "an interrupted touch stops the pouring" {
  tab = open_tab("/")
  tab.set_frame_rate(4)
  tab.click("Pour dye")
  by_the_gap = pixel_of(tab, over(6, 3, z: 1.7))
  tab.finger_down(floor(), by_the_gap.x, by_the_gap.y)
  tab.cancel_touch()
  wait(3s)
  click_at(tab, over(3, 0, z: 2.3))
  wait(3s)
  expect report(tab).starts_with("That dye found the drain.")
}

test "the mouse still works after the job is changed in the middle of a finger's drag" {
  tab = open_tab("/")
  tab.finger_down(slot("0-0-1"), 20.0, 20.0)
  tab.finger_move(css("h2"), 5.0, 5.0)
  tab.press_in(role(:tab, "The last three"), "right")
  tab.finger_up()
  tab.click(slot("0-1-1"))
  expect tab.is_enabled("Turn")
}

test "wherever and however a drag ends, the next finger is followed, even if the slot has gone" {
  set_time_limit(5m)
  tab = open_job(hotel)
  (place, is_lifted) =
    each(("h2", true), ("h2", false), ("#floor", true), (".handling button:first-child", true))
  tab.finger_down(slot("0-0-3"), 20.0, 20.0)
  tab.finger_move(css(place), 5.0, 5.0)

  // Another tab swaps the crate for one without that shape.
  store_progress(tab, progress_in(hotel, SavedFloor { crate_number: 1, tiles: [] }))
  expect tab.count(slot("0-0-3")) == 0 and tab.is_disabled("Turn")
  if is_lifted { tab.finger_up() } else { tab.cancel_touch() }
  tab.tap(css(".slot:first-child"))
  expect tab.is_enabled("Turn")
}
