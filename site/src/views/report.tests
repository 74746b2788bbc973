import test_tabs { BoundingBox, BrowserTab, css, wait }
import ../player { flood_floor, floor, hold, lay_at, lay_the_last_three, open_job, report, stock }
import ../rules/examples {
  cloakroom, failed_cloakroom, failed_hotel, failed_locker_room, hotel, last_three, locker_room,
  ring,
}
import ../rules/jobs { Job }
import ../rules/progress { Progress }
import ../saves { open_progress, open_sketch }

with test_tabs

test "each puddle is described" {
  tab = open_sketch(cloakroom, failed_cloakroom)
  flood_floor(tab)
  dip = "a dip to 0, held by a lip at 1"
  expect report(tab) == "2 puddles: {dip}; {dip}. Give the striped tiles another try."
  tab.click("Lift 4 wet tiles")
  expect stock(tab) == ["4 tiles left", "4 left"]
}

test "a level gutter is found before the floor is finished" {
  tab = open_sketch(last_three, "  1 1 .\n . 2 . .\n. . 0 . .")
  flood_floor(tab)
  expect report(tab).starts_with("1 puddle: a level gutter at 1.")
}

test "a taped tile under a puddle is left where it is" {
  tab = open_sketch(ring, "  . . .\n 4 3 . .\n4 2   . .\n 3 3 . .\n  0 . .")
  flood_floor(tab)
  tab.click("Lift 3 wet tiles")
  expect stock(tab)[0] == "17 tiles left"
}

test "the page says so when nothing that's left will fit" {
  tab = open_sketch(cloakroom, " 1 2 3\n1 0 1 .\n 2 2 3")
  expect report(tab).starts_with("Pick a tile")
  hold(tab, "0-2-2", turns: 2, spacers: 1)
  tab.click("Lay it")
  expect report(tab).starts_with("Nothing in the crate fits any gap.")
}

fn ids_except(left: Job) -> List<Text> { jobs.all.filter(job => job != left).map(job => job.id) }

test "passing the last job that's open ends the game" {
  tab = open_sketch(cloakroom, cloakroom.plan, passed: ids_except(cloakroom))
  flood_floor(tab)
  expect report(tab).contains("That's every job done!") and not tab.is_visible("Next job")
}

test "on a phone, a finished floor can be flooded without scrolling" {
  tab = open_sketch(cloakroom, cloakroom.plan)
  expect not tab.is_visible("Flood it")
  tab.resize(360, 640)
  button = tab.bounding_box("Flood it")
  expect button.y + button.height < 640.0
  tab.click("Flood it")
  expect report(tab) == "Flooding the floor…"
}

const sizes = [
  (320, 568), (360, 640), (360, 800), (390, 800), (430, 932),
  (568, 320), (667, 375), (780, 360), (800, 360), (844, 390), (932, 430),
]

fn is_inside(inner: BoundingBox, outer: BoundingBox) -> Bool {
  outer.x <= inner.x
    and outer.y < inner.y
    and inner.x + inner.width <= outer.x + outer.width
    and inner.y + inner.height < outer.y + outer.height
}

// Text that had to be scrolled would fill the report from its top to its bottom.
fn expect_whole_report(tab: BrowserTab, width: Int, height: Int, has_button: Bool = true) {
  (box, text) = (tab.bounding_box(css(".report")), tab.bounding_box(css(".report p")))
  expect is_inside(text, box)
  if has_button {
    button = tab.bounding_box(css(".report button"))
    expect is_inside(button, box) and not text.overlaps(button)
  }

  expect is_inside(box, BoundingBox { x: 0.0, y: 0.0, width: F64(width), height: F64(height) })
}

test "the locker room's report and brief show whole on a phone" {
  tab = open_sketch(locker_room, failed_locker_room)
  tab.resize(390, 800)
  tab.set_frame_rate(4)
  tab.click("Flood it")
  wait(8s)
  expect tab.is_visible("Lift 8 tiles")
    and tab.has_text(css(".brief"), "The taped tiles are right.")
  expect_whole_report(tab, 390, 800)
}

test "the longest reports show whole on a phone, either way up, and don't move the floor" {
  set_time_limit(5m)
  (job, laid, ending) = each(
    (hotel, failed_hotel, "need to come up too."),
    (hotel, "  3 1 2\n 2 3 2 4\n. 1 0 2 5\n 3 2 1 2\n  4 3 0", "has to change."),
    (cloakroom, failed_cloakroom, "another try."),
  )

  tab = open_sketch(job, laid)
  var floors = List<BoundingBox>()
  for (width, height) in sizes {
    tab.resize(width, height)
    floors.push(tab.bounding_box(floor()))
  }

  tab.set_frame_rate(4)
  tab.press("f")
  wait(8s)
  expect report(tab).starts_with("2 puddles: a dip") and report(tab).ends_with(ending)
  for i, (width, height) in sizes {
    tab.resize(width, height)
    expect_whole_report(tab, width, height)
    expect tab.bounding_box(floor()) == floors[i]
  }
}

test "the check's report shows whole on a phone, though its button is far down the page" {
  set_time_limit(5m)
  tab = open_job(locker_room)
  lay_at(tab, 2, 4, [1, 0, 2])
  for (width, height) in sizes {
    tab.resize(width, height)
    tab.click("Check my work")
    expect tab.is_visible("Go back 1 move")
    expect_whole_report(tab, width, height)
  }
}

test "a star's report shows whole on a phone, with or without a next job" {
  set_time_limit(5m)
  others = if each(false, true) { ids_except(last_three) } else { [] }
  tab = open_progress(Progress { passed: others })
  lay_the_last_three(tab)
  flood_floor(tab)
  expect report(tab).contains("earns a star") and tab.is_visible("Next job") == others.is_empty()
  for (width, height) in sizes {
    tab.resize(width, height)
    expect_whole_report(tab, width, height, has_button: others.is_empty())
  }
}
