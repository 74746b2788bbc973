import test_tabs { css, open_tab, role }
import ./player { click_at, floor, hold, lay_the_last_three, over, point_at, report, slot, stock }

with test_tabs

test "the page opens on a floor that's nearly laid, and the crate has the rest" {
  tab = open_tab("/")
  expect tab.name_of(floor()) == "The shower floor, with 21 of 24 tiles laid"
  expect stock(tab) == ["3 tiles left", "5 left"] and tab.count(css(".spacers i")) == 5
  expect tab.texts(css(".slot")) == ["×1", "×0", "×1", "×0", "×1", "×0", "×0"]
  lay_the_last_three(tab)
  expect stock(tab) == ["0 tiles left", "0 left"] and tab.is_disabled(slot("0-0-1"))
  expect report(tab).starts_with("Not a step anywhere.")
}

test "a tile that makes a step isn't laid, and the page says what it needs" {
  tab = open_tab("/")
  hold(tab, "0-2-2")
  expect report(tab).starts_with("Its 0 meets a 3, and no turn will fit it here.")
  hold(tab, "0-0-1", turns: 2, spacers: 4)
  expect report(tab) == "It can't be laid this way round. Turn it."
  tab.click("Turn")
  click_at(tab, over(3, 3))
  expect report(tab).ends_with("Lower it by 1.") and stock(tab) == ["3 tiles left", "5 left"]
  tab.click("Lower")
  tab.click("Lay it")
  expect stock(tab) == ["2 tiles left", "2 left"]
}

test "a lifted tile gives its spacers back, and can go straight down again" {
  tab = open_tab("/")
  click_at(tab, over(5, 0, z: 3.3))
  expect stock(tab) == ["4 tiles left", "7 left"]
  tab.click("Lay it")
  expect stock(tab) == ["3 tiles left", "5 left"]
}

test "the switch counts the spacers for whichever gap the tile is over" {
  tab = open_tab("/")
  hold(tab, "0-0-1")
  expect report(tab).ends_with("Raise it by 3.")
  tab.click("Count the spacers for me")
  expect tab.count(css(".spacers .wanted")) == 3
  hold(tab, "0-0-1", turns: 2)
  point_at(tab, over(5, 3))
  expect tab.count(css(".spacers .wanted")) == 1
}

test "undoing a lift takes the tile out of the hand, so that it can't be laid twice" {
  tab = open_tab("/")
  click_at(tab, over(5, 0, z: 3.3))
  tab.click("Undo")
  expect tab.is_disabled("Turn") and stock(tab) == ["3 tiles left", "5 left"]
  tab.click("Redo")
  tab.click("Start over")
  expect stock(tab) == ["3 tiles left", "5 left"]
  tab.click("Undo")
  expect stock(tab) == ["4 tiles left", "7 left"]
}

test "the largest jobs fit across a phone" {
  tab = open_tab("/")
  tab.resize(340, 700)
  for title in ["The hotel suite", "The locker room"] {
    tab.click(role(:tab, title))
    expect not tab.overflows_horizontally(css("html"))
      and not tab.overflows_horizontally(css(".spacers"))
  }
}

test "the choices of sound and of counting spacers are remembered" {
  tab = open_tab("/")
  tab.click("Sound")
  tab.click("Count the spacers for me")
  tab.reload()
  expect tab.attribute("Sound", "aria-pressed") == "false"
  expect tab.is_checked("Count the spacers for me")
}

test "clicking and typing at random breaks nothing" {
  set_time_limit(3m)
  tab = open_tab("/")
  tab.set_frame_rate(4)
  tab.run_random_steps(80)
}
