// When the page shows a pass, and when it saves one.
import json
import test_tabs { BrowserTab, css, open_tab, role, wait }
import ../player { click_at, flood_floor, lay_the_last_three, open_job, over, report }
import ../rules/examples { callback, cloakroom, failed_cloakroom, last_three }
import ../rules/jobs
import ../saves { open_sketch, stored_progress }

with test_tabs

fn stamps(tab: BrowserTab) -> List<Text> {
  tab.texts(css(".stamp")).map(text => text.lower_ascii())
}

fn open_a_good_cloakroom() -> BrowserTab { open_sketch(cloakroom, cloakroom.plan) }

test "a good floor is stamped and saved as passed once its flood is over, and not before" {
  tab = open_a_good_cloakroom()
  tab.set_frame_rate(4)
  tab.click("Pour dye")
  click_at(tab, over(3, 0, z: 1.0))
  wait(3s)
  expect report(tab).starts_with("That dye found the drain.") and stamps(tab) == []
  tab.click("Flood the floor")
  wait(1s)
  expect stamps(tab) == [] and stored_progress(tab).passed == []
  wait(7s)
  expect stamps(tab) == ["passed"] and stored_progress(tab).passed == ["cloakroom"]
}

test "a floor with gaps or a puddle is neither stamped nor saved as passed" {
  set_time_limit(3m)
  (job, finding) = each((last_three, "No puddles so far"), (callback, "1 puddle"))
  tab = open_job(job)
  flood_floor(tab)
  expect report(tab).starts_with(finding)
  expect stamps(tab) == [] and stored_progress(tab).passed == []
}

test "the stamp goes with the floor that earned it, and the tick stays" {
  set_time_limit(3m)
  tab = open_a_good_cloakroom()
  flood_floor(tab)
  expect stamps(tab) == ["passed"]
  button = each("Start over", "New crate", "Next job")
  tab.click(button)
  if button == "New crate" { tab.click("Swap") }
  expect stamps(tab) == [] and stored_progress(tab).passed == ["cloakroom"]
}

test "a job that passed before gets no stamp for a floor that fails" {
  tab = open_sketch(cloakroom, failed_cloakroom, passed: ["cloakroom"])
  flood_floor(tab)
  expect stamps(tab) == [] and stored_progress(tab).passed == ["cloakroom"]
}

test "changing jobs in the middle of a flood passes neither" {
  (from, to) = each(("The cloakroom", "The callback"), ("The callback", "The cloakroom"))
  tab = open_a_good_cloakroom()
  tab.set_frame_rate(4)
  tab.click(role(:tab, from))
  tab.click("Flood the floor")
  tab.click(role(:tab, to))
  wait(8s)
  expect stamps(tab) == [] and stored_progress(tab).passed == []
}

test "tabs that flood at the same time each get their own verdict, and no pass is lost" {
  set_time_limit(3m)
  (good, finished, failing) = (open_a_good_cloakroom(), open_tab("/"), open_tab("/"))
  finished.click(role(:tab, "The last three"))
  lay_the_last_three(finished)
  failing.click(role(:tab, "The callback"))
  tabs = [good, finished, failing]
  for tab in tabs {
    tab.set_frame_rate(4)
    tab.click("Flood the floor")
  }

  wait(8s)
  expect tabs.map(tab => stamps(tab).size) == [1, 1, 0]
  expect stored_progress(failing).passed.sorted() == ["cloakroom", "last_three"]
}
