// Opens the page on a save, and reads back what it has saved, for the page tests.
import json
import test_tabs { BrowserTab, open_blank_tab }
import ./rules/jobs { Job }
import ./rules/progress { Progress }
import ./rules/saved_floor { SavedFloor }
import ./rules/sketch

const slot_key = "progress"

pub fn stored_text(tab: BrowserTab) -> Text? { tab.stored(:local, slot_key) }

pub fn stored_progress(tab: BrowserTab) -> Progress {
  json.decode<Progress>(stored_text(tab) else return Progress {})
}

// Saves as another tab would. A tab that's frozen in the background doesn't hear of that.
pub fn store_progress(tab: BrowserTab, saved: Progress, is_heard: Bool = true) {
  tab.store(:local, slot_key, json.encode(saved), is_heard: is_heard)
}

pub fn clear_progress(tab: BrowserTab) { tab.store(:local, slot_key, none) }

// A save that has this job open, and this floor in it.
pub fn progress_in(job: Job, laid: SavedFloor, passed: List<Text> = []) -> Progress {
  var saved = Progress { open_job: job.id, passed }
  saved.floors[job.id] = laid
  saved
}

// Opens the page as if this text had been saved on an earlier visit.
pub fn open_stored(text: Str, address: Str = "/", has_touch: Bool = false) -> BrowserTab {
  tab = open_blank_tab()
  if has_touch { tab.add_touch_screen() }
  tab.store(:local, slot_key, text)
  tab.visit(address)
  tab
}

pub fn open_progress(saved: Progress, has_touch: Bool = false) -> BrowserTab {
  open_stored(json.encode(saved), has_touch: has_touch)
}

pub fn open_floor(job: Job, laid: SavedFloor, has_touch: Bool = false) -> BrowserTab {
  open_progress(progress_in(job, laid), has_touch: has_touch)
}

// The floor in the sketch has to come from the job's first crate.
pub fn open_sketch(job: Job, laid: Str, passed: List<Text> = []) -> BrowserTab {
  open_progress(progress_in(job, SavedFloor(sketch.read(laid), 0), passed: passed))
}
