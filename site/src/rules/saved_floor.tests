import ./examples { any_job }
import ./puzzle { Puzzle }
import ./samples { bungle }
import ./work { Work }

test "any floor comes back from its saved text just as it was" (job: u8, number: u32, seed: u32) {
  chosen = any_job(job)
  work = bungle(Puzzle(chosen, crate_number: number), seed)
  read_back = json.decode<SavedFloor>(json.encode(SavedFloor(work.floor, number)))
  crate = Puzzle(chosen, crate_number: read_back.crate_number).start.crate
  expect Work.resume(crate, read_back.poses()) == work
}
