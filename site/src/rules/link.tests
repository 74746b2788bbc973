import crc
import random
import ./examples { any_job, cloakroom }
import ./grid { Cell }
import ./samples { bungle }

// Tiles are laid at random, and then any number of them are lifted, taped or not.
fn any_link(job: u8, number: u32, seed: u32, is_helped: Bool) -> Link {
  puzzle = Puzzle(any_job(job), crate_number: number)
  var work = bungle(puzzle, seed), rng = random.new(seed)
  cells = copy work.floor.room.cells
  for cell in rng.sample(cells, rng.below(cells.size + 1)) { _ = work.lift(cell) }

  Link { puzzle, work, is_helped }
}

fn with_checksum(body: Str) -> Text { "{body}-{crc.crc32(0, body)}" }

test "any link is read back just as it was" (job: u8, number: u32, seed: u32, is_helped: Bool) {
  link = any_link(job, number, seed, is_helped)
  expect Link.read(link.text()) == link
}

test "a bare, an opening and a complete floor are read back, from the first crate and the last" {
  puzzle = Puzzle(each(jobs.all), crate_number: each(0, u32.max_value()))
  crate = puzzle.start.crate
  complete = Work.from_floor(crate, crate.plan)
  for work in [Work(crate), puzzle.start, complete] {
    link = Link { puzzle, work, is_helped: false }
    expect Link.read(link.text()) == link
  }
}

// People keep links, so the text can't change.
test "a link means the floor that it always has" {
  puzzle = Puzzle(cloakroom)
  laid = (Cell { column: 6, row: 0 }, Pose.reaching([4, 4, 3]) else never)
  link = Link { puzzle, work: Work.resume(puzzle.start.crate, [laid]), is_helped: true }
  expect link.text() == "cloakroom-0-1-000000000000443000000000000000-3082649977"
}

test "a link that's cut short, or has a character lost, added or changed, isn't read" {
  job = each(0..jobs.all.size)
  text = any_link(u8(job), u32(job * 111), u32(job), job % 2 == 0).text()
  for at in 0..text.size {
    (before, after) = (text[..at], text[at + 1..])
    other = if text[at] == '1' { "0" } else { "1" }
    for damaged in [
      "{before}",
      "{before}{after}",
      "{before}{other}{after}",
      "{text[..=at]}0{after}",
    ] {
      expect Link.read(damaged) is none
    }
  }
}

test "a link that the page wouldn't have written isn't read, though its checksum is right" {
  gaps = "000".repeat(8)
  expect Link.read(with_checksum("cloakroom-0-0-101000{gaps}")) is not none
  for body in [
    "attic-0-0-101000{gaps}", "cloakroom-4294967296-0-101000{gaps}", "cloakroom-+0-0-101000{gaps}",
    "cloakroom-0-2-101000{gaps}", "cloakroom-0-0-101{gaps}", "cloakroom-0-0-101000000{gaps}",
    // These have a step, a flat tile, too many spacers, a shape that's not in the crate, and
    // letters.
    "cloakroom-0-0-101102{gaps}", "cloakroom-0-0-111000{gaps}", "cloakroom-0-0-{gaps}000566",
    "cloakroom-0-0-303000{gaps}", "cloakroom-0-0-1é000{gaps}",
  ] {
    expect Link.read(with_checksum(body)) is none
  }
}

test "other text isn't read" (text: Text) { expect Link.read(text) is none }
