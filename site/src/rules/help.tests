import ./examples { cloakroom }

fn cloakrooms(numbers: [u32]) -> HelpedTiles {
  HelpedTiles(numbers.map(number => CrateId { job_id: cloakroom.id, number }), cloakroom.id)
}

test "a new crate skips the open crate's tiles and those that had help, whatever their spacers" {
  (first, no_help, third) = (Puzzle(cloakroom), cloakrooms([]), cloakrooms([3]))

  // Crates 2 and 1381 have the first crate's tiles, and crate 190 has the third's.
  expect next_crate(first, no_help, 2) == 3 and next_crate(first, no_help, 1381) == 1382
  expect next_crate(first, third, 2) == 4
  expect next_crate(first, no_help, 190) == 190 and next_crate(first, third, 190) == 191
}
