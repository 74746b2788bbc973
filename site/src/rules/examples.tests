// The jobs by name, and some floors that fail them, for the tests of other modules.
import ./jobs { Job }

pub const last_three = named("last_three")
pub const cloakroom = named("cloakroom")
pub const callback = named("callback")
pub const corner_drain = named("corner")
pub const long_run = named("long_run")
pub const ring = named("ring")
pub const hotel = named("hotel")
pub const locker_room = named("locker_room")

// These are the jobs whose first crates come with tape.
pub const large_jobs = [long_run, ring, hotel, locker_room]

fn named(id: Str) -> Job { jobs.find(id) else panic("there's no such job") }

// This turns a generated number into a job.
pub fn any_job(number: Int) -> Job { jobs.all[number % jobs.all.size] }

// Each of these is a sketch of a complete floor from its job's first crate.

// It has two dips, and the wet tiles are enough to mend it.
pub const failed_cloakroom = " 2 2 0\n1 0 1 1\n 2 2 0"

// It has a dip, and a level gutter that reaches the drain.
pub const failed_corner_drain = "  0 0\n 2 3 1\n2 1 2 3\n 3 3 4"

// It has a dip at one end, and two dry tiles at the other have to come up too.
pub const failed_long_run = " 6 4 4 3 1\n6 5 3 2 1 0\n 4 5 4 2 1"

// It has two dips, and a dry tile at each end of the back row has to come up too.
pub const failed_hotel = "  3 1 2\n 2 3 2 4\n2 1 0 2 5\n 3 2 1 2\n  4 3 0"

// Its tape is in place, and four wet tiles and four dry ones have to come up.
pub const failed_locker_room = "  3 2 3 4 3\n 3 1 2 2 3 4\n4 2 0 1 2 3 5\n 2 1 1 3 4 4\n  3 3 2 4 3"
