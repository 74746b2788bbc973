// The rooms that there are to tile, and the floors that their first crates are packed from.

// `id` names the job in saved games. `plan` and `opening` are sketches. The first crate starts with
// the floor in `opening`, if there is one. Any other crate starts with `taped_count` of its tiles
// laid and taped, since a large floor is too hard to get right from nothing.
pub data Job {
  key id: Text,
  title: Text,
  brief: Text,
  plan: Text,
  opening: Text? = none,
  taped_count: Int = 0,
}

pub const all: List<Job> = [
  Job {
    id: "last_three",
    title: "The last three",
    brief: "Three tiles to go. Find each one's gap, and raise it on spacers until its corners match the floor.",
    plan: """
        3 3 5
       2 1 2 3
      2 1 0 1 2
       2 3 1 2
        4 3 2
      """,
    opening: """
        3 3 5
       2 1 2 3
      2 1 0 1 2
       2 3 1 2
        4 . 2
      """,
    taped_count: 4,
  },
  Job {
    id: "cloakroom",
    title: "The cloakroom",
    brief: "A bare floor. Turn the first tiles so that a 0 meets the drain, and work uphill from there.",
    plan: """
       1 2 2
      1 0 1 3
       2 2 3
      """,
  },
  Job {
    id: "callback",
    title: "The callback",
    brief: "The last fitter left no steps, and yet the owner has wet feet. Find out why, and put it right.",
    plan: """
        2 3 4
       2 1 2 3
      3 0 3 4 5
       2 1 2 3
      """,
    opening: """
        2 3 4
       2 1 2 3
      3 0 3 1 2
       2 1 2 3
      """,
    taped_count: 3,
  },
  Job {
    id: "corner",
    title: "The corner drain",
    brief: "Everything has to fall to one corner, and some of these tiles are steep.",
    plan: """
        0 1
       1 2 3
      3 2 5 4
       4 4 6
      """,
  },
  Job {
    id: "long_run",
    title: "The long run",
    brief: "It's a long way to the drain. The taped tiles are right, so build between them.",
    plan: """
       6 4 4 3 1
      6 5 3 2 1 0
       6 5 3 3 2
      """,
    taped_count: 2,
  },
  Job {
    id: "ring",
    title: "The ring",
    brief: "Dye has to go round one side or the other, so somewhere there must be a ridge. The taped tiles are right.",
    plan: """
        5 5 6
       4 3 5 5
      4 2   4 5
       2 1 2 4
        0 2 4
      """,
    taped_count: 3,
  },
  Job {
    id: "hotel",
    title: "The hotel suite",
    brief: "Ten different shapes, and a guest who notices everything. The taped tiles are right.",
    plan: """
        5 3 3
       2 3 2 4
      2 1 0 2 5
       3 2 1 2
        4 3 3
      """,
    taped_count: 3,
  },
  Job {
    id: "locker_room",
    title: "The locker room",
    brief: "Forty tiles, one drain, and the team is back at five. The taped tiles are right.",
    plan: """
        3 2 3 4 4
       3 1 1 2 3 4
      4 2 0 1 2 3 5
       2 1 1 3 4 4
        3 3 2 4 5
      """,
    taped_count: 5,
  },
]

pub fn find(id: Str) -> Job? { all.first_where(job => job.id == id) }

// The first job after this one that hasn't been passed, going round to the start if need be.
pub fn next_to_pass(after: Job, passed_ids: [Text]) -> Job? {
  at = all.find(after) else never
  (all[at + 1..] + all[..at]).first_where(job => not passed_ids.has(job.id))
}
