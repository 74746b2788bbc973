// The job in hand, and the floor as it stands.
import ../rules/jobs
import ../rules/puzzle { Puzzle }

pub var job = jobs.all[0]
pub var puzzle = Puzzle(@job)
pub var work = @puzzle.start
