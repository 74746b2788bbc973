// The row of jobs, with a tick on each that has passed.
import icons { Icon }
import widgets/tabs
import ../rules/jobs
import ../state/game
import ../state/progress

pub view JobTabs() {
  <tabs.Tabs
    id="jobs"
    aria-label="Jobs"
    items={jobs.all}
    selected={game.job}
    on.select={game.open(value)}
  >
    view label(job) {
      has_passed = progress.has_passed(job)
      <span class="job" class.passed={has_passed} data-tip={job.title} aria-hidden="true">
        if has_passed {
          <Icon name={icons.check}/>
        } else {
          "{(jobs.all.find(job) else never) + 1}"
        }
      </span>
      <span class="sr-only">
        if has_passed { "{job.title}, passed" } else { {job.title} }
      </span>
    }
  </tabs.Tabs>
}
