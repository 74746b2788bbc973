// The row of jobs, with a tick or a star on each that has passed.
import icons { Icon }
import widgets/tabs
import ../rules/jobs
import ../state/game
import ../state/saving

pub view JobTabs() {
  <tabs.Tabs
    id="jobs"
    aria-label="Jobs"
    items={jobs.all}
    selected={game.job}
    on.select={game.open(value)}
  >
    view label(job) {
      (has_passed, has_star) = (saving.has_passed(job), saving.has_star(job))
      <span
        class="job"
        class.passed={has_passed}
        class.starred={has_star}
        data-tip={job.title}
        aria-hidden="true"
      >
        if has_star {
          <Icon name={icons.star}/>
        } else if has_passed {
          <Icon name={icons.check}/>
        } else {
          "{(jobs.all.find(job) else never) + 1}"
        }
      </span>
      <span class="sr-only">
        {job.title}
        if has_star { ", passed without help" } else if has_passed { ", passed" }
      </span>
    }
  </tabs.Tabs>
}
