// The terms that claims about the stored data are written in. They never run.
part of state

pub spec fn State.is_waiting_inside(self, section: SitePath) -> Bool {
  any path: SitePath {
    path != section and paths.covers(section, path) and @waiting.row(path) is not none
  }
}

pub spec fn State.is_busy_inside(self, section: SitePath) -> Bool {
  any path: SitePath {
    path != section and paths.covers(section, path) and @running.row(path) is not none
  }
}

pub spec fn State.is_over_hold(self, section: SitePath) -> Bool {
  any path: SitePath { paths.covers(section, path) and @holds.row(path) is not none }
}

// Whether work that was waiting at `path` is no worse off in the job at `section`. That job covers
// it, has no later deadline, and can't be blocked by a rebuild that wouldn't block `path` too.
pub spec fn State.job_keeps(self, section: SitePath, path: SitePath, deadline: Moment) -> Bool {
  paths.covers(section, path)
    and @waiting.row(section) is some(job)
    and job.schedule.deadline <= deadline
    and (section == path or not @is_busy_inside(section))
}

pub spec fn State.keeps(self, path: SitePath, deadline: Moment) -> Bool {
  any section: SitePath { @job_keeps(section, path, deadline) }
}

pub spec fn State.has_current_costs(self) -> Bool {
  every path: SitePath {
    if @waiting.row(path) is some(job) { job.cost == @cost_of(path) }
  }
}

pub proof fn new_state_has_current_costs() { claim State {}.has_current_costs() }
