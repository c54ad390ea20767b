// Questions about the stored data, which the queue and the rules both ask.
part of state

// A hold counts, since it may become a job.
pub fn State.job_count(self) -> Int { @waiting.size() + @running.size() + @holds.size() }

// A path whose cost hasn't been set counts as an ordinary page.
pub fn State.cost_of(self, path: SitePath) -> Cost { @costs.get(path) else 1 }

// Returns the nearest waiting job that covers this path.
pub fn State.waiting_job_for(self, path: SitePath) -> (SitePath, WaitingJob)? {
  claim if result is some((section, job)) {
    paths.covers(section, path) and @waiting.row(section) == some(job)
  }

  claim if result is none {
    every section: SitePath {
      if paths.covers(section, path) { @waiting.row(section) is none }
    }
  }

  for section in paths.lineage(path) {
    if @waiting.get(section) is some(job) { return (section, job) }
  }

  none
}

// Returns how many requests are waiting for the job at this path.
pub fn State.requests_in(self, path: SitePath, job: WaitingJob) -> Int {
  job.work.requests + @shares.sum_by(it => it.host, path)
}

pub fn State.has_waiting_above(self, path: SitePath) -> Bool {
  claim result == any section: SitePath {
    section != path and paths.covers(section, path) and @waiting.row(section) is not none
  }

  paths.lineage(path).any(section => section != path and @waiting.has(section))
}

pub fn State.has_waiting_inside(self, section: SitePath) -> Bool {
  claim result == @is_waiting_inside(section)

  inside = @waiting.all().with_prefix(section).after(section).limit(1).keys()
  prove if inside.first() is some(path) {
    path != section and paths.covers(section, path) and @waiting.row(path) is not none
  }

  not inside.is_empty()
}

// Whether this section, or one inside it, is held.
pub fn State.covers_hold(self, section: SitePath) -> Bool {
  claim result == @is_over_hold(section)

  covered = @holds.all().with_prefix(section).limit(1).keys()
  prove if covered.first() is some(path) {
    paths.covers(section, path) and @holds.row(path) is not none
  }

  not covered.is_empty()
}

// Returns the running job that covers this path.
pub fn State.running_job_for(self, path: SitePath) -> (SitePath, RunningJob)? {
  claim if result is some((section, job)) {
    paths.covers(section, path) and @running.row(section) == some(job)
  }

  claim if result is none {
    every section: SitePath {
      if paths.covers(section, path) { @running.row(section) is none }
    }
  }

  for section in paths.lineage(path) {
    if @running.get(section) is some(job) { return (section, job) }
  }

  none
}

pub fn State.has_running_inside(self, section: SitePath) -> Bool {
  claim result == @is_busy_inside(section)

  inside = @running.all().with_prefix(section).after(section).limit(1).keys()
  prove if inside.first() is some(path) {
    path != section and paths.covers(section, path) and @running.row(path) is not none
  }

  not inside.is_empty()
}

fn State.has_started_since(self, path: SitePath, tick: Tick) -> Bool {
  claim result == any section: SitePath {
    paths.covers(section, path) and @running.row(section) is some(job) and job.started > tick
  }

  paths.lineage(path).any(section => @running.get(section) is some(job) and job.started > tick)
}
