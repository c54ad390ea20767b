// What has become of a request. A request doesn't name its job, since a merge would then have to
// rewrite every request in it. Its progress is looked up along its path instead.
import ./paths { SitePath }
import ./state { Hold, Rebuild, RebuildRequest, RunningJob, State, Tick, WaitingJob }

// Each case has the path of the job, which may be a section above the request's.
pub type Progress =
  | waiting(SitePath, WaitingJob)
  | running(SitePath, RunningJob)
  | held(SitePath, Hold)
  | satisfied(SitePath, Rebuild)

// Whether a rebuild of `path` started at this tick and succeeded, in time to satisfy the request.
spec fn satisfies(state: State, path: SitePath, started: Tick, request: RebuildRequest) -> Bool {
  paths.covers(path, request.path)
    and started > request.arrived
    and state.rebuilds.row((path, started)) is not none
}

pub spec fn is_satisfied(state: State, request: RebuildRequest) -> Bool {
  any path: SitePath, started: Tick { satisfies(state, path, started, request) }
}

pub fn of(state: State, request: RebuildRequest) -> Progress {
  // A request is satisfied only by a covering rebuild that started after it arrived.
  claim if result is :satisfied(path, _) {
    any started: Tick { satisfies(state, path, started, request) }
  }

  // And any such rebuild satisfies it.
  claim every path: SitePath, started: Tick {
    if satisfies(state, path, started, request) { result is :satisfied(_, _) }
  }

  if first_rebuild_for(state, request) is some((path, _, rebuild)) {
    return :satisfied(path, rebuild)
  }

  of_unsatisfied(state, request.path, request.arrived)
}

// Returns the job or the hold that has an unsatisfied request.
pub fn of_unsatisfied(state: State, asked: SitePath, arrived: Tick) -> Progress {
  if state.running_job_for(asked) is some((path, job)) and job.started > arrived {
    return :running(path, job)
  }

  if state.holds.get(asked) is some(hold) { return :held(asked, hold) }

  (path, job) = state.waiting_job_for(asked) else panic("a job covers every request")
  :waiting(path, job)
}

// Returns the earliest rebuild that covers the request and started after it arrived. Such rebuilds
// overlap, so they ran one at a time, and a later one never changes the answer.
fn first_rebuild_for(state: State, request: RebuildRequest) -> (SitePath, Tick, Rebuild)? {
  claim if result is some((path, started, rebuild)) {
    satisfies(state, path, started, request)
      and state.rebuilds.row((path, started)) == some(rebuild)
  }

  claim if result is none {
    every path: SitePath, started: Tick { not satisfies(state, path, started, request) }
  }

  var first: (SitePath, Tick, Rebuild)? = none
  sections = paths.lineage(request.path)
  for done, section in sections {
    invariant if first is none {
      every path in sections[..done] {
        every started: Tick { not satisfies(state, path, started, request) }
      }
    }

    (started, rebuild) = next_rebuild_of(state, section, request.arrived) else continue
    if first is some((_, earlier, _)) and earlier < started { continue }
    first = (section, started, rebuild)
  }

  first
}

// Returns the first rebuild of just this path that started after this tick.
fn next_rebuild_of(state: State, path: SitePath, after: Tick) -> (Tick, Rebuild)? {
  claim if result is some((started, rebuild)) {
    started > after and state.rebuilds.row((path, started)) == some(rebuild)
  }

  claim if result is none {
    every started: Tick {
      if started > after { state.rebuilds.row((path, started)) is none }
    }
  }

  for row in state.rebuilds.all().under(path).after((path, after)) {
    return (row.key().1, row.value())
  }

  none
}
