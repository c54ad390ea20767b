// Hands jobs to workers, who have them until they report or their leases end.
part of queue

// Returns the job that has been ready longest, of those that may start now.
pub fn next_available(state: State, timing: Timing, now: Moment) -> SitePath? {
  claim if result is some(path) {
    state.waiting.row(path) is not none and not overlaps_running(state, path)
  }

  // Workers are never sent away while a job is past its deadline, unless a rebuild is in its way.
  claim if result is none {
    every path: SitePath {
      if state.waiting.row(path) is some(job) and job.schedule.deadline <= now {
        overlaps_running(state, path)
      }
    }
  }

  // A job that's ready later than any wait allows was queued before the clock was set back. Nobody
  // can tell how long it has waited, so it counts as overdue.
  for row in state.waiting.all_by(it => it.ready_at).after(now + timing.max_wait) {
    if not is_blocked(state, row.key()) { return row.key() }
  }

  for row in state.waiting.all_by(it => it.ready_at).through(now) {
    path = row.key()
    if is_blocked(state, path) { continue }
    if row.value().schedule.deadline <= now or not awaits_merge(state, path) { return path }
  }

  none
}

fn is_blocked(state: State, path: SitePath) -> Bool {
  claim result == overlaps_running(state, path)

  state.running_job_for(path) is not none or state.has_running_inside(path)
}

// Whether a section above is only waiting for the rebuilds inside it to end before it absorbs this
// job. Starting the job would waste work and put that off, so it's kept back until its deadline.
fn awaits_merge(state: State, path: SitePath) -> Bool {
  paths.lineage(path).any(section => section != path and should_absorb(state, section))
}

// Gives a worker the job that `next_available` found, with all the waiting and held work that it
// covers.
pub fn start(
  edit state: State,
  path: SitePath,
  id: Str,
  worker: Str,
  timing: Timing,
  now: Moment,
) -> RunningJob {
  waiting = take_waiting(edit state, path)
  job = RunningJob {
    id,
    worker,
    work: holds.take_over(edit state, path, waiting.work),
    started: state.next_tick(),
    started_at: now,
    lease_ends_at: timing.lease_end(started_at: now, now: now),
  }

  state.running.insert(path, job)
  shares.pass_up(edit state, path)
  job
}

// Returns the path of the job with this id, if this worker holds it and its lease hasn't ended.
pub fn leased_path(state: State, id: Str, worker: Str, now: Moment) -> SitePath? {
  claim if result is some(path) { has_lease(state, path, id, worker, now) }
  claim every path: SitePath {
    if has_lease(state, path, id, worker, now) { result == path }
  }

  (path, job) = try state.running.find(it => it.id, id)
  if job.worker == worker and now < job.lease_ends_at { path } else { none }
}

// Like `leased_path`, but not for a stopped job, which can't be renewed and can't succeed.
pub fn unstopped_path(state: State, id: Str, worker: Str, now: Moment) -> SitePath? {
  path = try leased_path(state, id, worker, now)
  if state.running.get(path)?.is_stopped == false { path } else { none }
}

// The worker relies on the end that it was last given, so this never shortens a lease, even if a
// setting has been lowered since.
pub fn renew(edit state: State, path: SitePath, timing: Timing, now: Moment) -> RunningJob {
  var job = state.running.get(path) else panic("the job is running")
  job.lease_ends_at = max(job.lease_ends_at, timing.lease_end(job.started_at, now))
  state.running.put(path, job)
  job
}

// Makes sure that the job at this path will fail, at its worker's report or the end of its lease.
// Ending it now could let an overlapping rebuild start while that worker is still at work.
// Returns false if no job there has a lease.
pub fn stop(edit state: State, path: SitePath, now: Moment) -> Bool {
  job = state.running.get(path) else return false
  if job.lease_ends_at <= now { return false }
  if not job.is_stopped {
    state.running.put(path, RunningJob { ..job, is_stopped: true })
  }

  true
}
