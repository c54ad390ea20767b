// Ends running jobs. A success satisfies their requests, and after a failure they're queued again.
part of queue

// Ends a running job, which satisfies the requests that it covers and that came before its start.
pub fn succeed(edit state: State, path: SitePath, now: Moment) {
  job = take_running(edit state, path)
  state.rebuilds.insert((path, job.started), Rebuild {
    started_at: job.started_at,
    finished_at: now,
  })

  state.totals.jobs_succeeded += 1
  state.totals.requests_satisfied += job.work.requests
  state.totals.unmerged_cost += job.work.unmerged_cost
  state.totals.merged_cost += state.cost_of(path)
  tallies.strike_off(edit state, path, job.started, now)
  finished = holds.count_off(edit state, path, job.work)
  merge_and_end_holds(edit state, path, finished, now)
  shares.pass_up(edit state, path)
}

// Makes the merges that were waiting for the rebuild of `path`, and ends the holds that it
// finished.
fn merge_and_end_holds(edit state: State, path: SitePath, finished: [SitePath], now: Moment) {
  claim keeps_all(old state, state)
  claim spares_sections(old state, state)
  claim only_ends_holds(old state, state)
  claim if (old state).has_current_costs() { state.has_current_costs() }

  merge_upward(edit state, path)
  for section in finished {
    spec earlier = state
    end_hold(edit state, section, now)
    proof harmless_in_turn(old state, earlier, state)
  }
}

// Counts a job as failed, but only if its lease has ended.
pub fn end_lease(edit state: State, path: SitePath, timing: Timing, now: Moment) {
  claim if state.running.row(path) is some(job) { now < job.lease_ends_at }

  if state.running.get(path) is some(job) and job.lease_ends_at <= now {
    record_failure(edit state, path, none, timing, now)
  }
}

// Ends a job that its worker has finished, but only if it was stopped.
pub fn end_if_stopped(edit state: State, path: SitePath, timing: Timing, now: Moment) {
  if state.running.get(path)?.is_stopped == true {
    record_failure(edit state, path, none, timing, now)
  }
}

// Ends a running job that didn't succeed, and splits it or queues it again. `report` is the error
// that its worker gave, if it gave one.
pub fn record_failure(
  edit state: State,
  path: SitePath,
  report: Reason?,
  timing: Timing,
  now: Moment,
) {
  if state.has_running_inside(path) { panic("nothing runs inside a running job") }
  if state.covers_hold(path) {
    panic("a running job has taken over the holds that it covers")
  }

  job = take_running(edit state, path)
  state.totals.jobs_failed += 1
  cause = cause_of(job, report, timing)
  work = Work { ..job.work, failures: job.work.failures + 1, last_error: cause.reason() }
  should_split = work.failures >= timing.split_after or cause is :stopped | :out_of_time
  if should_split and split_paths(state, path, timing) is some(asked) {
    split(edit state, path, work, asked, now)
  } else {
    retry(edit state, path, work, timing, now)
  }
}

// Why a job ended without success.
type Cause = stopped | reported(Reason) | out_of_time | lease_ended

// A stop comes before anything else that went wrong. With no stop and no report, the lease has
// ended.
fn cause_of(job: RunningJob, report: Reason?, timing: Timing) -> Cause {
  if job.is_stopped { return :stopped }
  if report is some(reason) { return :reported(reason) }
  if job.lease_ends_at >= timing.time_limit(job.started_at) { :out_of_time } else { :lease_ended }
}

fn Cause.reason(self) -> Reason {
  match self {
    :stopped => "stopped by an administrator"
    :reported(reason) => reason
    :out_of_time => "the rebuild reached its time limit"
    :lease_ended => "the worker's lease ended"
  }
}

fn retry(edit state: State, path: SitePath, work: Work, timing: Timing, now: Moment) {
  proved require not state.is_busy_inside(path)

  claim keeps_all(old state, state)
  claim is_covered(state, path)
  claim spares_sections(old state, state)
  claim only_queues(old state, state, path)
  claim if (old state).has_current_costs() { state.has_current_costs() }

  schedule = timing.for_retry(work.failures, now)
  failed = WaitingJob { work, schedule, cost: state.cost_of(path) }

  // A job that's waiting inside this one would satisfy some of its requests, but only a split
  // divides a job's work. So it absorbs such jobs, and doesn't leave them to join a section above.
  if state.has_waiting_inside(path) and not state.waiting.has(path) {
    state.waiting.insert(path, failed)
    merge_upward(edit state, path)
  } else {
    enqueue(edit state, path, failed)
  }

  shares.pass_up(edit state, path)
}

fn take_running(edit state: State, path: SitePath) -> RunningJob {
  job = state.running.get(path) else panic("the job is running")
  state.running.remove(path)
  job
}
