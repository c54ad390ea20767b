// How the first release (2e0812f) differed from today's queue, so that tests can make its data. It
// had no tallies and no splits either.
import ./paths { SitePath }
import ./queue
import ./state { State, WaitingJob, Work }
import ./timing { Timing }

// A failed job joined the nearest waiting section, even if jobs were waiting inside it.
pub fn retry(edit state: State, path: SitePath, timing: Timing, now: Moment) {
  (section, waiting) = state.waiting_job_for(path) else {
    never_split = Timing { ..timing, split_after: Int.max_value() }
    return queue.record_failure(edit state, path, "it broke", never_split, now)
  }

  job = state.running.get(path) else panic("the job is running")
  state.running.remove(path)
  state.totals.jobs_failed += 1
  work = Work { ..job.work, failures: job.work.failures + 1, last_error: "it broke" }
  failed = WaitingJob { ..waiting, work, schedule: timing.for_retry(work.failures, now) }
  state.waiting.put(section, waiting.merged_with(failed))
  queue.set_cost(edit state, path, state.costs.get(path))  // This makes the merges that are due.
}

// Every request was counted in the job that it joined.
pub fn drop_shares(edit state: State) {
  for (_, share) in state.shares.remove_range(:all) {
    work = Work { requests: share.requests, unmerged_cost: share.unmerged_cost }
    _ = state.waiting.update(share.host, job => { job.work = job.work.merged_with(work) })
  }
}
