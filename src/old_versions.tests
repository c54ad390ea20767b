// Imitates what old versions did, so that tests can make their data. upgrade.stet lists them.
import ./paths { SitePath }
import ./queue
import ./state { Share, State, WaitingJob, Work }
import ./timing { Timing }

// The versions that a test can run. The others' data is made by the edits below.
pub type Version = first_release | before_decoding | before_recount | latest

// A failed job joined the nearest waiting section, even if jobs were waiting inside it.
pub fn fail_as_first_release(edit state: State, path: SitePath, timing: Timing, now: Moment) {
  (section, waiting) = state.waiting_job_for(path) else {
    never_split = Timing { ..timing, split_after: Int.max_value() }
    return queue.record_failure(edit state, path, "it broke", never_split, now)
  }

  job = state.running.get(path) else panic("the job is running")
  state.running.remove(path)
  state.totals.jobs_failed += 1
  work = Work { ..job.work, failures: job.work.failures + 1, last_error: "it broke" }
  failed = WaitingJob { ..waiting, work, schedule: timing.for_retry(work.failures, now) }
  state.waiting.put(section, waiting.merged_with(failed))
  queue.set_cost(edit state, path, state.costs.get(path))  // This makes the merges that are due.
}

// The first release counted every request in the job that it joined.
pub fn drop_shares(edit state: State) {
  for (_, share) in state.shares.remove_range(:all) {
    _ = state.waiting.update(share.host, job => { job.work = job.work.merged_with(share.work()) })
  }
}

// Leaves the data as it was before tallies, so that the whole upgrade has yet to run.
pub fn drop_tallies(edit state: State) {
  _ = state.tallies.remove_range(:all)
  _ = state.sweeps.remove_range(:all)
  state.upgrade = State {}.upgrade
}

// Moves a request of "/" to a share that no job can take, as was common before passing up.
pub fn strand_share(edit state: State) {
  _ = state.waiting.update("/", job => {
    job.work.requests -= 1
    job.work.unmerged_cost -= 1
  })

  state.shares.put("/a/", Share { host: "/", requests: 1, unmerged_cost: 1 })
}
