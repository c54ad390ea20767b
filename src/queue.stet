// How requests become jobs. These functions take the time as a value, and use no ports.
import ./paths { SitePath }
import ./state { RebuildRequest, State, WaitingJob }
import ./timing { Timing }

// Saves a request, and makes sure that a waiting job covers it.
pub fn submit(edit state: State, key: (Text, Text), path: SitePath, timing: Timing, now: Moment) {
  arrived = state.next_tick()
  state.requests.insert(key, RebuildRequest { path, arrived, arrived_at: now })
  enqueue(edit state, path, WaitingJob { requests: 1, schedule: timing.for_request(now) })
}

// Adds work to the nearest waiting job that covers it, or else makes it a job of its own.
fn enqueue(edit state: State, path: SitePath, job: WaitingJob) {
  if state.waiting_job_for(path) is some((section, earlier)) {
    state.waiting.put(section, earlier.merged_with(job))
  } else {
    state.waiting.insert(path, job)
  }
}
