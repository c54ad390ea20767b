// Takes applications' requests.
part of queue

pub data QueueFull {}

// Like `submit`, but fails if the queue has no room for the request, and the change then has to be
// discarded. A split looks for its own room, and nothing else adds to the jobs.
pub fn submit_if_room(
  edit state: State,
  key: (Text, Text),
  path: SitePath,
  timing: Timing,
  now: Moment,
) {
  // A request that adds no job is never refused.
  claim if fails { state.job_count() > (old state).job_count() }

  // A section with a rebuild running inside can't absorb its jobs yet, so it's one more until then.
  // It may use the spare room, since later requests inside it then add no jobs.
  spare = if state.has_waiting_inside(path) { timing.spare_jobs } else { 0 }
  limit = max(timing.max_jobs + spare, state.job_count())
  submit(edit state, key, path, timing, now)
  if state.job_count() > limit { fail QueueFull {} }
}

// Saves a request, and makes sure that it's held or that a waiting job covers it.
pub fn submit(edit state: State, key: (Text, Text), path: SitePath, timing: Timing, now: Moment) {
  claim state.holds.row(path) is not none or is_due_by(state, path, now + timing.max_wait)
  claim every other: SitePath {
    if is_new_job(old state, state, other) { state.holds.row(other) is none }
  }

  arrived = state.next_tick()
  state.requests.insert(key, RebuildRequest { path, arrived, arrived_at: now })
  state.totals.requests_received += 1
  cost = state.cost_of(path)
  tallies.add(edit state, path, Tally { first: arrived, requests: 1, unmerged_cost: cost })
  work = Work { requests: 1, unmerged_cost: cost }
  if holds.join(edit state, path, work) { return }
  enqueue(edit state, path, WaitingJob { work, schedule: timing.for_request(now), cost })
}
