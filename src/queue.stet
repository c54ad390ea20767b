// How requests become jobs. These functions take the time as a value, and use no ports.
import ./holds
import ./paths { SitePath }
import ./shares
import ./state { Cost, Reason, Rebuild, RebuildRequest, RunningJob, State, Tally, WaitingJob, Work }
import ./tallies
import ./timing { Schedule, Timing }

pub data QueueFull {}

// Like `submit`, but fails if the queue has no room for the request, and the change then has to be
// discarded. A split looks for its own room, and nothing else adds to the jobs.
pub fn submit_if_room(
  edit state: State,
  key: (Text, Text),
  path: SitePath,
  timing: Timing,
  now: Moment,
) {
  // A request that adds no job is never refused.
  claim if fails { state.job_count() > (old state).job_count() }

  // A section with a rebuild running inside can't absorb its jobs yet, so it's one more until then.
  // It may use the spare room, since later requests inside it then add no jobs.
  spare = if state.has_waiting_inside(path) { timing.spare_jobs } else { 0 }
  limit = max(timing.max_jobs + spare, state.job_count())
  submit(edit state, key, path, timing, now)
  if state.job_count() > limit { fail QueueFull {} }
}

// Saves a request, and makes sure that it's held or that a waiting job covers it.
pub fn submit(edit state: State, key: (Text, Text), path: SitePath, timing: Timing, now: Moment) {
  claim state.holds.row(path) is not none or is_due_by(state, path, now + timing.max_wait)
  claim every other: SitePath {
    if is_new_job(old state, state, other) { state.holds.row(other) is none }
  }

  arrived = state.next_tick()
  state.requests.insert(key, RebuildRequest { path, arrived, arrived_at: now })
  state.totals.requests_received += 1
  cost = state.cost_of(path)
  tallies.add(edit state, path, Tally { first: arrived, requests: 1, unmerged_cost: cost })
  work = Work { requests: 1, unmerged_cost: cost }
  if holds.join(edit state, path, work) { return }
  enqueue(edit state, path, WaitingJob { work, schedule: timing.for_request(now), cost })
}

// Whether a waiting job covers this path, and has this deadline or an earlier one.
spec fn is_due_by(state: State, path: SitePath, deadline: Moment) -> Bool {
  any section: SitePath {
    paths.covers(section, path)
      and state.waiting.row(section) is some(job)
      and job.schedule.deadline <= deadline
  }
}

// Whether all the work that was waiting before still is, and is no worse off.
spec fn keeps_all(before: State, after: State) -> Bool {
  every path: SitePath {
    if before.waiting.row(path) is some(job) { after.keeps(path, job.schedule.deadline) }
  }
}

spec fn is_covered(state: State, path: SitePath) -> Bool {
  any section: SitePath {
    paths.covers(section, path) and state.waiting.row(section) is not none
  }
}

spec fn is_new_job(before: State, after: State, path: SitePath) -> Bool {
  after.waiting.row(path) is not none and before.waiting.row(path) is none
}

spec fn may_promote_to(state: State, section: SitePath) -> Bool {
  state.costs.row(section) is not none and not state.is_over_hold(section)
}

// Whether each new waiting job is a promotion, and replaces those that were waiting inside it.
spec fn only_merges(before: State, after: State) -> Bool {
  every path: SitePath {
    if is_new_job(before, after, path) {
      before.is_waiting_inside(path)
        and not after.is_waiting_inside(path)
        and may_promote_to(before, path)
    }
  }
}

// Whether each new job is for this path, or is a promotion.
spec fn only_queues(before: State, after: State, path: SitePath) -> Bool {
  every other: SitePath {
    if is_new_job(before, after, other) { other == path or may_promote_to(after, other) }
  }
}

// Whether each new job inside a waiting section replaces those that were waiting inside it.
spec fn spares_sections(before: State, after: State) -> Bool {
  every path: SitePath {
    if is_new_job(before, after, path) and is_covered(before, path) {
      before.is_waiting_inside(path) and not after.is_waiting_inside(path)
    }
  }
}

// If two steps each do the waiting work no harm, then nor do both together.
proof fn harmless_in_turn(first: State, second: State, third: State) {
  require keeps_all(first, second), keeps_all(second, third)
  require spares_sections(first, second), spares_sections(second, third)
  require identical(second.running, third.running)

  claim keeps_all(first, third)
  claim spares_sections(first, third)
}

// What it would cost to rebuild all that's waiting.
spec fn queued_cost(state: State) -> Int { state.waiting.sum(job => job.cost) }

spec fn cost_at(state: State, path: SitePath) -> Int { state.waiting.row(path)?.cost else 0 }

// Whether the queue costs no more than it did, and strictly less if any job in it is new.
spec fn saves_work(before: State, after: State) -> Bool {
  if before.has_current_costs() {
    after.has_current_costs()
      and queued_cost(after) <= queued_cost(before)
      and every path: SitePath {
        if is_new_job(before, after, path) { queued_cost(after) < queued_cost(before) }
      }
  }
}

// Adds work to the nearest waiting job that covers it, or else makes it a job of its own.
fn enqueue(edit state: State, path: SitePath, job: WaitingJob, reach: Reach = :whole_path) {
  claim keeps_all(old state, state)
  claim is_due_by(state, path, job.schedule.deadline)
  claim spares_sections(old state, state)
  claim only_queues(old state, state, path)
  claim if (old state).has_current_costs() and job.cost == state.cost_of(path) {
    state.has_current_costs()
  }

  if state.waiting_job_for(path) is some((section, earlier)) {
    work = shares.set_aside(edit state, section, path, job.work)
    state.waiting.put(section, earlier.merged_with(WaitingJob { ..job, work }))
  } else {
    state.waiting.insert(path, job)
  }

  merge_upward(edit state, path, reach)
}

// How far up to look for merges. The end of a rebuild or a hold can let any section above merge.
// Inside a section that a split has just emptied, none was kept back, so the first section that
// doesn't merge ends the search. That saves looking at every section above each of its paths.
type Reach = whole_path | while_merging

// Makes the merges that a change at this path calls for.
//
// A section with a rebuild running inside it has to wait for that to end. Jobs that were merged
// into it would wait too, perhaps past their deadlines, so its merge is left until then.
fn merge_upward(edit state: State, path: SitePath, reach: Reach = :whole_path) {
  claim keeps_all(old state, state)
  claim only_merges(old state, state)
  claim saves_work(old state, state)
  claim if (old state).waiting.row(path) is not none and not state.is_busy_inside(path) {
    not state.is_waiting_inside(path)
  }

  for done, section in paths.lineage(path) {
    invariant keeps_all(old state, state)
    invariant only_merges(old state, state)
    invariant saves_work(old state, state)  // Each step saves work, and so does a chain of them.
    invariant if (old state).waiting.row(path) is not none {
      if done == 0 {
        state.waiting.row(path) is not none
      } else {
        not state.is_waiting_inside(path)
      }
    }

    if state.has_running_inside(section) { return }
    if should_absorb(state, section) {
      absorb(edit state, section)
    } else if reach is :while_merging {
      return
    }
  }
}

// Makes one job of those that a section covers, if it's waiting too or costs less than its
// children.
fn absorb(edit state: State, section: SitePath) {
  claim (state.waiting.row(section) is not none)
    == ((old state).waiting.row(section) is not none or is_cheaper(old state, section))
  claim saves_work(old state, state)

  // No proof can see the index's totals, so a promotion that they call for is added up again.
  if not state.waiting.has(section) and not is_cheaper(state, section) { return }
  merged = take_waiting(edit state, section)
  state.waiting.insert(section, WaitingJob { ..merged, cost: state.cost_of(section) })
}

// Whether two or more jobs are waiting directly inside this section, and cost more than it does.
fn is_cheaper(state: State, section: SitePath) -> Bool {
  claim if result and state.has_current_costs() {
    state.cost_of(section)
      < state.waiting.keys_in(:prefix(section)).sum(path => cost_at(state, path))
  }

  cost = state.costs.get(section) else return false
  children = state.waiting.keys_in(:prefix(section)).filter(path => paths.parent(path) == section)
  children.size >= 2 and cost < children.sum(path => state.cost_of(path))
}

// Whether the jobs that are waiting inside this section should become one job for all of it.
fn should_absorb(state: State, section: SitePath) -> Bool {
  claim if result {
    state.waiting.row(section) is not none
      or (state.is_waiting_inside(section) and may_promote_to(state, section))
  }

  claim if state.waiting.row(section) is not none { result }

  state.waiting.has(section) or is_worth_promoting(state, section)
}

// Whether several jobs are waiting directly inside this section, and cost more than it does. A
// section whose cost is unknown could be any size, so it's never promoted to. Nor is one that
// covers a hold, since that would undo the split.
fn is_worth_promoting(state: State, section: SitePath) -> Bool {
  cost = state.costs.get(section) else return false
  state.waiting.count_by(it => it.parent, section) >= 2
    and cost < state.waiting.sum_by(it => it.parent, section)
    and not state.covers_hold(section)
}

// Sets what a path costs, or with none forgets it, and makes any promotion that's now cheaper.
pub fn set_cost(edit state: State, path: SitePath, cost: Cost?) {
  if cost is some(known) { state.costs.put(path, known) } else { state.costs.remove(path) }
  current = state.cost_of(path)
  _ = state.waiting.update(path, job => { job.cost = current })
  merge_upward(edit state, path)
}

// Returns the job that has been ready longest, of those that may start now.
pub fn next_available(state: State, timing: Timing, now: Moment) -> SitePath? {
  claim if result is some(path) {
    state.waiting.row(path) is not none and not overlaps_running(state, path)
  }

  // Workers are never sent away while a job is past its deadline, unless a rebuild is in its way.
  claim if result is none {
    every path: SitePath {
      if state.waiting.row(path) is some(job) and job.schedule.deadline <= now {
        overlaps_running(state, path)
      }
    }
  }

  // A job that's ready later than any wait allows was queued before the clock was set back. Nobody
  // can tell how long it has waited, so it counts as overdue.
  for row in state.waiting.all_by(it => it.ready_at).after(now + timing.max_wait) {
    if not is_blocked(state, row.key()) { return row.key() }
  }

  for row in state.waiting.all_by(it => it.ready_at).through(now) {
    path = row.key()
    if is_blocked(state, path) { continue }
    if row.value().schedule.deadline <= now or not awaits_merge(state, path) { return path }
  }

  none
}

spec fn overlaps_running(state: State, path: SitePath) -> Bool {
  any other: SitePath {
    state.running.row(other) is not none
      and (paths.covers(other, path) or paths.covers(path, other))
  }
}

fn is_blocked(state: State, path: SitePath) -> Bool {
  claim result == overlaps_running(state, path)

  state.running_job_for(path) is not none or state.has_running_inside(path)
}

// Whether a section above is only waiting for the rebuilds inside it to end before it absorbs this
// job. Starting the job would waste work and put that off, so it's kept back until its deadline.
fn awaits_merge(state: State, path: SitePath) -> Bool {
  paths.lineage(path).any(section => section != path and should_absorb(state, section))
}

// Gives a worker the job that `next_available` found, with all the waiting and held work that it
// covers.
pub fn start(
  edit state: State,
  path: SitePath,
  id: Str,
  worker: Str,
  timing: Timing,
  now: Moment,
) -> RunningJob {
  waiting = take_waiting(edit state, path)
  job = RunningJob {
    id,
    worker,
    work: holds.take_over(edit state, path, waiting.work),
    started: state.next_tick(),
    started_at: now,
    lease_ends_at: timing.lease_end(started_at: now, now: now),
  }

  state.running.insert(path, job)
  shares.pass_up(edit state, path)
  job
}

spec fn has_lease(state: State, path: SitePath, id: Str, worker: Str, now: Moment) -> Bool {
  state.running.row(path) is some(job)
    and job.id == id
    and job.worker == worker
    and now < job.lease_ends_at
}

// Returns the path of the job with this id, if this worker holds it and its lease hasn't ended.
pub fn leased_path(state: State, id: Str, worker: Str, now: Moment) -> SitePath? {
  claim if result is some(path) { has_lease(state, path, id, worker, now) }
  claim every path: SitePath {
    if has_lease(state, path, id, worker, now) { result == path }
  }

  (path, job) = try state.running.find(it => it.id, id)
  if job.worker == worker and now < job.lease_ends_at { path } else { none }
}

// Like `leased_path`, but not for a stopped job, which can't be renewed and can't succeed.
pub fn unstopped_path(state: State, id: Str, worker: Str, now: Moment) -> SitePath? {
  path = try leased_path(state, id, worker, now)
  if state.running.get(path)?.is_stopped == false { path } else { none }
}

// The worker relies on the end that it was last given, so this never shortens a lease, even if a
// setting has been lowered since.
pub fn renew(edit state: State, path: SitePath, timing: Timing, now: Moment) -> RunningJob {
  var job = state.running.get(path) else panic("the job is running")
  job.lease_ends_at = max(job.lease_ends_at, timing.lease_end(job.started_at, now))
  state.running.put(path, job)
  job
}

// Ends a running job, which satisfies the requests that it covers and that came before its start.
pub fn succeed(edit state: State, path: SitePath, now: Moment) {
  job = take_running(edit state, path)
  state.rebuilds.insert((path, job.started), Rebuild {
    started_at: job.started_at,
    finished_at: now,
  })

  state.totals.jobs_succeeded += 1
  state.totals.requests_satisfied += job.work.requests
  state.totals.unmerged_cost += job.work.unmerged_cost
  state.totals.merged_cost += state.cost_of(path)
  tallies.strike_off(edit state, path, job.started, now)
  finished = holds.count_off(edit state, path, job.work)
  merge_and_end_holds(edit state, path, finished, now)
  shares.pass_up(edit state, path)
}

// Makes the merges that were waiting for the rebuild of `path`, and ends the holds that it
// finished.
fn merge_and_end_holds(edit state: State, path: SitePath, finished: [SitePath], now: Moment) {
  claim keeps_all(old state, state)
  claim spares_sections(old state, state)
  claim only_ends_holds(old state, state)
  claim if (old state).has_current_costs() { state.has_current_costs() }

  merge_upward(edit state, path)
  for section in finished {
    spec earlier = state
    end_hold(edit state, section, now)
    proof harmless_in_turn(old state, earlier, state)
  }
}

// Whether each hold is as it was, or has ended and left a job for its requests. Any other new job
// has to be a promotion.
spec fn only_ends_holds(before: State, after: State) -> Bool {
  every path: SitePath {
    if after.holds.row(path) is not none {
      after.holds.row(path) == before.holds.row(path) and not is_new_job(before, after, path)
    } else if before.holds.row(path) is some(hold) {
      hold.work.requests == 0 or is_covered(after, path)
    } else {
      not is_new_job(before, after, path) or may_promote_to(after, path)
    }
  }
}

// Makes sure that the job at this path will fail, at its worker's report or the end of its lease.
// Ending it now could let an overlapping rebuild start while that worker is still at work.
// Returns false if no job there has a lease.
pub fn stop(edit state: State, path: SitePath, now: Moment) -> Bool {
  job = state.running.get(path) else return false
  if job.lease_ends_at <= now { return false }
  if not job.is_stopped {
    state.running.put(path, RunningJob { ..job, is_stopped: true })
  }

  true
}

// Why a job ended without success.
type Cause = stopped | reported(Reason) | out_of_time | lease_ended

// A stop comes before anything else that went wrong. With no stop and no report, the lease has
// ended.
fn cause_of(job: RunningJob, report: Reason?, timing: Timing) -> Cause {
  if job.is_stopped { return :stopped }
  if report is some(reason) { return :reported(reason) }
  if job.lease_ends_at >= timing.time_limit(job.started_at) { :out_of_time } else { :lease_ended }
}

fn Cause.reason(self) -> Reason {
  match self {
    :stopped => "stopped by an administrator"
    :reported(reason) => reason
    :out_of_time => "the rebuild reached its time limit"
    :lease_ended => "the worker's lease ended"
  }
}

// Ends a job that its worker has finished, but only if it was stopped.
pub fn end_if_stopped(edit state: State, path: SitePath, timing: Timing, now: Moment) {
  if state.running.get(path)?.is_stopped == true {
    record_failure(edit state, path, none, timing, now)
  }
}

// Ends a running job that didn't succeed, and splits it or queues it again. `report` is the error
// that its worker gave, if it gave one.
pub fn record_failure(
  edit state: State,
  path: SitePath,
  report: Reason?,
  timing: Timing,
  now: Moment,
) {
  if state.has_running_inside(path) { panic("nothing runs inside a running job") }
  if state.covers_hold(path) {
    panic("a running job has taken over the holds that it covers")
  }

  job = take_running(edit state, path)
  state.totals.jobs_failed += 1
  cause = cause_of(job, report, timing)
  work = Work { ..job.work, failures: job.work.failures + 1, last_error: cause.reason() }
  should_split = work.failures >= timing.split_after or cause is :stopped | :out_of_time
  if should_split and split_paths(state, path, timing) is some(asked) {
    split(edit state, path, work, asked, now)
  } else {
    retry(edit state, path, work, timing, now)
  }
}

// Returns the paths that a failed section's requests are for, if it can be split into them.
fn split_paths(state: State, section: SitePath, timing: Timing) -> List<(SitePath, Tally)>? {
  if state.has_waiting_above(section) { return none }

  // The hold takes one place, and the jobs that are waiting in the section give theirs up.
  room = timing.max_jobs - state.job_count() - 1 + state.waiting.count_prefix(section)

  // That's enough to find one too many, even if the section itself was asked for.
  asked = tallies.list(state, section, limit: room + 2)
  if 1 <= asked.count(((path, _)) => path != section) <= room { asked } else { none }
}

// Holds a section, and queues each request inside it under its own path.
fn split(
  edit state: State,
  section: SitePath,
  take work: Work,
  asked: [(SitePath, Tally)],
  now: Moment,
) {
  proved require every (path, _) in asked {
    paths.covers(section, path) and state.tallies.row(path) is not none
  }

  claim state.holds.row(section) is not none and state.waiting.row(section) is none
  claim every path: SitePath { path == section or awaits_the_same(old state, state, path) }
  claim if (old state).has_current_costs() { state.has_current_costs() }

  // Each new job is a promotion, or is for a path in the section that was asked for.
  claim every path: SitePath {
    if is_new_job(old state, state, path) and not may_promote_to(state, path) {
      paths.covers(section, path)
        and state.tallies.row(path) is not none
        and state.holds.row(path) is none
    }
  }

  // The work outside the section is no worse off.
  claim every path: SitePath {
    if not paths.covers(section, path) and (old state).waiting.row(path) is some(job) {
      state.keeps(path, job.schedule.deadline)
    }
  }

  claim every path: SitePath {
    if not paths.covers(section, path)
        and is_new_job(old state, state, path)
        and is_covered(old state, path) {
      (old state).is_waiting_inside(path) and not state.is_waiting_inside(path)
    }
  }

  if state.waiting.has(section) or state.has_waiting_inside(section) {
    work = work.merged_with(take_waiting(edit state, section).work)
  }

  parts = holds.begin(edit state, section, work, asked)
  hold_or_enqueue(edit state, parts, now)
}

// Adds each path's work to its hold, or else queues it.
fn hold_or_enqueue(edit state: State, parts: [(SitePath, Work)], now: Moment) {
  claim keeps_all(old state, state)
  claim spares_sections(old state, state)
  claim only_adds(old state, state, parts)
  claim if (old state).has_current_costs() { state.has_current_costs() }

  for (path, work) in parts {
    invariant only_adds(old state, state, parts)

    spec earlier = state
    if not holds.join(edit state, path, work) {
      enqueue(edit state, path, job_at_once(state, path, work, now), :while_merging)
    }

    proof harmless_in_turn(old state, earlier, state)
  }
}

spec fn awaits_the_same(before: State, after: State, path: SitePath) -> Bool {
  after.holds.row(path)?.split == before.holds.row(path)?.split
    and after.holds.row(path)?.awaited == before.holds.row(path)?.awaited
}

// Whether the holds wait for what they did, and each new job is for one of these parts that isn't
// held, or is a promotion.
spec fn only_adds(before: State, after: State, parts: [(SitePath, Work)]) -> Bool {
  every path: SitePath {
    awaits_the_same(before, after, path)
      and if is_new_job(before, after, path) {
        may_promote_to(before, path)
          or (before.holds.row(path) is none and any part in parts { part.0 == path })
      }
  }
}

fn job_at_once(state: State, path: SitePath, work: Work, now: Moment) -> WaitingJob {
  WaitingJob { work, schedule: Schedule.at_once(now), cost: state.cost_of(path) }
}

fn retry(edit state: State, path: SitePath, work: Work, timing: Timing, now: Moment) {
  proved require not state.is_busy_inside(path)

  claim keeps_all(old state, state)
  claim is_covered(state, path)
  claim spares_sections(old state, state)
  claim only_queues(old state, state, path)
  claim if (old state).has_current_costs() { state.has_current_costs() }

  schedule = timing.for_retry(work.failures, now)
  failed = WaitingJob { work, schedule, cost: state.cost_of(path) }

  // A job that's waiting inside this one would satisfy some of its requests, but only a split
  // divides a job's work. So it absorbs such jobs, and doesn't leave them to join a section above.
  if state.has_waiting_inside(path) and not state.waiting.has(path) {
    state.waiting.insert(path, failed)
    merge_upward(edit state, path)
  } else {
    enqueue(edit state, path, failed)
  }

  shares.pass_up(edit state, path)
}

// Counts a job as failed, but only if its lease has ended.
pub fn end_lease(edit state: State, path: SitePath, timing: Timing, now: Moment) {
  claim if state.running.row(path) is some(job) { now < job.lease_ends_at }

  if state.running.get(path) is some(job) and job.lease_ends_at <= now {
    record_failure(edit state, path, none, timing, now)
  }
}

// Ends a hold, queues its requests, and makes any promotion that it had kept back.
pub fn end_hold(edit state: State, path: SitePath, now: Moment) {
  claim keeps_all(old state, state)
  claim spares_sections(old state, state)
  claim only_ends_holds(old state, state)
  claim if (old state).has_current_costs() { state.has_current_costs() }

  work = state.holds.get(path)?.work else panic("the section is held")
  state.holds.remove(path)
  if work.requests == 0 { return merge_upward(edit state, path) }
  enqueue(edit state, path, job_at_once(state, path, work, now))
}

fn take_running(edit state: State, path: SitePath) -> RunningJob {
  job = state.running.get(path) else panic("the job is running")
  state.running.remove(path)
  job
}

// Removes the waiting jobs that a section covers, and returns them as one. There must be some.
fn take_waiting(edit state: State, section: SitePath) -> WaitingJob {
  claim every path: SitePath {
    state.waiting.row(path)
      == if paths.covers(section, path) { none } else { (old state).waiting.row(path) }
  }

  claim every path: SitePath {
    if paths.covers(section, path) and (old state).waiting.row(path) is some(job) {
      result.schedule.deadline <= job.schedule.deadline
    }
  }

  claim queued_cost(state)
    == queued_cost(old state)
      - (old state).waiting.keys_in(:prefix(section)).sum(path => cost_at(old state, path))

  claim queued_cost(state) <= queued_cost(old state) - cost_at(old state, section)

  var merged: WaitingJob? = none
  covered = state.waiting.keys_in(:prefix(section))
  for done, path in covered {
    invariant every other: SitePath {
      state.waiting.row(other)
        == if covered[..done].has(other) { none } else { (old state).waiting.row(other) }
    }

    invariant queued_cost(state)
      == queued_cost(old state) - covered[..done].sum(taken => cost_at(old state, taken))
    invariant every taken in covered[..done] {
      (old state).waiting.row(taken) is some(job)
        and merged is some(all)
        and all.schedule.deadline <= job.schedule.deadline
    }

    job = state.waiting.get(path) else panic("a key that was just listed has a row")
    merged = if merged is some(others) { others.merged_with(job) } else { job }
    state.waiting.remove(path)
  }

  job = merged else panic("the section has a waiting job")
  WaitingJob { ..job, work: shares.collect(edit state, section, job.work) }
}
