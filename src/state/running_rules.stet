// The rules for running jobs: how they start, how long their leases last, and how they end.
part of state

fn jobs_run_apart(before: State, after: State, edit tx: Tx) {
  run_apart = after.running.all_changes(before.running, (path, was, now) => {
    is_new = was is none and now is not none

    // Looking at `before` too means that a claim can't end a job to make room for another.
    not is_new or not (before.has_running_around(path) or after.has_running_around(path))
  })

  kept = tx.keeps_rule("a path and its ancestor never run together", run_apart)
  proved require kept
}

fn State.has_running_around(self, path: SitePath) -> Bool {
  @has_running_above(path) or @has_running_inside(path)
}

fn State.has_running_above(self, path: SitePath) -> Bool {
  claim result == any section: SitePath {
    section != path and paths.covers(section, path) and @running.row(section) is not none
  }

  paths.lineage(path).any(section => section != path and @running.has(section))
}

fn jobs_start_in_order(before: State, after: State, edit tx: Tx) {
  in_order = after.running.all_changes(before.running, (_, was, now) => {
    job = now else return true
    if was is some(earlier) { return job.started == earlier.started }
    before.last_tick < job.started <= after.last_tick
  })

  kept = tx.keeps_rule("a job starts at a new tick, and never replaces a running one", in_order)
  proved require kept
}

fn rebuilds_really_ran(before: State, after: State, edit tx: Tx) {
  really_ran = after.rebuilds.all_changes(before.rebuilds, ((path, started), was, _) => {
    was is none and before.running.get(path)?.started == started and not after.running.has(path)
  })

  kept = tx.keeps_rule("a rebuild is recorded as its job ends, and then never changes", really_ran)
  proved require kept
}

fn running_work_is_never_dropped(before: State, after: State, edit tx: Tx) {
  is_accounted_for = after.running.all_changes(before.running, (path, was, now) => {
    job = was else return true
    now is not none
      or after.rebuilds.has((path, job.started))
      or after.holds.has(path)
      or after.waiting_job_for(path) is not none
  })

  kept = tx.keeps_rule("running work is never dropped", is_accounted_for)
  proved require kept
}

// What a change does to one running job. Any edit that isn't a stop or a recount is judged as a
// renewal.
type JobChange = start | renewal | stop | recount | end

fn job_change(was: RunningJob?, now: RunningJob?, may_recount: Bool) -> JobChange {
  earlier = was else return :start
  job = now else return :end
  if may_recount and earlier.differs_only_in_counts(job) { return :recount }
  if job.is_stopped and not earlier.is_stopped { :stop } else { :renewal }
}

// Whether this change is the upgrade's recount, which happens once.
fn is_recount(before: State, after: State) -> Bool {
  before.upgrade is :tallied and after.upgrade is :recounted
}

fn jobs_stay_with_their_workers(before: State, after: State, edit tx: Tx) {
  are_allowed = after.running.all_changes(before.running, (_, was, now) => {
    job = was else return true
    (has_lease, is_worker) = (tx.now < job.lease_ends_at, tx.user_id == job.worker)
    match job_change(was, now, is_recount(before, after)) {
      :start | :recount => true
      :renewal => has_lease and is_worker
      :stop => has_lease and now == RunningJob { ..job, is_stopped: true }
      :end => if has_lease { is_worker } else { is_server(tx) }
    }
  })

  kept = tx.keeps_rule(
    "a job is its worker's until the lease ends, and others can only stop or recount it",
    are_allowed,
  )
  proved require kept
}

fn jobs_succeed_in_time(before: State, after: State, edit tx: Tx) {
  in_time = after.rebuilds.all_changes(before.rebuilds, ((path, _), _, _) => {
    before.running.get(path) is some(job) and tx.now < job.lease_ends_at
  })

  kept = tx.keeps_rule("a job succeeds only while its lease lasts", in_time)
  proved require kept
}

fn leases_never_move_or_shrink(before: State, after: State, edit tx: Tx) {
  leases_stand = after.running.all_changes(before.running, (_, was, now) => {
    job = now else return true
    earlier = was else return job.worker == tx.user_id
    job.worker == earlier.worker
      and job.id == earlier.id
      and job.lease_ends_at >= earlier.lease_ends_at
  })

  kept =
    tx.keeps_rule("a lease stays with the worker that claimed it, and never shrinks", leases_stand)
  proved require kept
}

// A lease that was given under a higher limit stands, but can't grow.
fn leases_end_by_the_time_limit(before: State, after: State, edit tx: Tx) {
  max_run = settings.Given<Timing>.get().max_run
  within_limit = after.running.all_changes(before.running, (_, was, now) => {
    job = now else return true
    earlier = was else return job.started_at == tx.now and job.lease_ends_at <= tx.now + max_run
    job.started_at == earlier.started_at
      and job.lease_ends_at <= max(earlier.lease_ends_at, earlier.started_at + max_run)
  })

  kept = tx.keeps_rule("no lease is set to end past its job's time limit", within_limit)
  proved require kept
}

fn stops_last_for_one_claim(before: State, after: State, edit tx: Tx) {
  stay_stopped = after.running.all_changes(before.running, (_, was, now) => {
    job = now else return true
    earlier = was else return not job.is_stopped
    not earlier.is_stopped or (job.is_stopped and job.lease_ends_at == earlier.lease_ends_at)
  })

  kept = tx.keeps_rule("a stop lasts for one claim, whose lease can't grow", stay_stopped)
  proved require kept
}

fn stopped_jobs_never_succeed(before: State, after: State, edit tx: Tx) {
  none_stopped = after.rebuilds.all_changes(before.rebuilds, ((path, _), _, _) => {
    before.running.get(path) is some(job) and not job.is_stopped
  })

  kept = tx.keeps_rule("a stopped job never succeeds", none_stopped)
  proved require kept
}

fn starts_use_up_waiting_work(before: State, after: State, edit tx: Tx) {
  use_up_work = after.running.all_changes(before.running, (path, was, now) => {
    if was is not none or now is none { return true }
    before.waiting.has(path)
      and not after.waiting.has(path)
      and not after.has_waiting_inside(path)
      and not after.covers_hold(path)
  })

  kept = tx.keeps_rule("a job that starts was waiting, and takes all it covers", use_up_work)
  proved require kept
}
