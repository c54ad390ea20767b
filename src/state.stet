// The stored data, and the rules that every change to it has to pass.
part state/lookups, state/specs

import settings
import server/saved_state { Tx }
import server/store
import ./access
import ./paths { SitePath }
import ./timing { Schedule, Timing }

// The place of an event in the order of all arrivals and starts. "After" is judged by this and not
// by the clock, which gives two events the same time, and can be set back.
pub type Tick = Int

pub data RebuildRequest { path: SitePath, arrived: Tick, arrived_at: Moment }

// What it costs to rebuild a path, with all that's inside it. An ordinary page costs 1.
pub type Cost = Int where 1 <= it <= 1_000_000_000

pub type Reason = Text where 1 <= it.size <= 1_000

// How many of some work's paths each hold above it is waiting for, by the depth of the hold's
// section. A count may outlast its hold, but another hold there would be from a split, which counts
// afresh.
pub type Awaited = List<Size>

fn add_awaited(one: Awaited, other: Awaited) -> Awaited {
  List.filled_by(
    max(one.size, other.size),
    depth => Size((one.get(depth) else 0) + (other.get(depth) else 0)),
  )
}

// What a job carries from waiting to running, and back again if it fails. `unmerged_cost` is what
// its requests would have cost, if each had been rebuilt by itself.
//
// Requests move between jobs, holds and shares only as Work. A Share and a Tally have fields of
// their own for the count, since that's how they're saved, and each is made into Work in one place.
pub data Work {
  requests: Int,
  unmerged_cost: Int,
  failures: Int = 0,
  last_error: Reason? = none,
  awaited: Awaited = [],
}

pub const no_work = Work { requests: 0, unmerged_cost: 0 }

pub fn Work.merged_with(self, other: Work) -> Work {
  worse = if @failures >= other.failures { self } else { other }
  Work {
    ..worse,
    requests: @requests + other.requests,
    unmerged_cost: @unmerged_cost + other.unmerged_cost,
    awaited: add_awaited(@awaited, other.awaited),
  }
}

// Returns the failures that stay with a job when its requests are counted elsewhere.
pub fn Work.without_requests(self) -> Work {
  Work { ..no_work, failures: @failures, last_error: @last_error }
}

// `cost` is a copy of its path's, so that the index can add up what siblings cost.
pub data WaitingJob { work: Work, schedule: Schedule, cost: Cost }

// Returns this job, with the other's work added to it.
pub fn WaitingJob.merged_with(self, other: WaitingJob) -> WaitingJob {
  WaitingJob {
    ..self,
    work: @work.merged_with(other.work),
    schedule: @schedule.merged_with(other.schedule),
  }
}

pub data WaitingIndexes { ready_at: store.Index<Moment>, parent: store.Index<SitePath> }

pub WaitingIndexes is store.Indexes<SitePath, WaitingJob> {
  fn add_keys(edit self, path: SitePath, job: WaitingJob) {
    @ready_at.add(job.schedule.ready_at)
    if paths.parent(path) is some(section) { @parent.add_amount(section, job.cost) }
  }
}

// Requests that joined the waiting job at `host`, which is the nearest above them, but that a job
// inside it may serve first. They're counted here, and not in that job's work. shares.stet says
// why.
pub data Share { host: SitePath, requests: Size, unmerged_cost: Int, awaited: Awaited = [] }

pub fn Share.of(host: SitePath, work: Work) -> Share {
  Share { host, requests: work.requests, unmerged_cost: work.unmerged_cost, awaited: work.awaited }
}

pub fn Share.work(self) -> Work {
  Work { requests: @requests, unmerged_cost: @unmerged_cost, awaited: @awaited }
}

pub data ShareIndexes { host: store.Index<SitePath> }

pub ShareIndexes is store.Indexes<SitePath, Share> {
  fn add_keys(edit self, _section: SitePath, share: Share) {
    @host.add_amount(share.host, share.requests)
  }
}

// A job that an administrator has stopped keeps its lease, since its worker may still be
// rebuilding.
pub data RunningJob {
  id: Text,
  worker: Text,
  work: Work,
  started: Tick,
  started_at: Moment,
  lease_ends_at: Moment,
  is_stopped: Bool = false,
}

pub fn RunningJob.differs_only_in_counts(self, later: RunningJob?) -> Bool {
  Work { requests, unmerged_cost, .. } = later?.work else return false
  later == RunningJob { ..self, work: Work { ..@work, requests, unmerged_cost } }
}

pub data RunningIndexes { id: store.Index<Text>, lease_ends_at: store.Due }

pub RunningIndexes is store.Indexes<SitePath, RunningJob> {
  fn add_keys(edit self, _path: SitePath, job: RunningJob) {
    @id.add_unique(job.id)
    @lease_ends_at.add(job.lease_ends_at)
  }
}

// A section that was split. Its work is the requests for just that path, with its job's failures.
// The split released the requests that had arrived by its tick, and `paths_left` is how many paths
// still have one of those unsatisfied.
pub data Hold { work: Work, split: Tick, paths_left: Size }

pub Hold is store.Row { paths_left as "awaited" }  // That's its name in the saved data.

// A job that succeeded.
pub data Rebuild { started_at: Moment, finished_at: Moment }

// Requests for one path that will all be satisfied together. `first` is when the oldest arrived.
// A request from before there were tallies has no cost on record. It adds what its path cost at the
// upgrade to `estimated_cost`, and nothing to `unmerged_cost`.
pub data Tally { first: Tick, requests: Int, unmerged_cost: Int, estimated_cost: Int = 0 }

pub fn Tally.merged_with(self, other: Tally) -> Tally {
  Tally {
    first: min(@first, other.first),
    requests: @requests + other.requests,
    unmerged_cost: @unmerged_cost + other.unmerged_cost,
    estimated_cost: @estimated_cost + other.estimated_cost,
  }
}

// How far upgrade.stet has got. `from` has the first of the older requests that has yet to be
// tallied.
pub type Upgrade = from(owner: Text, id: Text) | tallied | recounted

// Before there was a recount, `tallied` was the last stage, and data from then has it as "done".
pub Upgrade is store.Row { tallied as "done" }

// A section's rebuild, which started at this tick, has satisfied tallies that are still stored.
// They have been removed for the paths before `from`.
pub data Sweep { started: Tick, from: SitePath, due: Moment }

pub data SweepIndexes { due: store.Due }

pub SweepIndexes is store.Indexes<SitePath, Sweep> {
  fn add_keys(edit self, _section: SitePath, sweep: Sweep) { @due.add(sweep.due) }
}

// Both costs count only the jobs that succeeded.
pub data Totals {
  requests_received: Int = 0,
  requests_satisfied: Int = 0,
  jobs_succeeded: Int = 0,
  jobs_failed: Int = 0,
  unmerged_cost: Int = 0,
  merged_cost: Int = 0,
}

pub type State {
  pub totals: Totals = Totals {},
  pub last_tick: Tick = 0,
  // By application and id.
  pub requests: store.Table<(Text, Text), RebuildRequest, store.OnDisk> = store.Table(),
  pub waiting: store.Table<SitePath, WaitingJob, store.InMemory, WaitingIndexes> = store.Table(),
  // By a section that covers the requests.
  pub shares: store.Table<SitePath, Share, store.InMemory, ShareIndexes> = store.Table(),
  pub running: store.Table<SitePath, RunningJob, store.InMemory, RunningIndexes> = store.Table(),
  pub holds: store.Table<SitePath, Hold> = store.Table(),
  // By path and the tick at which the job started.
  pub rebuilds: store.Table<(SitePath, Tick), Rebuild, store.OnDisk> = store.Table(),
  pub costs: store.Table<SitePath, Cost> = store.Table(),
  // By the path that was asked for. Only tallies.stet edits these two.
  pub tallies: store.Table<SitePath, List<Tally>, store.OnDisk> = store.Table(),
  pub sweeps: store.Table<SitePath, Sweep, store.InMemory, SweepIndexes> = store.Table(),
  pub upgrade: Upgrade = :from("", ""),
}

pub State is store.Tables

pub const database = saved_state.Database<State>.new()

pub fn State.next_tick(edit self) -> Tick {
  @last_tick += 1
  @last_tick
}

fn State.has_running_above(self, path: SitePath) -> Bool {
  claim result == any section: SitePath {
    section != path and paths.covers(section, path) and @running.row(section) is not none
  }

  paths.lineage(path).any(section => section != path and @running.has(section))
}

fn State.has_running_around(self, path: SitePath) -> Bool {
  @has_running_above(path) or @has_running_inside(path)
}

fn State.is_still_waiting(self, path: SitePath, deadline: Moment) -> Bool {
  claim result == @keeps(path, deadline)

  paths.lineage(path).any(section => {
    job = @waiting.get(section) else return false
    job.schedule.deadline <= deadline and (section == path or not @has_running_inside(section))
  })
}

fn State.has_started_since(self, path: SitePath, tick: Tick) -> Bool {
  claim result == any section: SitePath {
    paths.covers(section, path) and @running.row(section) is some(job) and job.started > tick
  }

  paths.lineage(path).any(section => @running.get(section) is some(job) and job.started > tick)
}

// Whether a section that covers this path has been split since `before`.
fn State.was_split(self, path: SitePath, before: State) -> Bool {
  claim result == any section: SitePath {
    paths.covers(section, path)
      and @holds.row(section) is not none
      and before.holds.row(section) is none
  }

  paths.lineage(path).any(section => @holds.has(section) and not before.holds.has(section))
}

fn State.has_current_cost(self, path: SitePath) -> Bool {
  job = @waiting.get(path) else return true
  job.cost == @cost_of(path)
}

pub State is saved_state.Stored {
  // If a rule is broken, nothing is saved. state.tests breaks each one on purpose.
  fn rules(before: State, after: State, edit tx: Tx) {
    // A new table won't compile until it's listed here.
    State {
      totals,
      last_tick,
      requests,
      waiting,
      shares,
      running,
      holds,
      rebuilds,
      costs,
      tallies: _,
      sweeps: _,
      upgrade,
    } = after

    kept_ticks = tx.keeps_rule("ticks never go back", before.last_tick <= last_tick)
    proved require kept_ticks

    arrive_in_order = requests.all_changes(before.requests, (_, was, now) => {
      was is none and now is some(request) and before.last_tick < request.arrived <= last_tick
    })

    kept_arrivals =
      tx.keeps_rule("a request gets a new tick, and then never changes", arrive_in_order)
    proved require kept_arrivals

    are_queued = requests.all_changes(before.requests, (_, _, now) => {
      request = now else return true
      holds.has(request.path) or after.waiting_job_for(request.path) is not none
    })

    kept_queued = tx.keeps_rule("each new request is held, or a waiting job covers it", are_queued)
    proved require kept_queued

    no_worse_off = waiting.all_changes(before.waiting, (path, was, _) => {
      job = was else return true
      after.is_still_waiting(path, job.schedule.deadline)
        or after.has_started_since(path, before.last_tick)
        or after.was_split(path, before)
    })

    kept_waiting = tx.keeps_rule("waiting work is never dropped or delayed", no_worse_off)
    proved require kept_waiting

    run_apart = running.all_changes(before.running, (path, was, now) => {
      is_new = was is none and now is not none

      // Looking at `before` too means that a claim can't end a job to make room for another.
      not is_new or not (before.has_running_around(path) or after.has_running_around(path))
    })

    kept_apart = tx.keeps_rule("a path and its ancestor never run together", run_apart)
    proved require kept_apart

    start_in_order = running.all_changes(before.running, (_, was, now) => {
      job = now else return true
      if was is some(earlier) { return job.started == earlier.started }
      before.last_tick < job.started <= last_tick
    })

    kept_starts =
      tx.keeps_rule("a job starts at a new tick, and never replaces a running one", start_in_order)
    proved require kept_starts

    really_ran = rebuilds.all_changes(before.rebuilds, ((path, started), was, _) => {
      was is none and before.running.get(path)?.started == started and not running.has(path)
    })

    kept_rebuilds =
      tx.keeps_rule("a rebuild is recorded as its job ends, and then never changes", really_ran)
    proved require kept_rebuilds

    end_accounted_for = running.all_changes(before.running, (path, was, now) => {
      job = was else return true
      now is not none
        or rebuilds.has((path, job.started))
        or holds.has(path)
        or after.waiting_job_for(path) is not none
    })

    kept_running = tx.keeps_rule("running work is never dropped", end_accounted_for)
    proved require kept_running

    is_recount = before.upgrade is :tallied and upgrade is :recounted
    by_holder = running.all_changes(before.running, (_, was, now) => {
      job = was else return true
      if is_recount and job.differs_only_in_counts(now) { return true }
      is_only_stopped = now == RunningJob { ..job, is_stopped: true }
      if tx.now < job.lease_ends_at { return tx.user_id == job.worker or is_only_stopped }
      tx.user_id == "" and now is none  // The server's own changes have no user.
    })

    kept_holder = tx.keeps_rule(
      "but for a stop, only its worker can change a job, until the lease ends it",
      by_holder,
    )
    proved require kept_holder

    in_time = rebuilds.all_changes(before.rebuilds, ((path, _), _, _) => {
      before.running.get(path) is some(job) and tx.now < job.lease_ends_at
    })

    kept_in_time = tx.keeps_rule("a job succeeds only while its lease lasts", in_time)
    proved require kept_in_time

    leases_stand = running.all_changes(before.running, (_, was, now) => {
      job = now else return true
      earlier = was else return job.worker == tx.user_id
      job.worker == earlier.worker
        and job.id == earlier.id
        and job.lease_ends_at >= earlier.lease_ends_at
    })

    kept_leases = tx.keeps_rule(
      "a lease stays with the worker that claimed it, and never shrinks",
      leases_stand,
    )
    proved require kept_leases

    // A lease that was given under a higher limit stands, but can't grow.
    max_run = settings.Given<Timing>.get().max_run
    within_limit = running.all_changes(before.running, (_, was, now) => {
      job = now else return true
      earlier = was else return job.started_at == tx.now and job.lease_ends_at <= tx.now + max_run
      job.started_at == earlier.started_at
        and job.lease_ends_at <= max(earlier.lease_ends_at, earlier.started_at + max_run)
    })

    kept_limit = tx.keeps_rule("no lease is set to end past its job's time limit", within_limit)
    proved require kept_limit

    stay_stopped = running.all_changes(before.running, (_, was, now) => {
      job = now else return true
      earlier = was else return not job.is_stopped
      not earlier.is_stopped or (job.is_stopped and job.lease_ends_at == earlier.lease_ends_at)
    })

    kept_stops = tx.keeps_rule("a stop lasts for one claim, whose lease can't grow", stay_stopped)
    proved require kept_stops

    none_stopped = rebuilds.all_changes(before.rebuilds, ((path, _), _, _) => {
      before.running.get(path) is some(job) and not job.is_stopped
    })

    kept_failing = tx.keeps_rule("a stopped job never succeeds", none_stopped)
    proved require kept_failing

    // By this rule and the next, the jobs that are waiting inside a waiting section never grow in
    // number, and each rebuild that starts there uses one up. So edits can't keep the section busy.
    // A split divides the jobs in its section too, but is never made inside a waiting one.
    none_added = waiting.all_changes(before.waiting, (path, was, now) => {
      if was is not none or now is none or before.waiting_job_for(path) is none { return true }
      after.was_split(path, before)
        or (before.has_waiting_inside(path) and not after.has_waiting_inside(path))
    })

    kept_sections = tx.keeps_rule("a waiting section gets no more jobs inside it", none_added)
    proved require kept_sections

    use_up_work = running.all_changes(before.running, (path, was, now) => {
      if was is not none or now is none { return true }
      before.waiting.has(path)
        and not waiting.has(path)
        and not after.has_waiting_inside(path)
        and not after.covers_hold(path)
    })

    kept_used_up =
      tx.keeps_rule("a job that starts was waiting, and takes all it covers", use_up_work)
    proved require kept_used_up

    have_reasons = waiting.all_changes(before.waiting, (path, was, now) => {
      if was is not none or now is none { return true }
      was_asked = not requests.all_changes(before.requests, (_, _, new) => new?.path != path)
      has_ended = before.running.has(path) and not running.has(path)
      was_held = before.holds.has(path)
      was_asked
        or has_ended
        or was_held
        or (costs.has(path) and not after.covers_hold(path))
        or (after.was_split(path, before) and before.tallies.has(path))
    })

    kept_reasons =
      tx.keeps_rule("a job is asked for, retried, or promoted at a known cost", have_reasons)
    proved require kept_reasons

    not_held = waiting.all_changes(before.waiting, (path, was, now) => {
      was is not none or now is none or not holds.has(path)
    })

    kept_held = tx.keeps_rule("no job waits for a held section", not_held)
    proved require kept_held

    from_failures = holds.all_changes(before.holds, (path, was, now) => {
      if was is not none or now is none { return true }
      has_failed = before.running.has(path)
        and not running.has(path)
        and rebuilds.all_changes(before.rebuilds, (_, _, _) => false)
      has_failed and not waiting.has(path) and not before.has_waiting_above(path)
    })

    kept_splits =
      tx.keeps_rule("a hold replaces a failed job that has none waiting above", from_failures)
    proved require kept_splits

    count_down = holds.all_changes(before.holds, (_, was, now) => {
      hold = now else return true
      earlier = was else return true
      hold.split == earlier.split and hold.paths_left <= earlier.paths_left
    })

    kept_short = tx.keeps_rule("a hold never gets more to wait for", count_down)
    proved require kept_short

    holds_hand_on = holds.all_changes(before.holds, (path, was, now) => {
      hold = was else return true
      now is not none
        or hold.work.requests == 0
        or after.waiting_job_for(path) is not none
        or after.has_started_since(path, before.last_tick)
    })

    kept_holds = tx.keeps_rule("held work is never dropped", holds_hand_on)
    proved require kept_holds

    are_own = requests.all_changes(before.requests, ((owner, _), _, _) => owner == tx.user_id)
    kept_owners = tx.keeps_rule("a request is saved under its sender's name", are_own)
    proved require kept_owners

    by_role = requests.all_changes(before.requests, (_, _, _) => tx.role == access.application_role)
      and running.all_changes(before.running, (_, was, now) => {
        if now is some(job) and job.is_stopped and was?.is_stopped == false {
          return tx.role == access.admin_role
        }

        tx.role == access.worker_role or (tx.user_id == "" and (now is none or is_recount))
      })
      and costs.all_changes(before.costs, (_, _, _) => tx.role == access.admin_role)

    tx.guard_rule("requests, claims, stops and costs each need their own role", by_role)

    ended_by_role = holds.all_changes(before.holds, (path, _, now) => {
      if now is not none or tx.role == access.admin_role { return true }
      none_rebuilt = rebuilds.all_changes(
        before.rebuilds,
        ((rebuilt, _), _, _) => not paths.covers(path, rebuilt),
      )
      not none_rebuilt or after.has_started_since(path, before.last_tick)
    })

    tx.guard_rule("only an administrator can end a hold early", ended_by_role)

    timing = settings.Given<Timing>.get()
    has_room = after.job_count() <= max(before.job_count(), timing.max_jobs + timing.spare_jobs)
    tx.guard_rule("the queue never grows past its spare room", has_room)

    costs_agree = waiting.all_changes(before.waiting, (path, _, _) => after.has_current_cost(path))
      and costs.all_changes(before.costs, (path, _, _) => after.has_current_cost(path))

    tx.guard_rule("a waiting job has its path's cost", costs_agree)
    if not tx.skips_proof {
      proved require if before.has_current_costs() { after.has_current_costs() }
    }

    more_in_jobs = waiting.total_change(before.waiting, job => job.work.requests)
      + shares.total_change(before.shares, share => share.requests)
      + running.total_change(before.running, job => job.work.requests)
      + holds.total_change(before.holds, hold => hold.work.requests)
    received = i128(totals.requests_received) - i128(before.totals.requests_received)
    satisfied = i128(totals.requests_satisfied) - i128(before.totals.requests_satisfied)
    tx.guard_rule(
      "each request is counted in one job or hold, or as satisfied",
      received == more_in_jobs + satisfied,
    )
  }
}
