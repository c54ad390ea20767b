// The stored data, and the rules that every change to it has to pass.
part state/lookups, state/specs
part state/request_rules, state/running_rules, state/waiting_rules
part state/hold_rules, state/caller_rules, state/count_rules

import settings
import server/saved_state { Tx }
import server/store
import ./access
import ./paths { SitePath }
import ./timing { Schedule, Timing }

// The place of an event in the order of all arrivals and starts. "After" is judged by this and not
// by the clock, which gives two events the same time, and can be set back.
pub type Tick = Int

pub data RebuildRequest { path: SitePath, arrived: Tick, arrived_at: Moment }

// What it costs to rebuild a path, with all that's inside it. An ordinary page costs 1.
pub type Cost = Int where 1 <= it <= 1_000_000_000

pub type Reason = Text where 1 <= it.size <= 1_000

// How many of some work's paths each hold above it is waiting for, by the depth of the hold's
// section. A count may outlast its hold, but another hold there would be from a split, which counts
// afresh.
pub type Awaited = List<Size>

fn add_awaited(one: Awaited, other: Awaited) -> Awaited {
  List.filled_by(
    max(one.size, other.size),
    depth => Size((one.get(depth) else 0) + (other.get(depth) else 0)),
  )
}

// What a job carries from waiting to running, and back again if it fails. `unmerged_cost` is what
// its requests would have cost, if each had been rebuilt by itself.
//
// Requests move between jobs, holds and shares only as Work. A Share and a Tally have fields of
// their own for the count, since that's how they're saved, and each is made into Work in one place.
pub data Work {
  requests: Int,
  unmerged_cost: Int,
  failures: Int = 0,
  last_error: Reason? = none,
  awaited: Awaited = [],
}

pub const no_work = Work { requests: 0, unmerged_cost: 0 }

pub fn Work.merged_with(self, other: Work) -> Work {
  worse = if @failures >= other.failures { self } else { other }
  Work {
    ..worse,
    requests: @requests + other.requests,
    unmerged_cost: @unmerged_cost + other.unmerged_cost,
    awaited: add_awaited(@awaited, other.awaited),
  }
}

// Returns the failures that stay with a job when its requests are counted elsewhere.
pub fn Work.without_requests(self) -> Work {
  Work { ..no_work, failures: @failures, last_error: @last_error }
}

// `cost` is a copy of its path's, so that the index can add up what siblings cost.
pub data WaitingJob { work: Work, schedule: Schedule, cost: Cost }

// Returns this job, with the other's work added to it.
pub fn WaitingJob.merged_with(self, other: WaitingJob) -> WaitingJob {
  WaitingJob {
    ..self,
    work: @work.merged_with(other.work),
    schedule: @schedule.merged_with(other.schedule),
  }
}

pub data WaitingIndexes { ready_at: store.Index<Moment>, parent: store.Index<SitePath> }

pub WaitingIndexes is store.Indexes<SitePath, WaitingJob> {
  fn add_keys(edit self, path: SitePath, job: WaitingJob) {
    @ready_at.add(job.schedule.ready_at)
    if paths.parent(path) is some(section) { @parent.add_amount(section, job.cost) }
  }
}

// Requests that joined the waiting job at `host`, which is the nearest above them, but that a job
// inside it may serve first. They're counted here, and not in that job's work. shares.stet says
// why.
pub data Share { host: SitePath, requests: Size, unmerged_cost: Int, awaited: Awaited = [] }

pub fn Share.of(host: SitePath, work: Work) -> Share {
  Share { host, requests: work.requests, unmerged_cost: work.unmerged_cost, awaited: work.awaited }
}

pub fn Share.work(self) -> Work {
  Work { requests: @requests, unmerged_cost: @unmerged_cost, awaited: @awaited }
}

pub data ShareIndexes { host: store.Index<SitePath> }

pub ShareIndexes is store.Indexes<SitePath, Share> {
  fn add_keys(edit self, _section: SitePath, share: Share) {
    @host.add_amount(share.host, share.requests)
  }
}

// A job that an administrator has stopped keeps its lease, since its worker may still be
// rebuilding.
pub data RunningJob {
  id: Text,
  worker: Text,
  work: Work,
  started: Tick,
  started_at: Moment,
  lease_ends_at: Moment,
  is_stopped: Bool = false,
}

pub fn RunningJob.differs_only_in_counts(self, later: RunningJob?) -> Bool {
  Work { requests, unmerged_cost, .. } = later?.work else return false
  later == RunningJob { ..self, work: Work { ..@work, requests, unmerged_cost } }
}

pub data RunningIndexes { id: store.Index<Text>, lease_ends_at: store.Due }

pub RunningIndexes is store.Indexes<SitePath, RunningJob> {
  fn add_keys(edit self, _path: SitePath, job: RunningJob) {
    @id.add_unique(job.id)
    @lease_ends_at.add(job.lease_ends_at)
  }
}

// A section that was split. Its work is the requests for just that path, with its job's failures.
// The split released the requests that had arrived by its tick, and `paths_left` is how many paths
// still have one of those unsatisfied.
pub data Hold { work: Work, split: Tick, paths_left: Size }

pub Hold is store.Row { paths_left as "awaited" }  // That's its name in the saved data.

// A job that succeeded.
pub data Rebuild { started_at: Moment, finished_at: Moment }

// Requests for one path that will all be satisfied together. `first` is when the oldest arrived.
// A request from before there were tallies has no cost on record. It adds what its path cost at the
// upgrade to `estimated_cost`, and nothing to `unmerged_cost`.
pub data Tally { first: Tick, requests: Int, unmerged_cost: Int, estimated_cost: Int = 0 }

pub fn Tally.merged_with(self, other: Tally) -> Tally {
  Tally {
    first: min(@first, other.first),
    requests: @requests + other.requests,
    unmerged_cost: @unmerged_cost + other.unmerged_cost,
    estimated_cost: @estimated_cost + other.estimated_cost,
  }
}

// How far upgrade.stet has got. `from` has the first of the older requests that has yet to be
// tallied.
pub type Upgrade = from(owner: Text, id: Text) | tallied | recounted

// Before there was a recount, `tallied` was the last stage, and data from then has it as "done".
pub Upgrade is store.Row { tallied as "done" }

// A section's rebuild, which started at this tick, has satisfied tallies that are still stored.
// They have been removed for the paths before `from`.
pub data Sweep { started: Tick, from: SitePath, due: Moment }

pub data SweepIndexes { due: store.Due }

pub SweepIndexes is store.Indexes<SitePath, Sweep> {
  fn add_keys(edit self, _section: SitePath, sweep: Sweep) { @due.add(sweep.due) }
}

// Both costs count only the jobs that succeeded.
pub data Totals {
  requests_received: Int = 0,
  requests_satisfied: Int = 0,
  jobs_succeeded: Int = 0,
  jobs_failed: Int = 0,
  unmerged_cost: Int = 0,
  merged_cost: Int = 0,
}

pub type State {
  pub totals: Totals = Totals {},
  pub last_tick: Tick = 0,
  // By application and id.
  pub requests: store.Table<(Text, Text), RebuildRequest, store.OnDisk> = store.Table(),
  pub waiting: store.Table<SitePath, WaitingJob, store.InMemory, WaitingIndexes> = store.Table(),
  // By a section that covers the requests.
  pub shares: store.Table<SitePath, Share, store.InMemory, ShareIndexes> = store.Table(),
  pub running: store.Table<SitePath, RunningJob, store.InMemory, RunningIndexes> = store.Table(),
  pub holds: store.Table<SitePath, Hold> = store.Table(),
  // By path and the tick at which the job started.
  pub rebuilds: store.Table<(SitePath, Tick), Rebuild, store.OnDisk> = store.Table(),
  pub costs: store.Table<SitePath, Cost> = store.Table(),
  // By the path that was asked for. Only tallies.stet edits these two.
  pub tallies: store.Table<SitePath, List<Tally>, store.OnDisk> = store.Table(),
  pub sweeps: store.Table<SitePath, Sweep, store.InMemory, SweepIndexes> = store.Table(),
  pub upgrade: Upgrade = :from("", ""),
}

pub State is store.Tables

pub const database = saved_state.Database<State>.new()

pub fn State.next_tick(edit self) -> Tick {
  @last_tick += 1
  @last_tick
}

pub State is saved_state.Stored {
  // If a rule is broken, nothing is saved, and the log names the first that was. Each group is in
  // the part that's named above it, whose tests break each rule on purpose.
  fn rules(before: State, after: State, edit tx: Tx) {
    // A new table won't compile until it's listed here.
    State {
      totals: _,
      last_tick: _,
      requests: _,
      waiting: _,
      shares: _,
      running: _,
      holds: _,
      rebuilds: _,
      costs: _,
      tallies: _,
      sweeps: _,
      upgrade: _,
    } = after

    // state/request_rules.stet
    ticks_never_go_back(before, after, edit tx)
    requests_arrive_in_order(before, after, edit tx)
    requests_are_queued(before, after, edit tx)

    // state/running_rules.stet
    jobs_run_apart(before, after, edit tx)
    jobs_start_in_order(before, after, edit tx)
    rebuilds_really_ran(before, after, edit tx)
    running_work_is_never_dropped(before, after, edit tx)
    jobs_stay_with_their_workers(before, after, edit tx)
    jobs_succeed_in_time(before, after, edit tx)
    leases_never_move_or_shrink(before, after, edit tx)
    leases_end_by_the_time_limit(before, after, edit tx)
    stops_last_for_one_claim(before, after, edit tx)
    stopped_jobs_never_succeed(before, after, edit tx)
    starts_use_up_waiting_work(before, after, edit tx)

    // state/waiting_rules.stet
    waiting_work_is_never_dropped(before, after, edit tx)
    waiting_sections_gain_no_jobs(before, after, edit tx)
    new_jobs_have_a_reason(before, after, edit tx)
    waiting_jobs_have_current_costs(before, after, edit tx)

    // state/hold_rules.stet
    no_job_waits_for_a_hold(before, after, edit tx)
    holds_replace_failed_jobs(before, after, edit tx)
    holds_only_count_down(before, after, edit tx)
    held_work_is_never_dropped(before, after, edit tx)

    // state/caller_rules.stet
    requests_are_their_senders(before, after, edit tx)
    changes_need_their_role(before, after, edit tx)
    only_admins_end_holds_early(before, after, edit tx)

    // state/count_rules.stet
    queue_stays_within_its_room(before, after, edit tx)
    requests_are_counted_once(before, after, edit tx)

    // The claim that merges save work relies on this. It can't move to a part, since only a
    // function with a `proved require` of its own passes those of the rules above on to the routes.
    if not tx.skips_proof {
      proved require if before.has_current_costs() { after.has_current_costs() }
    }
  }
}
