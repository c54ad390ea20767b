// Judges the whole queue through a day on a small site, by the spec's words. It keeps a diary of
// requests and rebuilds, and has its own idea of which paths cover which. The finer rules, on when
// jobs merge and which goes first, are compared with a plain version. play.tests plays the days.
import settings
import server/saved_state
import ../callers { role_of }
import ../old_versions { Version }
import ../paths { SitePath }
import ../progress { Progress }
import ../queue
import ../state { Cost, State, Tally, Totals }
import ../tallies
import ../timing { Timing }
import ../upgrade
import ./plain_queue { PlainQueue, contains, is_inside, max_wait, overlap }

pub const site: List<SitePath> = [
  "/", "/a/", "/a/x/", "/a/x/1/", "/a/x/2/", "/a/y/", "/a/z/", "/ab/", "/b/", "/b/x/", "/b/y/",
]

pub const lease = 60s

// `queued_in` is the job that it was shown when it arrived, or when its rebuild last failed or its
// hold ended. Only the jobs that were waiting inside that one then may go ahead of it, and `ahead`
// counts them down. If it came before there were tallies, `estimate` is its path's cost at the
// upgrade.
pub data Asked {
  path: SitePath,
  cost: Int,
  queued_in: SitePath,
  queued_at: Moment,
  ahead: Int = 0,
  is_held: Bool = false,
  estimate: Int? = none,
}

pub type Outcome = running | succeeded | failed

// `heard` is how many requests had arrived when it started. Its id is its place in the diary.
pub data Run {
  path: SitePath,
  heard: Int,
  worker: Text,
  claimed_at: Moment,
  lease_end: Moment,
  is_stopped: Bool = false,
  outcome: Outcome = :running,
}

fn Run.serves(self, number: Int, asked: Asked) -> Bool {
  number < @heard and contains(@path, asked.path)
}

pub data Day {
  state: State = State {},
  now: Moment = Moment.epoch(),
  plain: PlainQueue = PlainQueue(),
  asked: List<Asked> = [],
  runs: List<Run> = [],
  merged_cost: Int = 0,
  has_fixed_costs: Bool = true,
  max_run: Duration = 1h,
  split_after: Int = 5,
  version: Version = :latest,
}

fn Day.timing(self) -> Timing {
  Timing {
    max_run: @max_run,
    split_after: @split_after,
    max_jobs: @plain.max_jobs,
    spare_jobs: @plain.spare_jobs,
  }
}

// Returns the end of a lease that's asked for now, on a job that was claimed at this time.
fn Day.lease_end(self, claimed_at: Moment) -> Moment {
  is_too_long = @now + lease - claimed_at > @max_run
  if is_too_long { claimed_at + @max_run } else { @now + lease }
}

// Makes a change as the store would, which includes passing its rules.
fn Day.change(edit self, user: Str, make_edit: fn(edit State)) {
  before = copy @state
  make_edit(edit @state)
  if @version is :first_release { old_versions.drop_shares(edit @state) }
  var tx = saved_state.fake_tx(user, @now, role_of(user))
  with settings.Given = settings.give(@timing()) { saved_state.run_rules(before, @state, edit tx) }
  expect tx.broken_rule is none
}

pub fn Day.shown(self, number: Int) -> Progress {
  progress.of(@state, @state.requests.get(("cms", "{number}")) else panic("a request is lost"))
}

fn Day.first_run_for(self, number: Int) -> Run? {
  @runs.first_where(run => run.outcome is not :failed and run.serves(number, @asked[number]))
}

pub fn Day.is_held(self, path: Str) -> Bool { @plain.holds.any(hold => hold.path == path) }

fn Day.note_queued(edit self, number: Int) {
  @asked[number].is_held = @is_held(@asked[number].path)
  if @asked[number].is_held { return }
  :waiting(path, _) = @shown(number) else panic("the request should be waiting")
  ahead = @state.waiting.all().keys().count(other => is_inside(path, other))
  @asked[number] = Asked { ..@asked[number], queued_in: path, queued_at: @now, ahead }
}

fn Day.note_ended_holds(edit self) {
  for number in 0..@asked.size {
    if @asked[number].is_held and @first_run_for(number) is none { @note_queued(number) }
  }
}

pub fn Day.end_hold(edit self, path: SitePath) {
  now = @now
  @change("root", state => queue.end_hold(edit state, path, now))
  @plain.end_hold(path, now)
  @note_ended_holds()
}

pub fn Day.ask(edit self, path: SitePath) {
  (number, timing, now) = (@asked.size, @timing(), @now)
  key = ("cms", "{number}")
  if not @plain.accepts(path, now) {
    var discarded = copy @state
    expect queue.submit_if_room(edit discarded, key, path, timing, now) fails queue.QueueFull {}
    return
  }

  @change("cms", state => {
    expect queue.submit_if_room(edit state, key, path, timing, now) succeeds
  })

  @plain.ask(path, now)
  @asked.push(Asked { path, cost: @cost(path), queued_in: path, queued_at: now })
  @note_queued(number)
}

fn Day.is_busy(self, path: Str) -> Bool {
  @runs.any(run => run.outcome is :running and overlap(run.path, path))
}

fn Day.unserved(self) -> List<Asked> {
  var found = List<Asked>()
  for number, asked in @asked {
    if @first_run_for(number) is none { found.push(asked) }
  }

  found
}

fn Day.cost(self, path: Str) -> Int { @plain.cost(path) }

pub fn Day.set_cost(edit self, path: SitePath, cost: Cost?) {
  @change("root", state => queue.set_cost(edit state, path, cost))
  @plain.set_cost(path, cost.map(known => Int(known)))
}

pub fn Day.claim_job(edit self, worker: Str) -> Bool {
  (timing, now) = (@timing(), @now)
  path = queue.next_available(@state, timing, now) else {
    // Only a rebuild or a hold excuses a longer wait, and not a merge that came after the request.
    expect @unserved()
      .all(asked => now < asked.queued_at + max_wait or @is_busy(asked.queued_in) or asked.is_held)
    expect @plain.next_choices(now).is_empty()
    return false
  }

  expect not @is_busy(path)
  expect @plain.next_choices(now).has(path)

  // The job was asked for, or else it's cheaper than what was. A promotion isn't undone when costs
  // change, so on such days only the plain version can judge it.
  wanted = Set.of(
    @unserved().map(asked => asked.path).filter(each_path => contains(path, each_path))
  ).keys()
  is_cheaper = @plain.costs.has(path) and @cost(path) < wanted.sum(page => @cost(page))
  expect wanted.has(path) or is_cheaper or not @has_fixed_costs

  (id, served) = ("{@runs.size}", @unserved().count(asked => contains(path, asked.path)))
  @change(worker, state => _ = queue.start(edit state, path, id, worker, timing, now))
  @plain.start(path)
  expect @state.running.get(path)?.work.requests == served or @version is not :latest
  @runs.push(Run { path, heard: @asked.size, worker, claimed_at: now, lease_end: @lease_end(now) })
  @note_overtaken(path)
  true
}

// A rebuild in its way excuses a request's wait, so edits mustn't be able to start ever more of
// them.
fn Day.note_overtaken(edit self, path: SitePath) {
  for number in 0..@asked.size {
    if @first_run_for(number) is none
        and not @asked[number].is_held
        and overlap(path, @asked[number].queued_in) {
      @asked[number].ahead -= 1
      expect @asked[number].ahead >= 0
    }
  }
}

pub fn Day.stop(edit self, path: SitePath) {
  now = @now
  found =
    @runs.find_where(run => run.outcome is :running and run.path == path and now < run.lease_end)
  @change("root", state => {
    expect queue.stop(edit state, path, now) == (found is not none)
  })

  at = found else return
  @runs[at].is_stopped = true
  @plain.stop(path)
}

pub type Report = success | failure | renewal

// Anyone may try to report on any run, however old. Only its worker is heard, and only in time.
pub fn Day.report(edit self, at: Int, worker: Str, report: Report) {
  (run, timing, now) = (copy @runs[at], @timing(), @now)
  has_lease = run.outcome is :running and run.worker == worker and now < run.lease_end
  expect queue.leased_path(@state, "{at}", worker, now)
    == if has_lease { some(run.path) } else { none }
  expect queue.unstopped_path(@state, "{at}", worker, now)
    == if has_lease and not run.is_stopped { some(run.path) } else { none }
  if not has_lease { return }

  match report {
    :renewal if run.is_stopped => {}
    :success if run.is_stopped => {
      @change(worker, state => queue.end_if_stopped(edit state, run.path, timing, now))
      @note_failed(at, is_out_of_time: false)
    }
    :success => {
      @change(worker, state => queue.succeed(edit state, run.path, now))
      @plain.succeed(run.path, now)
      @runs[at].outcome = :succeeded
      @merged_cost += @cost(run.path)
      @note_ended_holds()
    }
    :failure if @version is :first_release => {
      @change(
        worker,
        state => old_versions.fail_as_first_release(edit state, run.path, timing, now),
      )
      @note_failed(at, is_out_of_time: false)
    }
    :failure => {
      @change(worker, state => queue.record_failure(edit state, run.path, "it broke", timing, now))
      @note_failed(at, is_out_of_time: false)
    }
    :renewal => {
      @change(worker, state => _ = queue.renew(edit state, run.path, timing, now))
      @runs[at].lease_end = max(run.lease_end, @lease_end(run.claimed_at))
    }
  }
}

// The server's timer may run early or late, so this isn't tied to the passing of time.
pub fn Day.end_leases(edit self) {
  (timing, now) = (@timing(), @now)
  for at, run in copy @runs {
    if run.outcome is not :running { continue }
    if @version is :first_release and run.lease_end <= now {
      @change("", state => old_versions.fail_as_first_release(edit state, run.path, timing, now))
    }

    @change("", state => queue.end_lease(edit state, run.path, timing, now))
    if run.lease_end <= now {
      @note_failed(at, is_out_of_time: run.lease_end - run.claimed_at >= @max_run)
    }
  }
}

// Sweeps may be late too, and here their batches are tiny.
pub fn Day.sweep(edit self) {
  now = @now
  for section in @state.sweeps.all().keys() {
    @change("", state => tallies.sweep(edit state, section, now, limit: 2))
  }
}

fn Day.note_failed(edit self, at: Int, is_out_of_time: Bool) {
  path = copy @runs[at].path
  @plain.record_failure(path, @now, @split_after, is_out_of_time, @version is :first_release)
  @runs[at].outcome = :failed
  for number in 0..@asked.size {
    was_split = @is_held(path) and contains(path, @asked[number].path)
    if (was_split or @runs[at].serves(number, @asked[number])) and @first_run_for(number) is none {
      @note_queued(number)
    }
  }
}

fn Day.check_progress(self) {
  for number, asked in @asked {
    run = @first_run_for(number)
    match @shown(number) {
      :waiting(path, _) =>
        expect run is none and contains(path, asked.path) and not @is_held(asked.path)
      :running(path, _) => expect run?.outcome == :running and run?.path == path
      :held(path, _) => expect run is none and path == asked.path and @is_held(path)
      :satisfied(path, _) => expect run?.outcome == :succeeded and run?.path == path
    }
  }
}

// The jobs that are out are just those that the workers think they have.
fn Day.check_leases(self) {
  leased =
    @runs.filter(run => run.outcome is :running).map(run => (run.path, run.worker, run.lease_end))
  expect @state.running.all().to_list().map(((path, job)) => (path, job.worker, job.lease_ends_at))
    == leased.sorted_by(((path, _, _)) => path[..])
}

fn Day.check_waiting(self) {
  jobs = @state.waiting.all().to_list().map(((path, job)) => plain_queue.Job {
    path,
    ready_at: job.schedule.ready_at,
    deadline: job.schedule.deadline,
    failures: job.work.failures,
  })

  expect jobs == @plain.waiting.sorted_by(job => job.path[..])
}

fn Day.check_holds(self) {
  expect @state.holds.all().to_list().map(((path, hold)) => ("{path}", hold.work.failures))
    == @plain.holds.map(hold => (hold.path, hold.failures)).sorted_by(((path, _)) => path[..])
  for (path, hold) in @state.holds.all().to_list() {
    expect hold.work.requests == @unserved().count(asked => asked.path == path)
  }
}

// The administrator's counts agree with what the requests show.
fn Day.check_counts(self) {
  var satisfied = List<Asked>()
  for number, asked in @asked {
    if @first_run_for(number)?.outcome == :succeeded { satisfied.push(asked) }
  }

  // Old data has only each job's cost in all. If costs change, just the day's total can be judged.
  knows_costs =
    @has_fixed_costs or @asked.all(asked => asked.estimate is none) or satisfied.size == @asked.size

  expect @state.totals == Totals {
    requests_received: @asked.size,
    requests_satisfied: satisfied.size,
    jobs_succeeded: @runs.count(run => run.outcome is :succeeded),
    jobs_failed: @runs.count(run => run.outcome is :failed),
    unmerged_cost: if knows_costs {
      satisfied.sum(asked => asked.cost)
    } else {
      @state.totals.unmerged_cost
    },
    merged_cost: @merged_cost,
  }

  waiting_for = List.filled_by(@asked.size, number => {
    if @shown(number) is :waiting(path, _) { some(path) } else { none }
  })

  for (path, job) in @state.waiting.all().to_list() {
    expect @state.requests_in(path, job) == waiting_for.count(shown => shown == path)
  }
}

// Each path's tally is of just the requests that the diary has as unsatisfied.
fn Day.check_tallies(self) {
  var expected = Map<SitePath, Tally>()
  for number, asked in @asked {
    if @first_run_for(number)?.outcome == :succeeded { continue }
    first = @state.requests.get(("cms", "{number}"))?.arrived else panic("a request is lost")
    edit tally = expected.get_or_insert(asked.path, Tally { first, requests: 0, unmerged_cost: 0 })
    tally.requests += 1
    if asked.estimate is some(estimate) {
      tally.estimated_cost += estimate
    } else {
      tally.unmerged_cost += asked.cost
    }
  }

  expect Map.of_pairs(tallies.list(@state, "/", limit: 99)) == expected
  expect @state.tallies.all().values().all(row => row.size <= 2)
}

// A job's end may have to merge a whole section in one change, which the store would refuse if it
// were too large. Only jobs are limited, so nothing else that a merge takes may outnumber them.
fn Day.check_merge_sizes(self) {
  jobs = @state.waiting.all().keys() + @state.running.all().keys()
  shares = @state.shares.all().keys()
  for section in site {
    expect shares.count(path => contains(section, path))
      <= jobs.count(path => contains(section, path))
  }
}

pub fn Day.check(self) {
  @check_progress()
  @check_leases()
  @check_waiting()
  if @version is not :latest { return }
  @check_holds()
  @check_counts()
  @check_tallies()
  @check_merge_sizes()
}

// Leaves the data as a version with no tallies would have, and tallies it.
pub fn Day.tally(edit self) {
  old_versions.drop_tallies(edit @state)
  for edit asked in @asked { asked.estimate = @plain.cost(asked.path) }
  while @state.upgrade is :from(_, _) {
    @change("", state => upgrade.tally_batch(edit state, limit: 3))
  }
}

// From here on, every count has to be right.
pub fn Day.upgrade(edit self) {
  @change("", state => upgrade.finish(edit state))
  @version = :latest
  @check()
}

// Once the edits stop and the workers succeed, every request is satisfied.
pub fn Day.finish(edit self) {
  @now += lease
  @end_leases()
  @now += max_wait
  while @claim_job("builder") { @report(@runs.size - 1, "builder", :success) }

  @check()
  expect @unserved().is_empty() and @state.waiting.size() == 0 and @state.holds.size() == 0
  expect @state.totals.requests_satisfied == @asked.size

  while @state.sweeps.size() > 0 { @sweep() }
  expect @state.tallies.size() == 0
}
