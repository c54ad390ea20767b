// Plays generated days on a small site, and judges the queue by the spec's words. The judge keeps
// only a diary of requests and rebuilds, and has its own idea of which paths cover which.
import random
import server/saved_state
import ./queue
import ./timing { Timing }

const site: List<SitePath> = [
  "/", "/a/", "/a/x/", "/a/x/1/", "/a/x/2/", "/a/y/", "/a/z/", "/ab/", "/b/", "/b/x/", "/b/y/",
]

const max_wait = 60s
const lease = 60s
const workers: List<Text> = ["builder", "helper"]

fn names(path: Str) -> List<Str> { path.split('/').filter(name => name != "") }

fn contains(section: Str, path: Str) -> Bool {
  (outer, inner) = (names(section), names(path))
  outer.size <= inner.size and outer[..] == inner[..outer.size]
}

fn overlap(one: Str, other: Str) -> Bool { contains(one, other) or contains(other, one) }

// `queued_in` is the job that it was shown when it arrived, or when its rebuild last failed.
data Asked { path: SitePath, queued_in: SitePath, queued_at: Moment }
type Outcome = running | succeeded | failed

// `heard` is how many requests had arrived when it started. Its id is its place in the diary.
data Run {
  path: SitePath,
  heard: Int,
  worker: Text,
  lease_end: Moment,
  outcome: Outcome = :running,
}

fn Run.serves(self, number: Int, asked: Asked) -> Bool {
  number < @heard and contains(@path, asked.path)
}

type Day {
  state: State = State {},
  now: Moment = Moment.epoch(),
  costs: Map<Text, Int> = Map(),
  asked: List<Asked> = [],
  runs: List<Run> = [],
}

// Makes a change as the store would, which includes passing its rules.
fn Day.change(edit self, user: Str, make_edit: fn(edit State)) {
  before = copy @state
  make_edit(edit @state)
  var tx = saved_state.fake_tx(user, @now)
  saved_state.run_rules(before, @state, edit tx)
  expect tx.broken_rule is none
}

fn Day.shown(self, number: Int) -> Progress {
  of(@state, @state.requests.get(("cms", "{number}")) else panic("a request is lost"))
}

fn Day.first_run_for(self, number: Int) -> Run? {
  @runs.first_where(run => run.outcome is not :failed and run.serves(number, @asked[number]))
}

fn Day.note_queued(edit self, number: Int) {
  :waiting(path, _) = @shown(number) else panic("the request should be waiting")
  @asked[number] = Asked { ..@asked[number], queued_in: path, queued_at: @now }
}

fn Day.ask(edit self, path: SitePath) {
  (number, now) = (@asked.size, @now)
  @change("cms", state => queue.submit(edit state, ("cms", "{number}"), path, Timing {}, now))
  @asked.push(Asked { path, queued_in: path, queued_at: now })
  @note_queued(number)
}

fn Day.is_busy(self, path: Str) -> Bool {
  @runs.any(run => run.outcome is :running and overlap(run.path, path))
}

fn Day.unserved(self) -> List<Asked> {
  var found = List<Asked>()
  for number, asked in @asked {
    if @first_run_for(number) is none { found.push(asked) }
  }

  found
}

fn Day.cost(self, path: Str) -> Int { @costs.get(path) else 1 }

fn Day.claim_job(edit self, worker: Str) -> Bool {
  now = @now
  path = queue.next_available(@state, Timing {}, now) else {
    // Only a rebuild excuses a longer wait, and not a merge that came after the request.
    expect @unserved().all(asked => now < asked.queued_at + max_wait or @is_busy(asked.queued_in))
    return false
  }

  expect not @is_busy(path)

  // The job was asked for, or else it's cheaper than what was.
  wanted = Set.of(
    @unserved().map(asked => asked.path).filter(each_path => contains(path, each_path))
  ).keys()
  expect wanted.has(path) or (@costs.has(path) and @cost(path) < wanted.sum(page => @cost(page)))

  id = "{@runs.size}"
  @change(worker, state => _ = queue.start(edit state, path, id, worker, Timing {}, now))
  @runs.push(Run { path, heard: @asked.size, worker, lease_end: now + lease })
  true
}

type Report = success | failure | renewal

// Anyone may try to report on any run, however old. Only its worker is heard, and only in time.
fn Day.report(edit self, at: Int, worker: Str, report: Report) {
  (run, now) = (copy @runs[at], @now)
  is_held = run.outcome is :running and run.worker == worker and now < run.lease_end
  expect queue.held_path(@state, "{at}", worker, now) == if is_held { some(run.path) } else { none }
  if not is_held { return }

  match report {
    :success => {
      @change(worker, state => queue.succeed(edit state, run.path, now))
      @runs[at].outcome = :succeeded
    }
    :failure => {
      @change(worker, state => queue.retry(edit state, run.path, "it broke", Timing {}, now))
      @note_failed(at)
    }
    :renewal => {
      @change(worker, state => _ = queue.renew(edit state, run.path, Timing {}, now))
      @runs[at].lease_end = now + lease
    }
  }
}

// The server's timer may run early or late, so this isn't tied to the passing of time.
fn Day.end_leases(edit self) {
  now = @now
  for at, run in copy @runs {
    if run.outcome is not :running { continue }
    @change("", state => queue.end_lease(edit state, run.path, Timing {}, now))
    if run.lease_end <= now { @note_failed(at) }
  }
}

fn Day.note_failed(edit self, at: Int) {
  @runs[at].outcome = :failed
  for number in 0..@asked.size {
    if @runs[at].serves(number, @asked[number]) and @first_run_for(number) is none {
      @note_queued(number)
    }
  }
}

fn Day.check_progress(self) {
  for number, asked in @asked {
    run = @first_run_for(number)
    match @shown(number) {
      :waiting(path, _) => expect run is none and contains(path, asked.path)
      :running(path, _) => expect run?.outcome == :running and run?.path == path
      :satisfied(path, _) => expect run?.outcome == :succeeded and run?.path == path
    }
  }
}

// The jobs that are out are just those that the workers think they hold.
fn Day.check_leases(self) {
  held =
    @runs.filter(run => run.outcome is :running).map(run => (run.path, run.worker, run.lease_end))
  expect @state.running.all().to_list().map(((path, job)) => (path, job.worker, job.lease_ends_at))
    == held.sorted_by(((path, _, _)) => path[..])
}

// Once the edits stop and the workers succeed, every request is satisfied.
fn Day.finish(edit self) {
  @now += lease
  @end_leases()
  @now += max_wait
  while @claim_job("builder") { @report(@runs.size - 1, "builder", :success) }

  @check_progress()
  expect @unserved().is_empty() and @state.waiting.size() == 0
  succeeded = @runs.filter(run => run.outcome is :succeeded)
  totals = @state.totals
  expect totals.requests_satisfied == @asked.size and totals.jobs_succeeded == succeeded.size
  expect totals.unmerged_cost == @asked.sum(asked => @cost(asked.path))
  expect totals.merged_cost == succeeded.sum(run => @cost(run.path))
}

// Usually a worker reports on a job that it holds, but it may be another's, or one that has ended.
fn Day.report_at_random(edit self, edit rng: random.Rng) {
  report: Report = [Report.success, :success, :failure, :renewal][rng.below(4)]
  for at, run in copy @runs {
    if run.outcome is :running and rng.below(3) == 0 { @report(at, run.worker, report) }
  }

  if not @runs.is_empty() {
    @report(rng.below(@runs.size), workers[rng.below(2)], report)
  }
}

test "a day of edits, claims and reports keeps the spec's rules" (seed: u64) {
  set_time_limit(120s)
  var day = Day {}, rng = random.new(seed)
  for path in site {
    cost = state.Cost.of(rng.below(4)) else continue
    day.costs[path] = cost
    day.change("root", state => queue.set_cost(edit state, path, cost))
  }

  for _ in 0..90 {
    // The deeper of two paths is asked for, or sections would soon absorb everything.
    (one, other) = (site[rng.below(site.size)], site[rng.below(site.size)])
    match rng.below(9) {
      0..=2 => day.ask(if one.size > other.size { one } else { other })
      3..=4 => _ = day.claim_job(workers[rng.below(2)])
      5 => day.now += [1s, 5s, 55s, 60s][rng.below(4)]
      6 => day.end_leases()
      else => day.report_at_random(edit rng)
    }

    day.check_progress()
    day.check_leases()
  }

  day.finish()
}
