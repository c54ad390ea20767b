// Plays generated days of several kinds. diary.tests judges each step.
import random
import ../paths { SitePath }
import ../state { Cost }
import ./diary { Day, Report, lease, site }
import ./plain_queue { contains, max_wait }

const slow_page: SitePath = "/slow/"
const workers: List<Text> = ["builder", "helper"]

fn new_day(edit rng: random.Rng, has_fixed_costs: Bool) -> Day {
  var day = Day { has_fixed_costs, split_after: [1, 2, 5][rng.below(3)] }
  for path in site { day.set_cost(path, Cost.of(rng.below(4))) }
  day
}

// Usually a worker reports on a job that it has, but it may be another's, or one that has ended.
fn Day.report_at_random(edit self, edit rng: random.Rng) {
  report: Report = [Report.success, :success, :failure, :renewal][rng.below(4)]
  for at, run in copy @runs {
    if run.outcome is :running and run.path != slow_page and rng.below(3) == 0 {
      @report(at, run.worker, report)
    }
  }

  if not @runs.is_empty() {
    @report(rng.below(@runs.size), workers[rng.below(2)], report)
  }
}

// Meanwhile the worker that has the slow page keeps renewing its lease.
fn Day.pass(edit self, time: Duration) {
  for _ in 0..2 {
    @now += time / 2
    if @runs.find_last_where(run => run.path == slow_page) is some(at) {
      @report(at, "builder", :renewal)
    }
  }
}

fn Day.play(edit self, edit rng: random.Rng, steps: Int) {
  for _ in 0..steps {
    // The deeper of two paths is asked for, or sections would soon absorb everything.
    (one, other) = (site[rng.below(site.size)], site[rng.below(site.size)])
    match rng.below(10) {
      0..=2 => @ask(if one.size > other.size { one } else { other })
      3..=4 => _ = @claim_job(workers[rng.below(2)])
      5 => @pass([1s, 4s, 5s, 55s, 60s][rng.below(5)])
      6 => @end_leases()
      7 => if not @has_fixed_costs { @set_cost(one, Cost.of(rng.below(4))) }
      else => @report_at_random(edit rng)
    }

    if rng.below(4) == 0 { @sweep() }
    if rng.below(4) == 0 and @is_held(one) { @end_hold(one) }
    @check()
  }
}

// An ordinary day seldom has jobs that run, fail and are promoted inside a section that's waiting.
fn Day.wait_for_slow_page(edit self, edit rng: random.Rng) {
  @ask(slow_page)
  for _ in 0..2 { @ask(site[1 + rng.below(site.size - 1)]) }
  @pass(max_wait)
  while @claim_job("builder") {}

  pages = site.filter(path => path.size > "/ab/".size)
  for _ in 0..6 { @ask(pages[rng.below(pages.size)]) }
  @ask("/")
}

test "the queue keeps its rules on an ordinary day of edits, claims and reports" (seed: u64) {
  set_time_limit(120s)
  var rng = random.new(seed), day = new_day(edit rng, has_fixed_costs: each(true, false))
  day.play(edit rng, 100)
  day.finish()
}

test "the queue keeps its rules on a day when the whole site waits for one slow page" (seed: u64) {
  set_time_limit(120s)
  var rng = random.new(seed), day = new_day(edit rng, has_fixed_costs: each(true, false))
  day.wait_for_slow_page(edit rng)
  day.play(edit rng, 60)
  day.finish()
}

// The queue is tiny, and its sections are often asked for while a rebuild is running inside.
test "the queue keeps its rules on a day when it's full" (seed: u64) {
  set_time_limit(120s)
  var rng = random.new(seed), day = new_day(edit rng, has_fixed_costs: false)
  day.plain.max_jobs = 3 + rng.below(4)
  day.plain.spare_jobs = 1 + rng.below(2)
  for _ in 0..5 {
    for _ in 0..4 { day.ask(site[1 + rng.below(site.size - 1)]) }
    day.pass(5s)
    for _ in 0..2 { _ = day.claim_job("builder") }
    for path in site.sorted_by(path => -path.size) {
      if rng.below(2) == 0 { day.ask(path) }
    }

    day.play(edit rng, 8)
  }

  day.finish()
}

// The slow page's worker renews whenever it can, and never reports. The limit changes through the
// day, as it may at a restart.
test "the queue keeps its rules on a day with a hung page, and no rebuild outlasts the highest limit" (
  seed: u64,
) {
  set_time_limit(120s)
  var rng = random.new(seed), day = new_day(edit rng, has_fixed_costs: each(true, false))
  day.ask(slow_page)
  for _ in 0..8 {
    day.max_run = [1s, 59s, 60s, 61s, 90s][rng.below(5)]
    day.pass(55s)
    day.end_leases()
    expect day.state.running.all().to_list().all(((_, job)) => day.now < job.started_at + 90s)
    _ = day.claim_job("builder")
    day.play(edit rng, 8)
  }

  day.finish()
}

// The administrator tries paths at random, so some aren't running, or have been stopped already.
test "the queue keeps its rules on a day when jobs are stopped" (seed: u64) {
  set_time_limit(120s)
  var rng = random.new(seed), day = new_day(edit rng, has_fixed_costs: each(true, false))
  day.ask(slow_page)
  for _ in 0..12 {
    day.pass(5s)
    _ = day.claim_job("builder")
    for path in site + [slow_page] {
      if rng.below(3) == 0 { day.stop(path) }
    }

    day.play(edit rng, 6)
  }

  day.finish()
}

// An ordinary day seldom has a hold inside a section that's waiting.
test "the queue keeps its rules on a day with a split, after which the site waits for a slow page" (
  seed: u64,
) {
  set_time_limit(120s)
  var rng = random.new(seed), day = new_day(edit rng, has_fixed_costs: false)
  day.split_after = 1
  day.set_cost("/", none)
  day.set_cost("/a/x/", none)
  for path in [slow_page, "/a/", "/a/x/1/", "/a/x/2/", "/a/x/3/", "/a/x/4/", "/a/y/"] {
    day.ask(path)
  }

  day.pass(5s)
  while day.claim_job("builder") {}
  day.report(
    day.runs.find_where(run => run.path == "/a/") else panic("it started"),
    "builder",
    :failure,
  )
  for _ in 0..rng.below(3) { _ = day.claim_job("helper") }
  day.ask("/")
  day.play(edit rng, 5)
  day.set_cost("/a/x/", 1)
  day.play(edit rng, 50)
  day.finish()
}

// Workers take every job that they can, and fail just those that cover a broken page.
fn Day.work_around(edit self, broken: [SitePath]) {
  while @claim_job("builder") {}
  for at, run in copy @runs {
    if run.outcome is not :running { continue }
    @report(
      at,
      run.worker,
      if broken.any(page => contains(run.path, page)) { :failure } else { :success },
    )
  }
}

// This doesn't look at how jobs are split. The edits never stop, and come both between rebuilds and
// during them. A broken page may never have been asked for.
test "pages that keep failing hold up only the requests that cover them" (seed: u64) {
  set_time_limit(120s)
  var rng = random.new(seed), day = new_day(edit rng, has_fixed_costs: false)
  day.play(edit rng, 20)
  day.now += lease
  day.end_leases()
  broken = List.filled_by(2, _ => site[1 + rng.below(site.size - 1)])
  for _ in 0..4 { day.ask(site[rng.below(site.size)]) }

  var good = List
    .filled_by(day.asked.size, number => number)
    .filter(number => not broken.any(page => contains(day.asked[number].path, page)))
  for _ in 0..30 {
    good.retain(number => day.shown(number) is not :satisfied(_, _))
    if good.is_empty() { break }
    day.ask(site[rng.below(site.size)])
    day.now += max_wait
    _ = day.claim_job("builder")
    day.ask(site[rng.below(site.size)])
    day.work_around(broken)
    day.check()
  }

  expect good.is_empty()
  day.finish()
}

test "the queue keeps its rules on a day that began before tallies" (seed: u64) {
  set_time_limit(120s)
  var rng = random.new(seed), day = new_day(edit rng, has_fixed_costs: true)
  day.split_after = Int.max_value()
  day.play(edit rng, 40)
  day.tally()
  day.upgrade()
  day.split_after = 1
  day.play(edit rng, 40)
  day.finish()
}

// Only a busy section was miscounted. The data may pass through a later version on the way.
test "the queue keeps its rules on a day that began on the first release" (seed: u64) {
  set_time_limit(120s)
  var rng = random.new(seed), day = new_day(edit rng, has_fixed_costs: each(true, false))
  day.version = :first_release
  day.split_after = Int.max_value()
  day.wait_for_slow_page(edit rng)
  day.play(edit rng, rng.below(40))

  day.tally()
  day.version = :before_recount
  day.play(edit rng, [0, 20][rng.below(2)])

  day.upgrade()
  day.split_after = 1
  day.play(edit rng, 30)
  day.finish()
}

test "an upgrade changes nothing on a day whose counts were right" (seed: u64) {
  set_time_limit(120s)
  var rng = random.new(seed), day = new_day(edit rng, has_fixed_costs: false)
  if each(true, false) { day.wait_for_slow_page(edit rng) }
  for _ in 0..6 {
    day.play(edit rng, 8)
    (waiting, shared) = (day.state.waiting.all().to_list(), day.state.shares.all().to_list())
    day.state.upgrade = :tallied
    day.upgrade()
    expect day.state.waiting.all().to_list() == waiting
    expect day.state.shares.all().to_list() == shared
  }

  day.finish()
}
