// These tests break each rule in `State.rules` on purpose. The routes never do, so nothing else
// would notice if a rule were weakened or removed.

import ./callers { role_of }
import ./timing { Schedule, Timing }

with settings.Given = settings.give(Timing {})

const noon = Moment.epoch() + 12h

fn add_request(edit state: State, id: Str, path: SitePath, arrived: Tick) {
  state.requests.put(("cms", id), RebuildRequest { path, arrived, arrived_at: noon })
}

// The jobs here count no requests, so that moving one leaves the totals right.
fn add_waiting(edit state: State, path: SitePath, deadline: Moment) {
  state.waiting.put(path, WaitingJob {
    work: Work { requests: 0, unmerged_cost: 0 },
    schedule: Schedule { ready_at: deadline, deadline },
    cost: 1,
  })
}

fn add_running(edit state: State, path: SitePath, started: Tick) {
  state.running.put(path, RunningJob {
    id: path,
    worker: "builder",
    work: Work { requests: 0, unmerged_cost: 0 },
    started,
    started_at: noon,
    lease_ends_at: noon + 1m,
  })
}

// "/docs/a/" is waiting, "/blog/2027/" is running, and "/docs/" has a cost.
fn sample() -> State {
  var state = State {}
  add_rebuild(edit state, "/", 0)
  add_request(edit state, "first", "/docs/a/", state.next_tick())
  add_waiting(edit state, "/docs/a/", noon)
  state.costs.put("/docs/", 1)
  add_running(edit state, "/blog/2027/", state.next_tick())
  state
}

// Returns the name of the rule that this edit to the sample breaks, or "" if it's allowed.
fn broken_by(make_edit: fn(edit State)) -> Text { broken_as("builder", noon, make_edit) }

fn broken_as(user: Str, now: Moment, make_edit: fn(edit State)) -> Text {
  broken_from(sample(), user, now, make_edit)
}

// Like `broken_by`, where jobs were also waiting at these paths.
fn broken_with(also_waiting: [SitePath], make_edit: fn(edit State)) -> Text {
  var before = sample()
  for path in also_waiting { add_waiting(edit before, path, noon) }
  broken_from(before, "builder", noon, make_edit)
}

fn broken_from(before: State, user: Str, now: Moment, make_edit: fn(edit State)) -> Text {
  var after = copy before, tx = saved_state.fake_tx(user, now, role_of(user))
  make_edit(edit after)
  saved_state.run_rules(before, after, edit tx)
  tx.broken_rule.map(rule => "{rule.text()}") else ""
}

test "ticks never go back" {
  expect broken_by(state => state.last_tick -= 1) == "ticks never go back"
}

fn ask_again(edit state: State) {
  add_request(edit state, "new", "/docs/a/", state.next_tick())
}

test "a request gets a new tick, and then never changes" {
  rule = "a request gets a new tick, and then never changes"
  expect broken_as("cms", noon, ask_again) == ""
  expect broken_by(state => add_request(edit state, "new", "/docs/a/", state.last_tick)) == rule
  expect broken_by(state => add_request(edit state, "first", "/docs/a/", state.next_tick())) == rule
  expect broken_by(state => state.requests.remove(("cms", "first"))) == rule
}

test "each new request is held, or a waiting job covers it" {
  expect broken_by(state => add_request(edit state, "new", "/docs/", state.next_tick()))
    == "each new request is held, or a waiting job covers it"
}

fn move_waiting(edit state: State, to: SitePath, deadline: Moment) {
  state.waiting.remove("/docs/a/")
  add_waiting(edit state, to, deadline)
}

test "waiting work is never dropped or delayed" {
  rule = "waiting work is never dropped or delayed"
  expect broken_by(state => move_waiting(edit state, "/docs/", noon)) == ""
  expect broken_by(state => move_waiting(edit state, each("/docs/", "/docs/a/"), noon + 1ms))
    == rule
  expect broken_by(state => move_waiting(edit state, "/docs/a/b/", noon)) == rule

  // The blog would block it.
  expect broken_by(state => move_waiting(edit state, "/", noon)) == rule
}

fn start_waiting(edit state: State, path: SitePath) {
  state.waiting.remove(path)
  add_running(edit state, path, state.next_tick())
}

test "a path and its ancestor never run together" {
  expect broken_with(["/blog/2026/"], state => start_waiting(edit state, "/blog/2026/")) == ""
  path = each("/", "/blog/", "/blog/2027/jan/")
  expect broken_by(state => add_running(edit state, path, state.next_tick()))
    == "a path and its ancestor never run together"
}

test "a job starts at a new tick, and never replaces a running one" {
  rule = "a job starts at a new tick, and never replaces a running one"
  expect broken_by(state => add_running(edit state, "/shop/", each(1, 99))) == rule
  expect broken_by(state => add_running(edit state, "/blog/2027/", state.next_tick())) == rule
}

fn add_rebuild(edit state: State, path: SitePath, started: Tick) {
  state.rebuilds.put((path, started), Rebuild { started_at: noon, finished_at: noon })
}

fn end_running(edit state: State, path: SitePath, started: Tick) {
  state.running.remove("/blog/2027/")
  add_rebuild(edit state, path, started)
}

test "a rebuild is recorded as its job ends, and then never changes" {
  rule = "a rebuild is recorded as its job ends, and then never changes"
  expect broken_by(state => end_running(edit state, "/blog/2027/", 2)) == ""
  expect broken_by(state => end_running(edit state, "/blog/2027/", state.next_tick())) == rule
  expect broken_by(state => end_running(edit state, "/blog/", 2)) == rule
  expect broken_by(state => add_rebuild(edit state, "/blog/2027/", 2)) == rule
  expect broken_by(state => state.rebuilds.remove(("/", 0))) == rule
}

test "running work is never dropped" {
  expect broken_by(state => state.running.remove("/blog/2027/")) == "running work is never dropped"
  expect broken_with(["/blog/"], state => state.running.remove("/blog/2027/")) == ""
}

fn queue_again(edit state: State) {
  state.running.remove("/blog/2027/")
  add_waiting(edit state, "/blog/2027/", noon)
}

fn edit_running(edit state: State, make_edit: fn(edit RunningJob)) {
  expect state.running.update("/blog/2027/", job => make_edit(edit job))
}

fn extend_lease(edit state: State) { edit_running(edit state, job => job.lease_ends_at += 1m) }

const lease_end = noon + 1m

test "only its worker can renew or end a job, until the lease ends it" {
  rule = "a job is its worker's until the lease ends, and others can only stop or recount it"
  just_in_time = lease_end - 1ms
  expect broken_as("builder", just_in_time, queue_again) == ""
  expect broken_as("builder", just_in_time, extend_lease) == ""
  for other in ["helper", "root", ""] {
    expect broken_as(other, just_in_time, queue_again) == rule
    expect broken_as(other, just_in_time, extend_lease) == rule
    expect broken_as(other, just_in_time, state => end_running(edit state, "/blog/2027/", 2))
      == rule
  }

  expect broken_as("", lease_end, queue_again) == ""
  expect broken_as(each("builder", "helper"), lease_end, queue_again) == rule
  expect broken_as(each("builder", ""), lease_end, extend_lease) == rule
}

test "an upgrade may correct a running job's counts, but nothing else of it, and only once" {
  rule = "a job is its worker's until the lease ends, and others can only stop or recount it"
  for (stage, user, changes_more, broken) in [
    (Upgrade.tallied, "", false, ""),
    (Upgrade.tallied, "", true, rule),
    (Upgrade.recounted, "", false, rule),
    (Upgrade.tallied, "root", false, "requests, jobs and costs are each changed by their own role"),
  ] {
    var before = sample()
    before.upgrade = stage
    expect broken_from(before, user, each(noon, lease_end), state => {
      state.upgrade = :recounted
      state.totals.requests_satisfied -= 1
      edit_running(edit state, job => job.work = Work { requests: 1, unmerged_cost: 1 })
      if changes_more { extend_lease(edit state) }
    }) == broken
  }
}

test "a job succeeds only while its lease lasts" {
  expect broken_as("", lease_end, state => end_running(edit state, "/blog/2027/", 2))
    == "a job succeeds only while its lease lasts"
}

test "a lease stays with the worker that claimed it, and never shrinks" {
  rule = "a lease stays with the worker that claimed it, and never shrinks"
  expect broken_by(state => edit_running(edit state, job => job.lease_ends_at -= 1ms)) == rule
  expect broken_by(state => edit_running(edit state, job => job.worker = "helper")) == rule
  expect broken_by(state => edit_running(edit state, job => job.id = "another")) == rule
  expect broken_as("helper", noon, state => add_running(edit state, "/shop/", state.next_tick()))
    == rule
}

test "no lease is set to end past its job's time limit" {
  rule = "no lease is set to end past its job's time limit"
  for (lease_ends_at, broken) in [(noon + 1h, ""), (noon + 1h + 1ms, rule)] {
    expect broken_as("builder", noon + 30s, state => {
      edit_running(edit state, job => job.lease_ends_at = lease_ends_at)
    }) == broken

    expect broken_by(state => {
      start_waiting(edit state, "/docs/a/")
      _ = state.running.update("/docs/a/", job => { job.lease_ends_at = lease_ends_at })
    }) == broken
  }

  // Nor can a job gain time by a later start.
  expect broken_by(state => edit_running(edit state, job => job.started_at += 1ms)) == rule
  expect broken_as("builder", noon - 1ms, state => start_waiting(edit state, "/docs/a/")) == rule
}

fn mark_stopped(edit state: State) { edit_running(edit state, job => job.is_stopped = true) }

test "only an administrator can stop a job" {
  expect broken_as("root", noon, mark_stopped) == ""
  expect broken_as(each("cms", "builder", "helper", ""), noon, mark_stopped)
    == "requests, jobs and costs are each changed by their own role"
}

// Like `broken_as`, where the running job had been stopped.
fn broken_stopped(user: Str, now: Moment, make_edit: fn(edit State)) -> Text {
  var before = sample()
  mark_stopped(edit before)
  broken_from(before, user, now, make_edit)
}

test "a stop changes nothing else, and lets nobody take the job from its worker" {
  rule = "a job is its worker's until the lease ends, and others can only stop or recount it"
  expect broken_as("root", lease_end, mark_stopped) == rule
  expect broken_as("root", noon, state => {
    mark_stopped(edit state)
    edit_running(edit state, job => job.lease_ends_at = each(noon, lease_end + 1m))
  }) == rule

  expect broken_stopped(each("root", "helper", ""), lease_end - 1ms, queue_again) == rule
  expect broken_stopped("builder", noon, queue_again) == ""
  expect broken_stopped("", lease_end, queue_again) == ""
}

test "a stop lasts for one claim, whose lease can't grow" {
  rule = "a stop lasts for one claim, whose lease can't grow"
  expect broken_stopped("builder", noon, extend_lease) == rule
  expect broken_stopped("builder", noon, state => {
    edit_running(edit state, job => job.is_stopped = false)
  }) == rule

  expect broken_by(state => {
    start_waiting(edit state, "/docs/a/")
    _ = state.running.update("/docs/a/", job => { job.is_stopped = true })
  }) == rule
}

test "a stopped job never succeeds" {
  expect broken_stopped("builder", noon, state => end_running(edit state, "/blog/2027/", 2))
    == "a stopped job never succeeds"
}

test "a claim can't end a job to make room for another" {
  expect broken_by(state => {
    queue_again(edit state)
    add_running(edit state, each("/blog/", "/blog/2027/jan/"), state.next_tick())
  }) == "a path and its ancestor never run together"
}

test "a waiting section gets no more jobs inside it" {
  rule = "a waiting section gets no more jobs inside it"
  expect broken_with(["/"], state => move_waiting(edit state, "/docs/", noon)) == ""
  expect broken_with(["/"], state => add_waiting(edit state, each("/shop/", "/docs/"), noon))
    == rule
  expect broken_with(["/"], queue_again) == rule
}

test "a job that starts was waiting, and takes all it covers" {
  rule = "a job that starts was waiting, and takes all it covers"
  expect broken_by(state => add_running(edit state, each("/shop/", "/docs/a/"), state.next_tick()))
    == rule
  expect broken_with(["/docs/"], state => start_waiting(edit state, "/docs/")) == rule
}

test "a job is asked for, retried, split off, freed from a hold, or promoted at a known cost" {
  rule = "a job is asked for, retried, split off, freed from a hold, or promoted at a known cost"
  expect broken_by(state => add_waiting(edit state, each("/shop/", "/blog/2027/"), noon)) == rule
  for (queued, broken) in [("/shop/a/", ""), ("/shop/", rule)] {
    expect broken_as("cms", noon, state => {
      add_request(edit state, "new", "/shop/a/", state.next_tick())
      add_waiting(edit state, queued, noon)
    }) == broken
  }

  expect broken_by(state => {
    state.costs.remove("/docs/")
    move_waiting(edit state, "/docs/", noon)
  }) == rule
}

test "a request is saved under its sender's name" {
  expect broken_as(each("shop", ""), noon, ask_again)
    == "a request is saved under its sender's name"
}

test "requests, jobs and costs are each changed by their own role" {
  rule = "requests, jobs and costs are each changed by their own role"
  request = RebuildRequest { path: "/docs/a/", arrived: 3, arrived_at: noon }
  for user in ["cms", "builder", "root", ""] {
    expect broken_as(user, noon, state => {
      _ = state.next_tick()
      state.requests.put((user, "new"), request)
    }) == if user == "cms" { "" } else { rule }

    expect broken_as(user, noon, state => {
      start_waiting(edit state, "/docs/a/")
      _ = state.running.update("/docs/a/", job => { job.worker = user })
    }) == if user == "builder" { "" } else { rule }

    expect broken_as(user, noon, state => state.costs.remove("/docs/"))
      == if user == "root" { "" } else { rule }
  }
}

test "the queue never grows past its spare room" {
  for (max_jobs, broken) in [(2, ""), (1, "the queue never grows past its spare room")] {
    var after = sample(), tx = saved_state.fake_tx("cms", noon, role_of("cms"))
    add_request(edit after, "new", "/shop/", after.next_tick())
    add_waiting(edit after, "/shop/", noon)
    with settings.Given = settings.give(Timing { max_jobs, spare_jobs: 1 }) {
      saved_state.run_rules(sample(), after, edit tx)
    }

    expect (tx.broken_rule.map(rule => "{rule.text()}") else "") == broken
  }
}

test "a waiting job has its path's cost" {
  rule = "a waiting job has its path's cost"
  expect broken_as("root", noon, state => state.costs.put("/docs/", 9)) == ""
  expect broken_as("root", noon, state => state.costs.put("/docs/a/", 9)) == rule
  expect broken_by(state => _ = state.waiting.update("/docs/a/", job => { job.cost = 9 })) == rule
}

test "each request is counted in one job or hold, or as satisfied" {
  rule = "each request is counted in one job or hold, or as satisfied"
  expect broken_by(state => state.totals.requests_received += 1) == rule
  expect broken_by(state => state.totals.requests_satisfied += 1) == rule
  share = Share { host: "/docs/a/", requests: 1, unmerged_cost: 1 }
  expect broken_by(state => state.shares.put("/docs/a/b/", share)) == rule
  expect broken_by(state => _ = state.waiting.update("/docs/a/", job => { job.work.requests += 1 }))
    == rule
}

fn add_hold(edit state: State, path: SitePath, requests: Int) {
  state.holds.put(path, Hold {
    work: Work { requests, unmerged_cost: requests },
    split: 0,
    paths_left: 2,
  })
}

// Like `broken_as`, where this section was held, with one request.
fn broken_holding(section: SitePath, user: Str, make_edit: fn(edit State)) -> Text {
  var before = sample()
  add_hold(edit before, section, requests: 1)
  broken_from(before, user, noon, make_edit)
}

test "a hold takes requests for just its own path, and counts them" {
  for (path, broken) in [
    ("/shop/", ""),
    ("/shop/a/", "each new request is held, or a waiting job covers it"),
  ] {
    expect broken_holding("/shop/", "cms", state => {
      add_request(edit state, "new", path, state.next_tick())
      add_hold(edit state, "/shop/", requests: 2)
      state.totals.requests_received += 1
    }) == broken
  }

  expect broken_holding("/shop/", "cms", state => add_hold(edit state, "/shop/", each(0, 2)))
    == "each request is counted in one job or hold, or as satisfied"
}

test "no job waits for a held section" {
  expect broken_holding("/shop/", "root", state => add_waiting(edit state, "/shop/", noon))
    == "no job waits for a held section"
}

test "nothing is promoted to a section above a hold" {
  expect broken_holding("/docs/b/", "builder", state => move_waiting(edit state, "/docs/", noon))
    == "a job is asked for, retried, split off, freed from a hold, or promoted at a known cost"
}

test "a job that starts leaves no hold inside it" {
  expect broken_holding("/docs/a/b/", "builder", state => start_waiting(edit state, "/docs/a/"))
    == "a job that starts was waiting, and takes all it covers"
}

test "held work is never dropped" {
  expect broken_holding("/shop/", "root", state => state.holds.remove("/shop/"))
    == "held work is never dropped"
}

test "only an administrator can end a hold early" {
  for user in ["cms", "builder", "root", ""] {
    expect broken_holding("/shop/", user, state => {
      state.holds.remove("/shop/")
      add_waiting(edit state, "/shop/", noon)
      _ = state.waiting.update("/shop/", job => { job.work.requests = 1 })
    }) == if user == "root" { "" } else { "only an administrator can end a hold early" }
  }
}

fn hold_blog(edit state: State) {
  state.running.remove("/blog/2027/")
  add_hold(edit state, "/blog/2027/", requests: 0)
}

test "a hold replaces a failed job that has none waiting above" {
  rule = "a hold replaces a failed job that has none waiting above"
  expect broken_by(hold_blog) == ""
  expect broken_with([each("/", "/blog/", "/blog/2027/")], hold_blog) == rule
  expect broken_by(state => add_hold(edit state, each("/shop/", "/blog/2027/"), requests: 0))
    == rule
  expect broken_by(state => {
    hold_blog(edit state)
    add_rebuild(edit state, "/blog/2027/", 2)
  }) == rule
}

test "a split may queue the paths that were asked for in its section, and no others" {
  var before = sample()
  for path in ["/blog/2027/jan/", "/shop/"] {
    before.tallies.put(path, [Tally { first: 1, requests: 1, unmerged_cost: 1 }])
  }

  rule = "a job is asked for, retried, split off, freed from a hold, or promoted at a known cost"
  for (path, broken) in [("/blog/2027/jan/", ""), ("/blog/2027/feb/", rule), ("/shop/", rule)] {
    expect broken_from(before, "builder", noon, state => {
      hold_blog(edit state)
      add_waiting(edit state, path, noon)
    }) == broken
  }

  expect broken_by(state => {
    hold_blog(edit state)
    state.waiting.remove("/docs/a/")
  }) == "waiting work is never dropped or delayed"
}

test "a hold never gets more to wait for" {
  rule = "a hold never gets more to wait for"
  expect broken_holding("/shop/", "cms", state => _ =
      state.holds.update("/shop/", hold => { hold.paths_left += 1 }))
    == rule
  expect broken_holding("/shop/", "cms", state => _ =
      state.holds.update("/shop/", hold => { hold.split += 1 }))
    == rule
}
