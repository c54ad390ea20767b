test "a path and its ancestor never run together" {
  expect broken_with(["/blog/2026/"], state => start_waiting(edit state, "/blog/2026/")) == ""
  path = each("/", "/blog/", "/blog/2027/jan/")
  expect broken_by(state => add_running(edit state, path, state.next_tick()))
    == "a path and its ancestor never run together"
}

test "a claim can't end a job to make room for another" {
  expect broken_by(state => {
    queue_again(edit state)
    add_running(edit state, each("/blog/", "/blog/2027/jan/"), state.next_tick())
  }) == "a path and its ancestor never run together"
}

test "a job starts at a new tick, and never replaces a running one" {
  rule = "a job starts at a new tick, and never replaces a running one"
  expect broken_by(state => add_running(edit state, "/shop/", each(1, 99))) == rule
  expect broken_by(state => add_running(edit state, "/blog/2027/", state.next_tick())) == rule
}

fn end_running(edit state: State, path: SitePath, started: Tick) {
  state.running.remove("/blog/2027/")
  add_rebuild(edit state, path, started)
}

test "a rebuild is recorded as its job ends, and then never changes" {
  rule = "a rebuild is recorded as its job ends, and then never changes"
  expect broken_by(state => end_running(edit state, "/blog/2027/", 2)) == ""
  expect broken_by(state => end_running(edit state, "/blog/2027/", state.next_tick())) == rule
  expect broken_by(state => end_running(edit state, "/blog/", 2)) == rule
  expect broken_by(state => add_rebuild(edit state, "/blog/2027/", 2)) == rule
  expect broken_by(state => state.rebuilds.remove(("/", 0))) == rule
}

test "running work is never dropped" {
  expect broken_by(state => state.running.remove("/blog/2027/")) == "running work is never dropped"
  expect broken_with(["/blog/"], state => state.running.remove("/blog/2027/")) == ""
}

fn extend_lease(edit state: State) { edit_running(edit state, job => job.lease_ends_at += 1m) }

const lease_end = noon + 1m

test "only its worker can renew or end a job, until the lease ends it" {
  rule = "a job is its worker's until the lease ends, and others can only stop or recount it"
  just_in_time = lease_end - 1ms
  expect broken_as("builder", just_in_time, queue_again) == ""
  expect broken_as("builder", just_in_time, extend_lease) == ""
  for other in ["helper", "root", ""] {
    expect broken_as(other, just_in_time, queue_again) == rule
    expect broken_as(other, just_in_time, extend_lease) == rule
    expect broken_as(other, just_in_time, state => end_running(edit state, "/blog/2027/", 2))
      == rule
  }

  expect broken_as("", lease_end, queue_again) == ""
  expect broken_as(each("builder", "helper"), lease_end, queue_again) == rule
  expect broken_as(each("builder", ""), lease_end, extend_lease) == rule
}

test "an upgrade may correct a running job's counts, but nothing else of it, and only once" {
  rule = "a job is its worker's until the lease ends, and others can only stop or recount it"
  for (stage, user, changes_more, broken) in [
    (Upgrade.tallied, "", false, ""),
    (Upgrade.tallied, "", true, rule),
    (Upgrade.recounted, "", false, rule),
    (Upgrade.tallied, "root", false, "requests, jobs and costs are each changed by their own role"),
  ] {
    var before = sample()
    before.upgrade = stage
    expect broken_from(before, user, each(noon, lease_end), state => {
      state.upgrade = :recounted
      state.totals.requests_satisfied -= 1
      edit_running(edit state, job => job.work = Work { requests: 1, unmerged_cost: 1 })
      if changes_more { extend_lease(edit state) }
    }) == broken
  }
}

// Like `broken_as`, where the running job had been stopped.
fn broken_stopped(user: Str, now: Moment, make_edit: fn(edit State)) -> Text {
  var before = sample()
  mark_stopped(edit before)
  broken_from(before, user, now, make_edit)
}

test "a stop changes nothing else, and lets nobody take the job from its worker" {
  rule = "a job is its worker's until the lease ends, and others can only stop or recount it"
  expect broken_as("root", lease_end, mark_stopped) == rule
  expect broken_as("root", noon, state => {
    mark_stopped(edit state)
    edit_running(edit state, job => job.lease_ends_at = each(noon, lease_end + 1m))
  }) == rule

  expect broken_stopped(each("root", "helper", ""), lease_end - 1ms, queue_again) == rule
  expect broken_stopped("builder", noon, queue_again) == ""
  expect broken_stopped("", lease_end, queue_again) == ""
}

test "a job succeeds only while its lease lasts" {
  expect broken_as("", lease_end, state => end_running(edit state, "/blog/2027/", 2))
    == "a job succeeds only while its lease lasts"
}

test "a lease stays with the worker that claimed it, and never shrinks" {
  rule = "a lease stays with the worker that claimed it, and never shrinks"
  expect broken_by(state => edit_running(edit state, job => job.lease_ends_at -= 1ms)) == rule
  expect broken_by(state => edit_running(edit state, job => job.worker = "helper")) == rule
  expect broken_by(state => edit_running(edit state, job => job.id = "another")) == rule
  expect broken_as("helper", noon, state => add_running(edit state, "/shop/", state.next_tick()))
    == rule
}

test "no lease is set to end past its job's time limit" {
  rule = "no lease is set to end past its job's time limit"
  for (lease_ends_at, broken) in [(noon + 1h, ""), (noon + 1h + 1ms, rule)] {
    expect broken_as("builder", noon + 30s, state => {
      edit_running(edit state, job => job.lease_ends_at = lease_ends_at)
    }) == broken

    expect broken_by(state => {
      start_waiting(edit state, "/docs/a/")
      _ = state.running.update("/docs/a/", job => { job.lease_ends_at = lease_ends_at })
    }) == broken
  }

  // Nor can a job gain time by a later start.
  expect broken_by(state => edit_running(edit state, job => job.started_at += 1ms)) == rule
  expect broken_as("builder", noon - 1ms, state => start_waiting(edit state, "/docs/a/")) == rule
}

test "a stop lasts for one claim, whose lease can't grow" {
  rule = "a stop lasts for one claim, whose lease can't grow"
  expect broken_stopped("builder", noon, extend_lease) == rule
  expect broken_stopped("builder", noon, state => {
    edit_running(edit state, job => job.is_stopped = false)
  }) == rule

  expect broken_by(state => {
    start_waiting(edit state, "/docs/a/")
    _ = state.running.update("/docs/a/", job => { job.is_stopped = true })
  }) == rule
}

test "a stopped job never succeeds" {
  expect broken_stopped("builder", noon, state => end_running(edit state, "/blog/2027/", 2))
    == "a stopped job never succeeds"
}

test "a job that starts was waiting, and takes all it covers" {
  rule = "a job that starts was waiting, and takes all it covers"
  expect broken_by(state => add_running(edit state, each("/shop/", "/docs/a/"), state.next_tick()))
    == rule
  expect broken_with(["/docs/"], state => start_waiting(edit state, "/docs/")) == rule
}

test "a job that starts leaves no hold inside it" {
  expect broken_holding("/docs/a/b/", "builder", state => start_waiting(edit state, "/docs/a/"))
    == "a job that starts was waiting, and takes all it covers"
}
