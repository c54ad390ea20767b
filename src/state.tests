// The tests in state/ break each rule in `State.rules` on purpose. The routes never do, so nothing
// else would notice if a rule were weakened or removed. This is what those tests share.

import ./callers { role_of }
import ./timing { Schedule, Timing }

const noon = Moment.epoch() + 12h

fn add_request(edit state: State, id: Str, path: SitePath, arrived: Tick) {
  state.requests.put(("cms", id), RebuildRequest { path, arrived, arrived_at: noon })
}

// The jobs here count no requests, so that moving one leaves the totals right.
fn add_waiting(edit state: State, path: SitePath, deadline: Moment) {
  state.waiting.put(path, WaitingJob {
    work: Work { requests: 0, unmerged_cost: 0 },
    schedule: Schedule { ready_at: deadline, deadline },
    cost: 1,
  })
}

fn add_running(edit state: State, path: SitePath, started: Tick) {
  state.running.put(path, RunningJob {
    id: path,
    worker: "builder",
    work: Work { requests: 0, unmerged_cost: 0 },
    started,
    started_at: noon,
    lease_ends_at: noon + 1m,
  })
}

fn add_hold(edit state: State, path: SitePath, requests: Int) {
  state.holds.put(path, Hold {
    work: Work { requests, unmerged_cost: requests },
    split: 0,
    paths_left: 2,
  })
}

fn add_rebuild(edit state: State, path: SitePath, started: Tick) {
  state.rebuilds.put((path, started), Rebuild { started_at: noon, finished_at: noon })
}

// "/docs/a/" is waiting, "/blog/2027/" is running, and "/docs/" has a cost.
fn sample() -> State {
  var state = State {}
  add_rebuild(edit state, "/", 0)
  add_request(edit state, "first", "/docs/a/", state.next_tick())
  add_waiting(edit state, "/docs/a/", noon)
  state.costs.put("/docs/", 1)
  add_running(edit state, "/blog/2027/", state.next_tick())
  state
}

// Returns the name of the rule that this edit to the sample breaks, or "" if it's allowed.
fn broken_by(make_edit: fn(edit State)) -> Text { broken_as("builder", noon, make_edit) }

fn broken_as(user: Str, now: Moment, make_edit: fn(edit State)) -> Text {
  broken_from(sample(), user, now, make_edit)
}

// Like `broken_by`, where jobs were also waiting at these paths.
fn broken_with(also_waiting: [SitePath], make_edit: fn(edit State)) -> Text {
  var before = sample()
  for path in also_waiting { add_waiting(edit before, path, noon) }
  broken_from(before, "builder", noon, make_edit)
}

// Like `broken_as`, where this section was held, with one request.
fn broken_holding(section: SitePath, user: Str, make_edit: fn(edit State)) -> Text {
  var before = sample()
  add_hold(edit before, section, requests: 1)
  broken_from(before, user, noon, make_edit)
}

fn broken_from(
  before: State,
  user: Str,
  now: Moment,
  make_edit: fn(edit State),
  timing: Timing = Timing {},
) -> Text {
  var after = copy before, tx = saved_state.fake_tx(user, now, role_of(user))
  make_edit(edit after)
  with settings.Given = settings.give(timing) { saved_state.run_rules(before, after, edit tx) }
  tx.broken_rule.map(rule => "{rule.text()}") else ""
}

fn ask_again(edit state: State) {
  add_request(edit state, "new", "/docs/a/", state.next_tick())
}

fn start_waiting(edit state: State, path: SitePath) {
  state.waiting.remove(path)
  add_running(edit state, path, state.next_tick())
}

fn queue_again(edit state: State) {
  state.running.remove("/blog/2027/")
  add_waiting(edit state, "/blog/2027/", noon)
}

fn edit_running(edit state: State, make_edit: fn(edit RunningJob)) {
  expect state.running.update("/blog/2027/", job => make_edit(edit job))
}

fn mark_stopped(edit state: State) { edit_running(edit state, job => job.is_stopped = true) }

fn hold_blog(edit state: State) {
  state.running.remove("/blog/2027/")
  add_hold(edit state, "/blog/2027/", requests: 0)
}
