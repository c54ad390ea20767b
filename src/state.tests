// These tests break each rule in `State.rules` on purpose. The routes never do, so nothing else
// would notice if a rule were weakened or removed.

import ./timing { Schedule }

const noon = Moment.epoch() + 12h

fn add_request(edit state: State, id: Str, path: SitePath, arrived: Tick) {
  state.requests.put(("cms", id), RebuildRequest { path, arrived, arrived_at: noon })
}

fn add_waiting(edit state: State, path: SitePath, deadline: Moment) {
  state.waiting.put(path, WaitingJob {
    requests: 1,
    schedule: Schedule { ready_at: deadline, deadline },
  })
}

fn sample() -> State {
  var state = State {}
  add_request(edit state, "first", "/docs/a/", state.next_tick())
  add_waiting(edit state, "/docs/a/", noon)
  state
}

// Returns the name of the rule that this edit to the sample breaks, or "" if it's allowed.
fn broken_by(make_edit: fn(edit State)) -> Text {
  before = sample()
  var after = copy before, tx = saved_state.fake_tx("cms", noon)
  make_edit(edit after)
  saved_state.run_rules(before, after, edit tx)
  tx.broken_rule.map(rule => "{rule.text()}") else ""
}

test "ticks never go back" {
  expect broken_by(state => state.last_tick -= 1) == "ticks never go back"
}

test "a request gets a new tick, and then never changes" {
  rule = "a request gets a new tick, and then never changes"
  expect broken_by(state => add_request(edit state, "new", "/docs/a/", state.next_tick())) == ""
  expect broken_by(state => add_request(edit state, "new", "/docs/a/", state.last_tick)) == rule
  expect broken_by(state => add_request(edit state, "first", "/docs/a/", state.next_tick())) == rule
  expect broken_by(state => state.requests.remove(("cms", "first"))) == rule
}

test "a waiting job covers each new request" {
  expect broken_by(state => add_request(edit state, "new", "/docs/", state.next_tick()))
    == "a waiting job covers each new request"
}

fn move_waiting(edit state: State, to: SitePath, deadline: Moment) {
  state.waiting.remove("/docs/a/")
  add_waiting(edit state, to, deadline)
}

test "waiting work is never dropped, or given a later deadline" {
  rule = "waiting work is never dropped, or given a later deadline"
  expect broken_by(state => move_waiting(edit state, "/docs/", noon)) == ""
  expect broken_by(state => move_waiting(edit state, each("/docs/", "/docs/a/"), noon + 1ms))
    == rule
  expect broken_by(state => move_waiting(edit state, "/docs/a/b/", noon)) == rule
}
