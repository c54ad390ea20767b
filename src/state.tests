// These tests break each rule in `State.rules` on purpose. The routes never do, so nothing else
// would notice if a rule were weakened or removed.

const noon = Moment.epoch() + 12h

fn add_request(edit state: State, id: Str, path: SitePath, arrived: Tick) {
  state.requests.put(("cms", id), RebuildRequest { path, arrived, arrived_at: noon })
}

fn sample() -> State {
  var state = State {}
  add_request(edit state, "first", "/docs/a/", state.next_tick())
  state
}

// Returns the name of the rule that this edit to the sample breaks, or "" if it's allowed.
fn broken_by(make_edit: fn(edit State)) -> Text {
  before = sample()
  var after = copy before, tx = saved_state.fake_tx("cms", noon)
  make_edit(edit after)
  saved_state.run_rules(before, after, edit tx)
  tx.broken_rule.map(rule => "{rule.text()}") else ""
}

test "ticks never go back" {
  expect broken_by(state => state.last_tick -= 1) == "ticks never go back"
}

test "a request gets a new tick, and then never changes" {
  rule = "a request gets a new tick, and then never changes"
  expect broken_by(state => add_request(edit state, "new", "/docs/a/", state.next_tick())) == ""
  expect broken_by(state => add_request(edit state, "new", "/docs/a/", state.last_tick)) == rule
  expect broken_by(state => add_request(edit state, "first", "/docs/a/", state.next_tick())) == rule
  expect broken_by(state => state.requests.remove(("cms", "first"))) == rule
}
