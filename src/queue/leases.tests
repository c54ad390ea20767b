test "jobs are claimed once they're quiet, and the one that was ready first goes first" {
  var state = State {}
  state.ask("/b/", 0)
  state.ask("/a/", 1)
  expect state.claim_at(4) is none
  expect state.claim_at(6) == "/b/"
  expect state.claim_at(6) == "/a/"
  expect state.claim_at(6) is none
}

test "constant edits keep a job only until its deadline" {
  var state = State {}
  for second in u16(0)..60 {
    state.ask("/a/", second)
    expect state.claim_at(second) is none
  }

  state.ask("/a/", 60)
  expect state.claim_at(60) == "/a/"
}

test "a job waits for a running one that overlaps it, and doesn't hold up the others" {
  var state = State {}
  state.ask("/docs/a/", 0)
  expect state.claim_at(5) == "/docs/a/"
  state.ask(each("/docs/", "/docs/a/", "/docs/a/b/"), 6)
  state.ask("/docs2/", 7)
  expect state.claim_at(500) == "/docs2/"
  expect state.claim_at(500) is none
}

test "a job isn't stranded when the clock is set back" {
  var state = State {}
  state.ask("/a/", 3_600)
  state.ask("/b/", 0)
  expect state.claim_at(0) == "/a/"
  expect state.claim_at(0) is none
}

test "a worker holds a job until just before its lease ends, and renewing never shortens that" {
  var state = State {}
  state.ask("/a/", 0)
  _ = state.claim_at(5)
  expect renew(edit state, "/a/", Timing { lease: 1s }, at(6)).lease_ends_at == at(65)
  expect leased_path(state, id: "/a/", worker: "builder", now: at(64)) == "/a/"
  expect leased_path(state, id: "/a/", worker: "builder", now: at(65)) is none
}

test "a job can be stopped until just before its lease ends, and only by its own path" {
  var state = State {}
  state.ask("/a/", 0)
  expect not stop(edit state, "/a/", at(0))
  _ = state.claim_at(5)
  expect not stop(edit state, each("/", "/a/b/"), at(5)) and not stop(edit state, "/a/", at(65))
  expect unstopped_path(state, id: "/a/", worker: "builder", now: at(64)) == "/a/"
  expect stop(edit state, "/a/", at(64))
  expect unstopped_path(state, id: "/a/", worker: "builder", now: at(64)) is none
}
