test "a job that keeps failing waits twice as long each time, up to the maximum wait" {
  var state = State {}, now: u16 = 5
  state.ask("/a/", 0)
  expect state.claim_at(now) == "/a/"
  for delay in [u16(1), 2, 4, 8, 16, 32, 60, 60] {
    state.fail_at("/a/", now)
    now += delay
    expect state.claim_at(now - 1) is none
    expect state.claim_at(now) == "/a/"
  }
}

test "a failed job merges with newer edits, which don't put off its retry" {
  var state = State {}
  state.ask("/a/", 0)
  _ = state.claim_at(5)
  state.ask("/a/", 9)
  state.fail_at("/a/", 10)
  state.ask("/a/b/", 10)
  expect state.claim_at(11) == "/a/"
  expect state.running.get("/a/")?.work
    == Work { requests: 3, unmerged_cost: 3, failures: 1, last_error: "out of memory" }
}

test "a lease that ends at or past the time limit says so, however late that's noticed" {
  for (max_run, reason) in [
    (59s, "the rebuild reached its time limit"),
    (60s, "the rebuild reached its time limit"),
    (61s, "the worker's lease ended"),
  ] {
    var state = State {}
    state.ask("/a/", 0)
    _ = state.claim_at(5)
    end_lease(edit state, "/a/", Timing { max_run }, at(64))
    expect state.running.has("/a/")
    end_lease(edit state, "/a/", Timing { max_run }, at(each(65, 500)))
    expect state.waiting.get("/a/")?.work.last_error == reason
  }
}

test "a stopped job keeps its lease, and then fails as stopped, even at its time limit" {
  var state = State {}
  timing = Timing { max_run: each(60s, 1h) }
  state.ask("/a/", 0)
  _ = state.claim_at(5)
  expect stop(edit state, "/a/", at(6))
  end_lease(edit state, "/a/", timing, at(64))
  expect state.running.has("/a/")
  end_lease(edit state, "/a/", timing, at(65))
  expect state.schedule("/a/") == Schedule { ready_at: at(66), deadline: at(66) }
  expect state.waiting.get("/a/")?.work == Work {
    requests: 1,
    unmerged_cost: 1,
    failures: 1,
    last_error: "stopped by an administrator",
  }
}
