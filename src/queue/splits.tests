import ../state { Hold }

// "/docs/" is held after two failures, with no requests.
fn held_section() -> State {
  var state = State {}
  work = Work { requests: 0, unmerged_cost: 0, failures: 2, last_error: "out of memory" }
  state.holds.put("/docs/", Hold { work, split: 0, paths_left: 1 })
  state
}

test "a held section's requests wait for the hold to end, and its pages don't" {
  var state = held_section()
  for path in ["/docs/", "/docs/a/"] { state.ask(path, 0) }
  expect state.claim_at(5) == "/docs/a/" and state.claim_at(500) is none

  end_hold(edit state, "/docs/", at(500))
  state.ask("/docs/", 501)
  expect state.schedule("/docs/") == Schedule { ready_at: at(500), deadline: at(500) }
  expect state.waiting.get("/docs/")?.work
    == Work { requests: 2, unmerged_cost: 2, failures: 2, last_error: "out of memory" }
}

test "nothing is promoted to a held section or above it, or kept back for that, until the hold ends" {
  var state = held_section()
  for path in ["/", "/docs/", "/docs/a/"] { set_cost(edit state, path, 1) }
  for path in ["/docs/a/1/", "/docs/a/2/", "/docs/b/", "/x/", "/y/"] { state.ask(path, 0) }
  expect state.waiting_paths() == ["/docs/a/", "/docs/b/", "/x/", "/y/"]
  expect next_available(state, Timing {}, at(5)) == "/docs/a/"

  end_hold(edit state, "/docs/", at(5))
  expect state.waiting_paths() == ["/"]
  expect state.waiting.get("/")?.work == Work { requests: 5, unmerged_cost: 5 }
}

test "a section above takes over a hold's requests when it starts, without their failures" {
  var state = held_section()
  for path in ["/", "/docs/", "/docs/a/"] { state.ask(path, 0) }
  expect state.waiting.get("/")?.work.requests == 2 and state.holds.has("/docs/")
  expect state.claim_at(5) == "/" and not state.holds.has("/docs/")
  expect state.running.get("/")?.work == Work { requests: 3, unmerged_cost: 3 }
}

// Fails a job as a server that splits at the first failure would.
fn State.split_at(edit self, path: SitePath, seconds: u16) {
  record_failure(edit self, path, "bad template", Timing { split_after: 1 }, at(seconds))
}

test "a hold ends with its own requests, though later ones were split with them and still fail" {
  var state = State {}
  for path in ["/", "/docs/a/", "/docs/b/"] { state.ask(path, 0) }
  set_cost(edit state, "/docs/", 1)
  _ = state.claim_at(5)
  state.split_at("/", 5)
  for path in ["/docs/", "/docs/0/", "/docs/a/", "/docs/bad/"] { state.ask(path, 5) }
  expect state.claim_at(5) == "/docs/"
  state.split_at("/docs/", 5)

  for path in ["/docs/0/", "/docs/a/", "/docs/b/"] {
    expect state.holds.all().keys() == ["/", "/docs/"] and state.claim_at(5) == path
    succeed(edit state, path, at(5))
  }

  expect state.holds.all().keys() == ["/docs/"]
}

test "a hold ends once a section has rebuilt what it took over from a hold inside" {
  var state = State {}
  for path in ["/", "/docs/a/", "/docs/a/1/"] { state.ask(path, 0) }
  for path in ["/", "/docs/a/"] {
    expect state.claim_at(5) == path
    state.split_at(path, 5)
  }

  state.ask("/docs/", 5)
  expect state.claim_at(5) == "/docs/"
  succeed(edit state, "/docs/", at(5))
  expect state.holds.size() == 0 and state.waiting_paths() == ["/"]
}

test "a hold ends with a page that joined a busy section above, and was promoted inside after all" {
  var state = State {}
  for path in ["/a/", "/a/x/1/p/", "/a/x/1/q/", "/a/x/1/r/", "/a/x/2/", "/a/x/3/", "/slow/"] {
    state.ask(path, 0)
  }

  expect state.claim_at(5) == "/a/" and state.claim_at(5) == "/slow/"
  state.split_at("/a/", 5)
  expect state.claim_at(5) == "/a/x/1/p/"
  state.ask("/", 5)
  state.fail_at("/a/x/1/p/", 5)
  expect state.claim_at(5) == "/a/x/1/q/"
  succeed(edit state, "/a/x/1/q/", at(5))
  set_cost(edit state, "/a/x/", 1)
  expect state.claim_at(5) == "/a/x/" and state.holds.has("/a/")
  succeed(edit state, "/a/x/", at(5))
  expect state.holds.size() == 0 and state.waiting_paths() == ["/"]
}

test "a split needs room for its hold and each different path, in place of the section's jobs" {
  set_time_limit(120s)
  var state = State {}
  for path in ["/docs/a/", "/docs/a/", "/docs/a/1/", "/docs/"] { state.ask(path, 0) }
  _ = state.claim_at(5)
  state.ask("/docs/b/", 5)
  others = each(10_000 - 4, 10_000 - 3)
  for page in 0..others { state.ask("/{page}/", 5) }
  state.split_at("/docs/", 5)
  expect state.holds.has("/docs/") == (others == 10_000 - 4)
  expect state.waiting.has("/docs/") != state.holds.has("/docs/")
}
