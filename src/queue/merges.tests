test "a section absorbs the jobs that are waiting inside it, and keeps the earliest deadline" {
  var state = State {}
  for path in ["/docs/a/", "/docs/b/c/", "/docs2/"] { state.ask(path, 0) }
  state.ask("/docs/", 3)
  expect state.waiting_paths() == ["/docs/", "/docs2/"]
  expect state.waiting.get("/docs/") == WaitingJob {
    work: Work { requests: 3, unmerged_cost: 3 },
    schedule: Schedule { ready_at: at(8), deadline: at(60) },
    cost: 1,
  }
}

// "/docs/slow/" is running, and "/docs/a/" and then "/docs/" are waiting.
fn busy_section() -> State {
  var state = State {}
  state.ask("/docs/slow/", 0)
  _ = state.claim_at(5)
  state.ask("/docs/a/", 10)
  state.ask("/docs/", 11)
  state
}

test "a section absorbs its pages once the rebuild inside it has ended" {
  var state = busy_section()
  expect state.claim_at(20) is none
  if each(true, false) {
    succeed(edit state, "/docs/slow/", at(20))
  } else {
    state.fail_at("/docs/slow/", 20)
  }

  expect state.waiting_paths() == ["/docs/"]
  expect state.claim_at(21) == "/docs/"
}

test "an edit to a busy section doesn't keep an earlier page past its deadline" {
  var state = busy_section()
  expect state.claim_at(69) is none
  expect state.claim_at(70) == "/docs/a/"
}

test "later edits inside a waiting section can't keep it busy" {
  var state = busy_section()
  for second in u16(12)..200 { state.ask("/docs/{second}/", second) }
  expect state.claim_at(200) == "/docs/a/"
  expect state.claim_at(200) is none
  for path in ["/docs/slow/", "/docs/a/"] { succeed(edit state, path, at(200)) }
  expect state.claim_at(200) == "/docs/"
}

test "jobs that keep failing inside a waiting section can't keep it busy, even with edits between" {
  var state = State {}
  for path in ["/docs/a/", "/docs/b/"] { state.ask(path, 0) }
  expect state.claim_at(5) == "/docs/a/" and state.claim_at(5) == "/docs/b/"
  for path in ["/docs/a/1/", "/docs/b/1/", "/docs/"] { state.ask(path, 6) }

  // Each runs once more, for the page that was waiting inside it.
  for path in ["/docs/a/", "/docs/b/"] {
    state.fail_at(path, 10)
    expect state.claim_at(11) == path
    state.ask("{path}1/", 11)
  }

  state.fail_at("/docs/a/", 12)
  expect state.claim_at(60) is none
  state.fail_at("/docs/b/", 60)
  expect state.claim_at(60) == "/docs/"
}

test "siblings are promoted once they cost more than their section, and not at a tie" {
  var state = State {}
  set_cost(edit state, "/docs/", 3)
  for path in ["/docs/a/", "/docs/b/", "/docs/c/", "/docs/a/"] { state.ask(path, 0) }
  expect state.waiting_paths() == ["/docs/a/", "/docs/b/", "/docs/c/"]
  state.ask("/docs/d/", 58)
  expect state.waiting_paths() == ["/docs/"]
  expect state.claim_at(60) == "/docs/"
}

test "siblings aren't promoted to a section whose cost is unknown, until it's set" {
  var state = State {}
  for page in 0..100 { state.ask("/docs/{page}/", 0) }
  expect state.waiting.size() == 100
  set_cost(edit state, "/docs/", 99)
  expect state.waiting_paths() == ["/docs/"]
}

test "promoted sections count at their own cost, and can be promoted in turn" {
  var state = State {}
  for (path, cost) in [("/", 10), ("/a/", 1), ("/b/", 9), ("/c/", 1)] {
    set_cost(edit state, path, cost)
  }

  for path in ["/a/1/", "/a/2/", "/b/", "/c/1/"] { state.ask(path, 0) }
  expect state.waiting_paths() == ["/a/", "/b/", "/c/1/"]
  state.ask("/c/2/", 0)
  expect state.waiting_paths() == ["/"]
}

test "one costly page isn't promoted by itself" {
  var state = State {}
  set_cost(edit state, "/docs/", 3)
  state.ask("/docs/a/", 0)
  set_cost(edit state, "/docs/a/", 5)
  expect state.waiting_paths() == ["/docs/a/"]
  state.ask("/docs/b/", 0)
  expect state.waiting_paths() == ["/docs/"]
}

test "a promotion waits for a running sibling, but keeps no page past its deadline" {
  var state = State {}
  set_cost(edit state, "/docs/", 1)
  state.ask("/docs/slow/", 0)
  _ = state.claim_at(5)
  for path in ["/docs/a/", "/docs/b/", "/docs/c/"] { state.ask(path, 10) }
  expect state.claim_at(69) is none
  expect state.claim_at(70) == "/docs/a/"
  for path in ["/docs/slow/", "/docs/a/"] { succeed(edit state, path, at(71)) }
  expect state.claim_at(71) == "/docs/"
}
