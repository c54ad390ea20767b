import ./state { Hold }

// Times here are seconds. A job is quiet after 5, and waits 60 at most.
fn at(seconds: u16) -> Moment { Moment.epoch() + 1s * seconds }

fn State.ask(edit self, path: SitePath, seconds: u16) {
  submit(edit self, ("cms", "{@last_tick}"), path, Timing {}, at(seconds))
}

fn State.waiting_paths(self) -> List<SitePath> { @waiting.all().keys() }

fn State.schedule(self, path: SitePath) -> Schedule? { @waiting.get(path)?.schedule }

test "each edit restarts the quiet spell, until the deadline" {
  var state = State {}
  state.ask("/a/", 0)
  expect state.schedule("/a/") == Schedule { ready_at: at(5), deadline: at(60) }
  state.ask("/a/", 3)
  expect state.schedule("/a/") == Schedule { ready_at: at(8), deadline: at(60) }
  state.ask("/a/", each(58, 60, 500))
  expect state.schedule("/a/") == Schedule { ready_at: at(60), deadline: at(60) }
}

test "a page joins a section that's waiting, and its neighbors don't" {
  var state = State {}
  for path in ["/docs/", "/docs/a/b/", "/docs2/"] { state.ask(path, 0) }
  expect state.waiting_paths() == ["/docs/", "/docs2/"]
  expect state.waiting.get("/docs/")?.work.requests == 2
}

// Claims a job as a worker would, and returns its path, which is also its id.
fn State.claim_at(edit self, seconds: u16) -> SitePath? {
  path = try next_available(self, Timing {}, at(seconds))
  _ = start(edit self, path, id: path, worker: "builder", timing: Timing {}, now: at(seconds))
  path
}

test "jobs are claimed once they're quiet, and the one that was ready first goes first" {
  var state = State {}
  state.ask("/b/", 0)
  state.ask("/a/", 1)
  expect state.claim_at(4) is none
  expect state.claim_at(6) == "/b/"
  expect state.claim_at(6) == "/a/"
  expect state.claim_at(6) is none
}

test "constant edits keep a job only until its deadline" {
  var state = State {}
  for second in u16(0)..60 {
    state.ask("/a/", second)
    expect state.claim_at(second) is none
  }

  state.ask("/a/", 60)
  expect state.claim_at(60) == "/a/"
}

test "a job waits for a running one that overlaps it, and doesn't hold up the others" {
  var state = State {}
  state.ask("/docs/a/", 0)
  expect state.claim_at(5) == "/docs/a/"
  state.ask(each("/docs/", "/docs/a/", "/docs/a/b/"), 6)
  state.ask("/docs2/", 7)
  expect state.claim_at(500) == "/docs2/"
  expect state.claim_at(500) is none
}

fn State.fail_at(edit self, path: SitePath, seconds: u16) {
  record_failure(edit self, path, "out of memory", Timing {}, at(seconds))
}

test "a job that keeps failing waits twice as long each time, up to the maximum wait" {
  var state = State {}, now: u16 = 5
  state.ask("/a/", 0)
  expect state.claim_at(now) == "/a/"
  for delay in [u16(1), 2, 4, 8, 16, 32, 60, 60] {
    state.fail_at("/a/", now)
    now += delay
    expect state.claim_at(now - 1) is none
    expect state.claim_at(now) == "/a/"
  }
}

test "a failed job merges with newer edits, which don't put off its retry" {
  var state = State {}
  state.ask("/a/", 0)
  _ = state.claim_at(5)
  state.ask("/a/", 9)
  state.fail_at("/a/", 10)
  state.ask("/a/b/", 10)
  expect state.claim_at(11) == "/a/"
  expect state.running.get("/a/")?.work
    == Work { requests: 3, unmerged_cost: 3, failures: 1, last_error: "out of memory" }
}

test "a worker holds a job until just before its lease ends, and renewing never shortens that" {
  var state = State {}
  state.ask("/a/", 0)
  _ = state.claim_at(5)
  expect renew(edit state, "/a/", Timing { lease: 1s }, at(6)).lease_ends_at == at(65)
  expect leased_path(state, id: "/a/", worker: "builder", now: at(64)) == "/a/"
  expect leased_path(state, id: "/a/", worker: "builder", now: at(65)) is none
}

test "a lease that ends at or past the time limit says so, however late that's noticed" {
  for (max_run, reason) in [
    (59s, "the rebuild reached its time limit"),
    (60s, "the rebuild reached its time limit"),
    (61s, "the worker's lease ended"),
  ] {
    var state = State {}
    state.ask("/a/", 0)
    _ = state.claim_at(5)
    end_lease(edit state, "/a/", Timing { max_run }, at(64))
    expect state.running.has("/a/")
    end_lease(edit state, "/a/", Timing { max_run }, at(each(65, 500)))
    expect state.waiting.get("/a/")?.work.last_error == reason
  }
}

test "a job can be stopped until just before its lease ends, and only by its own path" {
  var state = State {}
  state.ask("/a/", 0)
  expect not stop(edit state, "/a/", at(0))
  _ = state.claim_at(5)
  expect not stop(edit state, each("/", "/a/b/"), at(5)) and not stop(edit state, "/a/", at(65))
  expect unstopped_path(state, id: "/a/", worker: "builder", now: at(64)) == "/a/"
  expect stop(edit state, "/a/", at(64))
  expect unstopped_path(state, id: "/a/", worker: "builder", now: at(64)) is none
}

test "a stopped job keeps its lease, and then fails as stopped, even at its time limit" {
  var state = State {}
  timing = Timing { max_run: each(60s, 1h) }
  state.ask("/a/", 0)
  _ = state.claim_at(5)
  expect stop(edit state, "/a/", at(6))
  end_lease(edit state, "/a/", timing, at(64))
  expect state.running.has("/a/")
  end_lease(edit state, "/a/", timing, at(65))
  expect state.schedule("/a/") == Schedule { ready_at: at(66), deadline: at(66) }
  expect state.waiting.get("/a/")?.work == Work {
    requests: 1,
    unmerged_cost: 1,
    failures: 1,
    last_error: "stopped by an administrator",
  }
}

test "a section absorbs the jobs that are waiting inside it, and keeps the earliest deadline" {
  var state = State {}
  for path in ["/docs/a/", "/docs/b/c/", "/docs2/"] { state.ask(path, 0) }
  state.ask("/docs/", 3)
  expect state.waiting_paths() == ["/docs/", "/docs2/"]
  expect state.waiting.get("/docs/") == WaitingJob {
    work: Work { requests: 3, unmerged_cost: 3 },
    schedule: Schedule { ready_at: at(8), deadline: at(60) },
    cost: 1,
  }
}

// "/docs/slow/" is running, and "/docs/a/" and then "/docs/" are waiting.
fn busy_section() -> State {
  var state = State {}
  state.ask("/docs/slow/", 0)
  _ = state.claim_at(5)
  state.ask("/docs/a/", 10)
  state.ask("/docs/", 11)
  state
}

test "a section absorbs its pages once the rebuild inside it has ended" {
  var state = busy_section()
  expect state.claim_at(20) is none
  if each(true, false) {
    succeed(edit state, "/docs/slow/", at(20))
  } else {
    state.fail_at("/docs/slow/", 20)
  }

  expect state.waiting_paths() == ["/docs/"]
  expect state.claim_at(21) == "/docs/"
}

test "an edit to a busy section doesn't keep an earlier page past its deadline" {
  var state = busy_section()
  expect state.claim_at(69) is none
  expect state.claim_at(70) == "/docs/a/"
}

test "later edits inside a waiting section can't keep it busy" {
  var state = busy_section()
  for second in u16(12)..200 { state.ask("/docs/{second}/", second) }
  expect state.claim_at(200) == "/docs/a/"
  expect state.claim_at(200) is none
  for path in ["/docs/slow/", "/docs/a/"] { succeed(edit state, path, at(200)) }
  expect state.claim_at(200) == "/docs/"
}

test "nor can jobs inside it that keep failing, with edits between" {
  var state = State {}
  for path in ["/docs/a/", "/docs/b/"] { state.ask(path, 0) }
  expect state.claim_at(5) == "/docs/a/" and state.claim_at(5) == "/docs/b/"
  for path in ["/docs/a/1/", "/docs/b/1/", "/docs/"] { state.ask(path, 6) }

  // Each runs once more, for the page that was waiting inside it.
  for path in ["/docs/a/", "/docs/b/"] {
    state.fail_at(path, 10)
    expect state.claim_at(11) == path
    state.ask("{path}1/", 11)
  }

  state.fail_at("/docs/a/", 12)
  expect state.claim_at(60) is none
  state.fail_at("/docs/b/", 60)
  expect state.claim_at(60) == "/docs/"
}

test "siblings are promoted once they cost more than their section, and not at a tie" {
  var state = State {}
  set_cost(edit state, "/docs/", 3)
  for path in ["/docs/a/", "/docs/b/", "/docs/c/", "/docs/a/"] { state.ask(path, 0) }
  expect state.waiting_paths() == ["/docs/a/", "/docs/b/", "/docs/c/"]
  state.ask("/docs/d/", 58)
  expect state.waiting_paths() == ["/docs/"]
  expect state.claim_at(60) == "/docs/"
}

test "siblings aren't promoted to a section whose cost is unknown, until it's set" {
  var state = State {}
  for page in 0..100 { state.ask("/docs/{page}/", 0) }
  expect state.waiting.size() == 100
  set_cost(edit state, "/docs/", 99)
  expect state.waiting_paths() == ["/docs/"]
}

test "promoted sections count at their own cost, and can be promoted in turn" {
  var state = State {}
  for (path, cost) in [("/", 10), ("/a/", 1), ("/b/", 9), ("/c/", 1)] {
    set_cost(edit state, path, cost)
  }

  for path in ["/a/1/", "/a/2/", "/b/", "/c/1/"] { state.ask(path, 0) }
  expect state.waiting_paths() == ["/a/", "/b/", "/c/1/"]
  state.ask("/c/2/", 0)
  expect state.waiting_paths() == ["/"]
}

test "one costly page isn't promoted by itself" {
  var state = State {}
  set_cost(edit state, "/docs/", 3)
  state.ask("/docs/a/", 0)
  set_cost(edit state, "/docs/a/", 5)
  expect state.waiting_paths() == ["/docs/a/"]
  state.ask("/docs/b/", 0)
  expect state.waiting_paths() == ["/docs/"]
}

test "a promotion waits for a running sibling, but keeps no page past its deadline" {
  var state = State {}
  set_cost(edit state, "/docs/", 1)
  state.ask("/docs/slow/", 0)
  _ = state.claim_at(5)
  for path in ["/docs/a/", "/docs/b/", "/docs/c/"] { state.ask(path, 10) }
  expect state.claim_at(69) is none
  expect state.claim_at(70) == "/docs/a/"
  for path in ["/docs/slow/", "/docs/a/"] { succeed(edit state, path, at(71)) }
  expect state.claim_at(71) == "/docs/"
}

test "a job isn't stranded when the clock is set back" {
  var state = State {}
  state.ask("/a/", 3_600)
  state.ask("/b/", 0)
  expect state.claim_at(0) == "/a/"
  expect state.claim_at(0) is none
}

// "/docs/" is held after two failures, with no requests.
fn held_section() -> State {
  var state = State {}
  work = Work { requests: 0, unmerged_cost: 0, failures: 2, last_error: "out of memory" }
  state.holds.put("/docs/", Hold { work, split: 0, awaited: 1 })
  state
}

test "a held section's requests wait for the hold to end, and its pages don't" {
  var state = held_section()
  for path in ["/docs/", "/docs/a/"] { state.ask(path, 0) }
  expect state.claim_at(5) == "/docs/a/" and state.claim_at(500) is none

  end_hold(edit state, "/docs/", at(500))
  state.ask("/docs/", 501)
  expect state.schedule("/docs/") == Schedule { ready_at: at(500), deadline: at(500) }
  expect state.waiting.get("/docs/")?.work
    == Work { requests: 2, unmerged_cost: 2, failures: 2, last_error: "out of memory" }
}

test "nothing is promoted to a held section or above it, or kept back for that, until the hold ends" {
  var state = held_section()
  for path in ["/", "/docs/", "/docs/a/"] { set_cost(edit state, path, 1) }
  for path in ["/docs/a/1/", "/docs/a/2/", "/docs/b/", "/x/", "/y/"] { state.ask(path, 0) }
  expect state.waiting_paths() == ["/docs/a/", "/docs/b/", "/x/", "/y/"]
  expect next_available(state, Timing {}, at(5)) == "/docs/a/"

  end_hold(edit state, "/docs/", at(5))
  expect state.waiting_paths() == ["/"]
  expect state.waiting.get("/")?.work == Work { requests: 5, unmerged_cost: 5 }
}

test "a section above takes over a hold's requests when it starts, without their failures" {
  var state = held_section()
  for path in ["/", "/docs/", "/docs/a/"] { state.ask(path, 0) }
  expect state.waiting.get("/")?.work.requests == 2 and state.holds.has("/docs/")
  expect state.claim_at(5) == "/" and not state.holds.has("/docs/")
  expect state.running.get("/")?.work == Work { requests: 3, unmerged_cost: 3 }
}

// Fails a job as a server that splits at the first failure would.
fn State.split_at(edit self, path: SitePath, seconds: u16) {
  record_failure(edit self, path, "bad template", Timing { split_after: 1 }, at(seconds))
}

test "a hold ends with its own requests, though later ones were split with them and still fail" {
  var state = State {}
  for path in ["/", "/docs/a/", "/docs/b/"] { state.ask(path, 0) }
  set_cost(edit state, "/docs/", 1)
  _ = state.claim_at(5)
  state.split_at("/", 5)
  for path in ["/docs/", "/docs/0/", "/docs/a/", "/docs/bad/"] { state.ask(path, 5) }
  expect state.claim_at(5) == "/docs/"
  state.split_at("/docs/", 5)

  for path in ["/docs/0/", "/docs/a/", "/docs/b/"] {
    expect state.holds.all().keys() == ["/", "/docs/"] and state.claim_at(5) == path
    succeed(edit state, path, at(5))
  }

  expect state.holds.all().keys() == ["/docs/"]
}

test "a hold ends once a section has rebuilt what it took over from a hold inside" {
  var state = State {}
  for path in ["/", "/docs/a/", "/docs/a/1/"] { state.ask(path, 0) }
  for path in ["/", "/docs/a/"] {
    expect state.claim_at(5) == path
    state.split_at(path, 5)
  }

  state.ask("/docs/", 5)
  expect state.claim_at(5) == "/docs/"
  succeed(edit state, "/docs/", at(5))
  expect state.holds.size() == 0 and state.waiting_paths() == ["/"]
}

test "a hold ends with a page that joined a busy section above, and was promoted inside after all" {
  var state = State {}
  for path in ["/a/", "/a/x/1/p/", "/a/x/1/q/", "/a/x/1/r/", "/a/x/2/", "/a/x/3/", "/slow/"] {
    state.ask(path, 0)
  }

  expect state.claim_at(5) == "/a/" and state.claim_at(5) == "/slow/"
  state.split_at("/a/", 5)
  expect state.claim_at(5) == "/a/x/1/p/"
  state.ask("/", 5)
  state.fail_at("/a/x/1/p/", 5)
  expect state.claim_at(5) == "/a/x/1/q/"
  succeed(edit state, "/a/x/1/q/", at(5))
  set_cost(edit state, "/a/x/", 1)
  expect state.claim_at(5) == "/a/x/" and state.holds.has("/a/")
  succeed(edit state, "/a/x/", at(5))
  expect state.holds.size() == 0 and state.waiting_paths() == ["/"]
}

test "a split needs room for its hold and each different path, in place of the section's jobs" {
  set_time_limit(120s)
  var state = State {}
  for path in ["/docs/a/", "/docs/a/", "/docs/a/1/", "/docs/"] { state.ask(path, 0) }
  _ = state.claim_at(5)
  state.ask("/docs/b/", 5)
  others = each(10_000 - 4, 10_000 - 3)
  for page in 0..others { state.ask("/{page}/", 5) }
  state.split_at("/docs/", 5)
  expect state.holds.has("/docs/") == (others == 10_000 - 4)
  expect state.waiting.has("/docs/") != state.holds.has("/docs/")
}
