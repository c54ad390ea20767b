fn move_waiting(edit state: State, to: SitePath, deadline: Moment) {
  state.waiting.remove("/docs/a/")
  add_waiting(edit state, to, deadline)
}

test "waiting work is never dropped or delayed" {
  rule = "waiting work is never dropped or delayed"
  expect broken_by(state => move_waiting(edit state, "/docs/", noon)) == ""
  expect broken_by(state => move_waiting(edit state, each("/docs/", "/docs/a/"), noon + 1ms))
    == rule
  expect broken_by(state => move_waiting(edit state, "/docs/a/b/", noon)) == rule

  // The blog would block it.
  expect broken_by(state => move_waiting(edit state, "/", noon)) == rule
}

test "a waiting section gets no more jobs inside it" {
  rule = "a waiting section gets no more jobs inside it"
  expect broken_with(["/"], state => move_waiting(edit state, "/docs/", noon)) == ""
  expect broken_with(["/"], state => add_waiting(edit state, each("/shop/", "/docs/"), noon))
    == rule
  expect broken_with(["/"], queue_again) == rule
}

test "a job is asked for, retried, split off, freed from a hold, or promoted at a known cost" {
  rule = "a job is asked for, retried, split off, freed from a hold, or promoted at a known cost"
  expect broken_by(state => add_waiting(edit state, each("/shop/", "/blog/2027/"), noon)) == rule
  for (queued, broken) in [("/shop/a/", ""), ("/shop/", rule)] {
    expect broken_as("cms", noon, state => {
      add_request(edit state, "new", "/shop/a/", state.next_tick())
      add_waiting(edit state, queued, noon)
    }) == broken
  }

  expect broken_by(state => {
    state.costs.remove("/docs/")
    move_waiting(edit state, "/docs/", noon)
  }) == rule
}

test "nothing is promoted to a section above a hold" {
  expect broken_holding("/docs/b/", "builder", state => move_waiting(edit state, "/docs/", noon))
    == "a job is asked for, retried, split off, freed from a hold, or promoted at a known cost"
}

test "a split may queue the paths that were asked for in its section, and no others" {
  var before = sample()
  for path in ["/blog/2027/jan/", "/shop/"] {
    before.tallies.put(path, [Tally { first: 1, requests: 1, unmerged_cost: 1 }])
  }

  rule = "a job is asked for, retried, split off, freed from a hold, or promoted at a known cost"
  for (path, broken) in [("/blog/2027/jan/", ""), ("/blog/2027/feb/", rule), ("/shop/", rule)] {
    expect broken_from(before, "builder", noon, state => {
      hold_blog(edit state)
      add_waiting(edit state, path, noon)
    }) == broken
  }

  expect broken_by(state => {
    hold_blog(edit state)
    state.waiting.remove("/docs/a/")
  }) == "waiting work is never dropped or delayed"
}

test "a waiting job has its path's cost" {
  rule = "a waiting job has its path's cost"
  expect broken_as("root", noon, state => state.costs.put("/docs/", 9)) == ""
  expect broken_as("root", noon, state => state.costs.put("/docs/a/", 9)) == rule
  expect broken_by(state => _ = state.waiting.update("/docs/a/", job => { job.cost = 9 })) == rule
}
