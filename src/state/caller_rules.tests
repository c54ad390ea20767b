test "a request is saved under its sender's name" {
  expect broken_as(each("shop", ""), noon, ask_again)
    == "a request is saved under its sender's name"
}

test "requests, jobs and costs are each changed by their own role" {
  rule = "requests, jobs and costs are each changed by their own role"
  request = RebuildRequest { path: "/docs/a/", arrived: 3, arrived_at: noon }
  for user in ["cms", "builder", "root", ""] {
    expect broken_as(user, noon, state => {
      _ = state.next_tick()
      state.requests.put((user, "new"), request)
    }) == if user == "cms" { "" } else { rule }

    expect broken_as(user, noon, state => {
      start_waiting(edit state, "/docs/a/")
      _ = state.running.update("/docs/a/", job => { job.worker = user })
    }) == if user == "builder" { "" } else { rule }

    expect broken_as(user, noon, state => state.costs.remove("/docs/"))
      == if user == "root" { "" } else { rule }
  }
}

test "only an administrator can stop a job" {
  expect broken_as("root", noon, mark_stopped) == ""
  expect broken_as(each("cms", "builder", "helper", ""), noon, mark_stopped)
    == "requests, jobs and costs are each changed by their own role"
}

test "only an administrator can end a hold early" {
  for user in ["cms", "builder", "root", ""] {
    expect broken_holding("/shop/", user, state => {
      state.holds.remove("/shop/")
      add_waiting(edit state, "/shop/", noon)
      _ = state.waiting.update("/shop/", job => { job.work.requests = 1 })
    }) == if user == "root" { "" } else { "only an administrator can end a hold early" }
  }
}
