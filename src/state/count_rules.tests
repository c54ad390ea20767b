test "the queue never grows past its spare room" {
  for (max_jobs, broken) in [(2, ""), (1, "the queue never grows past its spare room")] {
    expect broken_from(
      sample(),
      "cms",
      noon,
      state => {
        add_request(edit state, "new", "/shop/", state.next_tick())
        add_waiting(edit state, "/shop/", noon)
      },
      Timing { max_jobs, spare_jobs: 1 },
    ) == broken
  }
}

test "each request is counted in one job or hold, or as satisfied" {
  rule = "each request is counted in one job or hold, or as satisfied"
  expect broken_by(state => state.totals.requests_received += 1) == rule
  expect broken_by(state => state.totals.requests_satisfied += 1) == rule
  share = Share { host: "/docs/a/", requests: 1, unmerged_cost: 1 }
  expect broken_by(state => state.shares.put("/docs/a/b/", share)) == rule
  expect broken_by(state => _ = state.waiting.update("/docs/a/", job => { job.work.requests += 1 }))
    == rule
}
