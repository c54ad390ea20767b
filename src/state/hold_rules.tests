test "a hold takes requests for just its own path, and counts them" {
  for (path, broken) in [
    ("/shop/", ""),
    ("/shop/a/", "each new request is held, or a waiting job covers it"),
  ] {
    expect broken_holding("/shop/", "cms", state => {
      add_request(edit state, "new", path, state.next_tick())
      add_hold(edit state, "/shop/", requests: 2)
      state.totals.requests_received += 1
    }) == broken
  }

  expect broken_holding("/shop/", "cms", state => add_hold(edit state, "/shop/", each(0, 2)))
    == "each request is counted in one job or hold, or as satisfied"
}

test "no job waits for a held section" {
  expect broken_holding("/shop/", "root", state => add_waiting(edit state, "/shop/", noon))
    == "no job waits for a held section"
}

test "a hold replaces a failed job that has none waiting above" {
  rule = "a hold replaces a failed job that has none waiting above"
  expect broken_by(hold_blog) == ""
  expect broken_with([each("/", "/blog/", "/blog/2027/")], hold_blog) == rule
  expect broken_by(state => add_hold(edit state, each("/shop/", "/blog/2027/"), requests: 0))
    == rule
  expect broken_by(state => {
    hold_blog(edit state)
    add_rebuild(edit state, "/blog/2027/", 2)
  }) == rule
}

test "a hold never gets more to wait for" {
  rule = "a hold never gets more to wait for"
  expect broken_holding("/shop/", "cms", state => _ =
      state.holds.update("/shop/", hold => { hold.paths_left += 1 }))
    == rule
  expect broken_holding("/shop/", "cms", state => _ =
      state.holds.update("/shop/", hold => { hold.split += 1 }))
    == rule
}

test "held work is never dropped" {
  expect broken_holding("/shop/", "root", state => state.holds.remove("/shop/"))
    == "held work is never dropped"
}
