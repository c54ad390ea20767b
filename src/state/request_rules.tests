test "ticks never go back" {
  expect broken_by(state => state.last_tick -= 1) == "ticks never go back"
}

test "a request gets a new tick, and then never changes" {
  rule = "a request gets a new tick, and then never changes"
  expect broken_as("cms", noon, ask_again) == ""
  expect broken_by(state => add_request(edit state, "new", "/docs/a/", state.last_tick)) == rule
  expect broken_by(state => add_request(edit state, "first", "/docs/a/", state.next_tick())) == rule
  expect broken_by(state => state.requests.remove(("cms", "first"))) == rule
}

test "each new request is held, or a waiting job covers it" {
  expect broken_by(state => add_request(edit state, "new", "/docs/", state.next_tick()))
    == "each new request is held, or a waiting job covers it"
}
