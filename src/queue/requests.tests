test "each edit restarts the quiet spell, until the deadline" {
  var state = State {}
  state.ask("/a/", 0)
  expect state.schedule("/a/") == Schedule { ready_at: at(5), deadline: at(60) }
  state.ask("/a/", 3)
  expect state.schedule("/a/") == Schedule { ready_at: at(8), deadline: at(60) }
  state.ask("/a/", each(58, 60, 500))
  expect state.schedule("/a/") == Schedule { ready_at: at(60), deadline: at(60) }
}

test "a page joins a section that's waiting, and its neighbors don't" {
  var state = State {}
  for path in ["/docs/", "/docs/a/b/", "/docs2/"] { state.ask(path, 0) }
  expect state.waiting_paths() == ["/docs/", "/docs2/"]
  expect state.waiting.get("/docs/")?.work.requests == 2
}
