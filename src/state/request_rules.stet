// The rules for requests: their order, and their place in the queue.
part of state

fn ticks_never_go_back(before: State, after: State, edit tx: Tx) {
  go_forward = before.last_tick <= after.last_tick
  kept = tx.keeps_rule("ticks never go back", go_forward)
  proved require kept
}

fn requests_arrive_in_order(before: State, after: State, edit tx: Tx) {
  in_order = after.requests.all_changes(before.requests, (_, was, now) => {
    was is none and now is some(request) and before.last_tick < request.arrived <= after.last_tick
  })

  kept = tx.keeps_rule("a request gets a new tick, and then never changes", in_order)
  proved require kept
}

fn requests_are_queued(before: State, after: State, edit tx: Tx) {
  are_queued = after.requests.all_changes(before.requests, (_, _, now) => {
    request = now else return true
    after.holds.has(request.path) or after.waiting_job_for(request.path) is not none
  })

  kept = tx.keeps_rule("each new request is held, or a waiting job covers it", are_queued)
  proved require kept
}
