// Tallies the unsatisfied requests that were saved before there were tallies, so that their jobs
// can be split. The saved data says how far that has got, so it happens once, whatever stops it.
import server/rules
import ./progress
import ./state { database, State, Tally }
import ./tallies

// Call this before serving anything, since a new request would be tallied twice.
pub fn run() {
  while database.state().upgrade is not :done {
    database.change(rules.no_caller(), (state, _) => tally_batch(edit state))
  }
}

pub fn tally_batch(edit state: State, limit: Size = 1_000) {
  :from(owner, id) = replace(edit state.upgrade, :done) else return

  // Requests are kept for ever, and with an empty queue there's no need to read them.
  if state.totals.requests_satisfied == state.totals.requests_received { return }

  rows = state.requests.all().from((owner, id)).limit(limit + 1).to_list()
  for (_, request) in rows.first_items(limit) {
    if progress.of(state, request) is :satisfied(_, _) { continue }
    tallies.add(edit state, request.path, Tally {
      first: request.arrived,
      requests: 1,
      unmerged_cost: 0,
      estimated_cost: state.cost_of(request.path),
    })
  }

  if rows.get(limit) is some((next, _)) { state.upgrade = :from(next.0, next.1) }
}
