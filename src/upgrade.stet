// Tallies the unsatisfied requests that were saved before there were tallies, so that their jobs
// can be split, and then corrects the jobs' counts by them. The saved data says how far that has
// got, so it happens once, whatever stops it.
import server/rules
import ./paths { SitePath }
import ./progress
import ./recount
import ./shares
import ./state { database, State, Tally }
import ./tallies

const batch_size = 1_000

// Call this before serving anything, since a new request would be tallied twice.
pub fn run() {
  if database.state().upgrade is :recounted { return }
  pass_up_shares()
  while database.state().upgrade is :from(_, _) {
    database.change(rules.no_caller(), (state, _) => tally_batch(edit state))
  }

  database.change(rules.no_caller(), (state, _) => finish(edit state))
}

// One version never passed shares up, and may have left more than one change could remove. This
// goes first, since it frees memory for the rest.
fn pass_up_shares() {
  var last: SitePath = "/"  // No share is for the root, since each is inside its host.
  loop {
    batch = database.state().shares.all().after(last).limit(batch_size).keys()
    last = batch.last() else return
    database.change(rules.no_caller(), (state, _) => shares.pass_up_each(edit state, batch))
  }
}

pub fn finish(edit state: State) {
  if state.upgrade is not :tallied { return }
  recount.run(edit state)
  state.upgrade = :recounted
}

pub fn tally_batch(edit state: State, limit: Size = batch_size) {
  :from(owner, id) = copy state.upgrade else return
  state.upgrade = :tallied

  // Requests are kept for ever, and with an empty queue there's no need to read them.
  if state.totals.requests_satisfied == state.totals.requests_received { return }

  rows = state.requests.all().from((owner, id)).limit(limit + 1).to_list()
  for (_, request) in rows.first_items(limit) {
    if progress.of(state, request) is :satisfied(_, _) { continue }
    tallies.add(edit state, request.path, Tally {
      first: request.arrived,
      requests: 1,
      unmerged_cost: 0,
      estimated_cost: state.cost_of(request.path),
    })
  }

  if rows.get(limit) is some((next, _)) { state.upgrade = :from(next.0, next.1) }
}
