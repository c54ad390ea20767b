// Brings old data up to date. These are the old versions, from the oldest, each with its last
// commit and what its data lacks. The tests use the same names.
//
// - `first_release` (2e0812f) had no shares. It counted a request in the section that the request
//   joined, even if a job inside would satisfy it first. `recount.run` corrects the counts.
// - `before_passing_up` (cc23ef7) left shares that no job could take, and perhaps more of them than
//   one change could remove. `pass_up_shares` moves them.
// - `before_decoding` (bdcc301) saved paths with their escapes, and leases with no time limit. No
//   step corrects those. The paths keep their spelling, and the leases stand.
// - `before_tallies` (91c01ec) had no tallies, which a split needs, and didn't save each request's
//   cost. `tally_batch` makes the tallies from the requests, and estimates their costs.
// - `before_recount` (b58e057) made the tallies, but left the old counts and shares as they were.
//
// Each version also lacks what those after it do, and went on from whatever data it was given. So
// the steps don't ask which one wrote the data. `State.upgrade` says how far they have got, so the
// upgrade happens once, whatever stops it. Any other new field or table just takes its default.
import server/rules
import ./paths { SitePath }
import ./progress
import ./recount
import ./shares
import ./state { database, State, Tally }
import ./tallies

const batch_size = 1_000

// Call this before serving anything, since a new request would be tallied twice.
pub fn run() {
  if database.state().upgrade is :recounted { return }
  pass_up_shares()
  while database.state().upgrade is :from(_, _) {
    database.change(rules.no_caller(), (state, _) => tally_batch(edit state))
  }

  database.change(rules.no_caller(), (state, _) => finish(edit state))
}

// This goes first, since it frees memory for the rest.
fn pass_up_shares() {
  var last: SitePath = "/"  // No share is for the root, since each is inside its host.
  loop {
    batch = database.state().shares.all().after(last).limit(batch_size).keys()
    last = batch.last() else return
    database.change(rules.no_caller(), (state, _) => shares.pass_up_each(edit state, batch))
  }
}

pub fn finish(edit state: State) {
  if state.upgrade is not :tallied { return }
  recount.run(edit state)
  state.upgrade = :recounted
}

pub fn tally_batch(edit state: State, limit: Size = batch_size) {
  :from(owner, id) = copy state.upgrade else return
  state.upgrade = :tallied

  // Requests are kept for ever, and with an empty queue there's no need to read them.
  if state.totals.requests_satisfied == state.totals.requests_received { return }

  rows = state.requests.all().from((owner, id)).limit(limit + 1).to_list()
  for (_, request) in rows.first_items(limit) {
    if progress.of(state, request) is :satisfied(_, _) { continue }
    tallies.add(edit state, request.path, Tally {
      first: request.arrived,
      requests: 1,
      unmerged_cost: 0,
      estimated_cost: state.cost_of(request.path),
    })
  }

  if rows.get(limit) is some((next, _)) { state.upgrade = :from(next.0, next.1) }
}
