// Counts the unsatisfied requests for each path. A job knows only its totals, and a split has to
// know which paths they're for.
//
// Any number of paths can join one job, so its success may be unable to remove all their tallies in
// one change. It leaves a sweep, which hides them at once and removes them a batch at a time.
import ./paths { SitePath }
import ./state { State, Sweep, Tally, Tick, Work }

const paths_per_batch = 1_000

// Counts unsatisfied requests for a path. Those that a running job will satisfy are kept apart from
// those that came too late for it, so a path has at most two tallies.
pub fn add(edit state: State, path: SitePath, tally: Tally) {
  all = unsatisfied(state, path, state.tallies.get(path) else []) + [tally]
  started = state.running_job_for(path)?.1.started else 0
  (early, late) =
    (all.filter(each => each.first <= started), all.filter(each => each.first > started))
  state.tallies.put(path, [total(early), total(late)].filter_map(each => each))
}

// Returns the paths that a section covers and that have unsatisfied requests, in order, each with
// its total. It stops once it has found `limit` of them.
pub fn list(state: State, section: SitePath, limit: Int) -> List<(SitePath, Tally)> {
  claim every (path, _) in result {
    paths.covers(section, path) and state.tallies.row(path) is not none
  }

  var found = List<(SitePath, Tally)>()
  for row in state.tallies.all().with_prefix(section) {
    if found.size >= limit { break }
    path = row.key()
    if total(unsatisfied(state, path, row.value())) is some(tally) { found.push((path, tally)) }
  }

  found
}

// Visits every tally of unsatisfied requests. There may be too many to list.
pub fn for_each(state: State, visit: fn(SitePath, Tally)) {
  for row in state.tallies.all() {
    path = row.key()
    for tally in unsatisfied(state, path, row.value()) { visit(path, tally) }
  }
}

// Returns each tally's work, given what they cost in all. What their known costs leave over belongs
// to requests from before tallies, and goes to those in proportion to their estimates.
pub fn to_work(unmerged_cost: Int, tallies: [Tally]) -> List<Work> {
  var left = unmerged_cost - tallies.sum(tally => tally.unmerged_cost)
  var estimated = tallies.sum(tally => tally.estimated_cost)
  var all = List<Work>()
  for tally in tallies {
    var part = 0
    if tally.estimated_cost > 0 {
      part = left.mul_div(tally.estimated_cost, estimated, :floor) else panic("a part fits")
    }

    all.push(Work { requests: tally.requests, unmerged_cost: tally.unmerged_cost + part })
    left -= part
    estimated -= tally.estimated_cost
  }

  all
}

fn total(tallies: [Tally]) -> Tally? {
  var sum = try tallies.first()
  for tally in tallies[1..] { sum = sum.merged_with(tally) }
  sum
}

// Leaves out those of a path's tallies that are waiting to be swept away.
fn unsatisfied(state: State, path: SitePath, take tallies: List<Tally>) -> List<Tally> {
  for row in state.sweeps.all() {
    if paths.covers(row.key(), path) { tallies.retain(tally => tally.first > row.value().started) }
  }

  tallies
}

// Stops counting the requests that a rebuild has satisfied.
pub fn strike_off(edit state: State, section: SitePath, started: Tick, now: Moment) {
  state.sweeps.put(section, Sweep { started, from: section, due: now })
}

// Removes a batch of the tallies that were struck off for this section.
pub fn sweep(edit state: State, section: SitePath, now: Moment, limit: Size = paths_per_batch) {
  Sweep { started, from, .. } = state.sweeps.get(section) else return
  rows = state.tallies.all().with_prefix(section).from(from).limit(limit + 1).to_list()
  for (path, tallies) in rows.first_items(limit) {
    left = tallies.filter(tally => tally.first > started)
    if left.is_empty() {
      state.tallies.remove(path)
    } else if left.size < tallies.size {
      state.tallies.put(path, left)
    }
  }

  if rows.get(limit) is some((next, _)) {
    // A step that left its time as it was would be taken for one that had failed.
    state.sweeps.put(section, Sweep { started, from: next, due: now + 1ms })
  } else {
    state.sweeps.remove(section)
  }
}
