// Puts right the counts in old data (see upgrade.stet). The tallies were made from the requests
// themselves, so they say what the counts should be.
import ./paths { SitePath }
import ./progress
import ./shares
import ./state { no_work, Share, State, Tally, Tick, Work }
import ./tallies

// Where an unsatisfied request is counted.
type Place =
  | waiting(SitePath)
  | running(SitePath)
  | held(SitePath)
  | shared(section: SitePath, host: SitePath)

// Counts each request where it now belongs, or as satisfied. A place whose number was right is left
// as it is, and the others divide their cost. No hold awaits a request that was miscounted, since a
// split counts afresh.
pub fn run(edit state: State) {
  claim changes_only_counts(old state, state)

  var wrong = tallies_by_place(state), recorded = no_work
  wrong.retain((place, tally) => work_at(state, place).requests != (tally?.requests else 0))
  for place, tally in wrong {
    invariant changes_only_counts(old state, state)

    recorded = recorded.merged_with(work_at(state, place))
    if tally is none { set_count(edit state, place, no_work) }
  }

  // Nothing says which requests were satisfied unnoticed, so they get what the others leave, and at
  // least a page's cost each.
  found = wrong.filter_map((_, tally) => tally)
  satisfied = recorded.requests - found.sum(tally => tally.requests)
  expected = found.sum(tally => tally.unmerged_cost + tally.estimated_cost)
  total = recorded.unmerged_cost
  left = if satisfied == 0 { total } else { min(expected, total - satisfied) }
  parts = tallies.to_work(left, found)

  wrong.retain((_, tally) => tally is not none)
  for at, place in wrong.keys() { set_count(edit state, place, parts[at]) }

  state.totals.requests_satisfied += satisfied
  state.totals.unmerged_cost += total - parts.sum(part => part.unmerged_cost)
}

// Whether there are the same jobs and holds, with the same schedules, leases and paths to await.
spec fn changes_only_counts(before: State, after: State) -> Bool {
  shares.has_same_jobs(before, after) and every path: SitePath {
    after.holds.row(path)?.split == before.holds.row(path)?.split
      and after.holds.row(path)?.paths_left == before.holds.row(path)?.paths_left
      and if before.running.row(path) is some(job) {
        job.differs_only_in_counts(after.running.row(path))
      } else {
        after.running.row(path) is none
      }
  }
}

// Returns every place, with the total of the tallies that belong there, if any do.
fn tallies_by_place(state: State) -> Map<Place, Tally?> {
  var all = Map<Place, Tally?>()
  for row in state.waiting.all() { all[:waiting(row.key())] = none }
  for row in state.running.all() { all[:running(row.key())] = none }
  for row in state.holds.all() { all[:held(row.key())] = none }
  for row in state.shares.all() { all[:shared(row.key(), row.value().host)] = none }

  tallies.for_each(state, (path, tally) => {
    edit total = all.get_or_insert(place_of(state, path, tally.first), none)
    total = if total is some(earlier) { earlier.merged_with(tally) } else { tally }
  })

  all
}

fn place_of(state: State, path: SitePath, arrived: Tick) -> Place {
  match progress.of_unsatisfied(state, path, arrived) {
    :waiting(host, _) => {
      section = shares.smallest_future_job(state, host, path) else return :waiting(host)
      :shared(section, host)
    }
    :running(section, _) => :running(section)
    :held(section, _) => :held(section)
    :satisfied(_, _) => panic("only unsatisfied requests are tallied")
  }
}

// Gives a place this work's number of requests and their cost, and changes nothing else.
fn set_count(edit state: State, place: Place, count: Work) {
  work = Work {
    ..work_at(state, place),
    requests: count.requests,
    unmerged_cost: count.unmerged_cost,
  }

  match place {
    :waiting(path) => _ = state.waiting.update(path, job => { job.work = work })
    :running(path) => _ = state.running.update(path, job => { job.work = work })
    :held(path) => _ = state.holds.update(path, hold => { hold.work = work })
    :shared(section, host) => state.shares.put(section, Share.of(host, work))
  }
}

fn work_at(state: State, place: Place) -> Work {
  match place {
    :waiting(path) => state.waiting.get(path)?.work else panic("the job is waiting")
    :running(path) => state.running.get(path)?.work else panic("the job is running")
    :held(path) => state.holds.get(path)?.work else panic("the section is held")
    :shared(section, _) => shares.work_at(state, section)
  }
}
