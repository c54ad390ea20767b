// Puts right the counts in old data (see upgrade.stet). The tallies were made from the requests
// themselves, so they say what the counts should be.
import ./paths { SitePath }
import ./progress
import ./shares
import ./state { Share, State, Tally, Tick, Work }
import ./tallies

// Where an unsatisfied request is counted.
type Place =
  | waiting(SitePath)
  | running(SitePath)
  | held(SitePath)
  | shared(section: SitePath, host: SitePath)

// What a place has on record, and the total of the tallies that belong there.
data Count {
  requests: Int = 0,
  unmerged_cost: Int = 0,
  found: Tally = Tally { first: 0, requests: 0, unmerged_cost: 0 },
}

// Counts each request where it now belongs, or as satisfied. A place whose number was right is left
// as it is, and the others divide their cost. No hold awaits a request that was miscounted, since a
// split counts afresh.
pub fn run(edit state: State) {
  claim changes_only_counts(old state, state)

  wrong =
    counts(state).entry_list().filter(each => each.value.requests != each.value.found.requests)
  found = wrong.map(each => each.value.found)
  satisfied = wrong.sum(each => each.value.requests) - found.sum(tally => tally.requests)
  total = wrong.sum(each => each.value.unmerged_cost)

  // Nothing says which requests were satisfied unnoticed, so they get what the others leave, and at
  // least a page's cost each.
  expected = found.sum(tally => tally.unmerged_cost + tally.estimated_cost)
  left = if satisfied == 0 { total } else { min(expected, total - satisfied) }
  costs = tallies.divide_cost(left, found)
  for at, each in wrong {
    invariant changes_only_counts(old state, state)

    set_count(edit state, each.key, found[at].requests, costs[at])
  }

  state.totals.requests_satisfied += satisfied
  state.totals.unmerged_cost += total - costs.sum()
}

// Whether there are the same jobs and holds, with the same schedules, leases and paths to await.
spec fn changes_only_counts(before: State, after: State) -> Bool {
  shares.has_same_jobs(before, after) and every path: SitePath {
    after.holds.row(path)?.split == before.holds.row(path)?.split
      and after.holds.row(path)?.awaited == before.holds.row(path)?.awaited
      and if before.running.row(path) is some(job) {
        job.differs_only_in_counts(after.running.row(path))
      } else {
        after.running.row(path) is none
      }
  }
}

fn counts(state: State) -> Map<Place, Count> {
  var all = Map<Place, Count>()
  for (path, job) in state.waiting.all().to_list() { all[:waiting(path)] = count_of(job.work) }
  for (path, job) in state.running.all().to_list() { all[:running(path)] = count_of(job.work) }
  for (path, hold) in state.holds.all().to_list() { all[:held(path)] = count_of(hold.work) }
  for (section, Share { host, requests, unmerged_cost, .. }) in state.shares.all().to_list() {
    all[:shared(section, host)] = Count { requests, unmerged_cost }
  }

  tallies.for_each(state, (path, tally) => {
    edit found = all.get_or_insert(place_of(state, path, tally.first), Count {}).found
    found.requests += tally.requests
    found.unmerged_cost += tally.unmerged_cost
    found.estimated_cost += tally.estimated_cost
  })

  all
}

fn count_of(work: Work) -> Count {
  Count { requests: work.requests, unmerged_cost: work.unmerged_cost }
}

fn place_of(state: State, path: SitePath, arrived: Tick) -> Place {
  match progress.of_unsatisfied(state, path, arrived) {
    :waiting(host, _) => {
      section = shares.smallest_future_job(state, host, path) else return :waiting(host)
      :shared(section, host)
    }
    :running(section, _) => :running(section)
    :held(section, _) => :held(section)
    :satisfied(_, _) => panic("only unsatisfied requests are tallied")
  }
}

fn set_count(edit state: State, place: Place, requests: Int, unmerged_cost: Int) {
  match place {
    :waiting(path) => _ =
      state.waiting.update(path, job => { job.work = Work { ..job.work, requests, unmerged_cost } })
    :running(path) => _ =
      state.running.update(path, job => { job.work = Work { ..job.work, requests, unmerged_cost } })
    :held(path) => _ = state.holds.update(path, hold => {
      hold.work = Work { ..hold.work, requests, unmerged_cost }
    })
    :shared(section, host) => {
      awaited = state.shares.get(section)?.awaited else []
      state.shares.put(section, Share { host, requests, unmerged_cost, awaited })
    }
  }
}
