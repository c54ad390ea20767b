// A section that was split is held, so that its pages don't merge into it again. queue/splits.stet
// makes the jobs when a hold begins or ends.
//
// A hold counts down the paths that its split released. Each job carries how many of those it has,
// so a success is counted off without reading any request, however many have joined since.
import ./paths { SitePath }
import ./state { Hold, State, Tally, Work }
import ./tallies

// Holds a section whose job has failed, and returns that job's work divided among its paths.
// `asked` has each path there that has unsatisfied requests.
pub fn begin(
  edit state: State,
  section: SitePath,
  failed: Work,
  asked: [(SitePath, Tally)],
) -> List<(SitePath, Work)> {
  claim state.holds.row(section) is not none
  claim state.holds.differs_only_at((old state).holds, section)
  claim result.size == asked.size and every at in 0..asked.size { result[at].0 == asked[at].0 }

  work = failed.without_requests()
  released = asked.count(((path, _)) => path != section)
  state.holds.insert(section, Hold { work, split: state.last_tick, paths_left: released })

  holds = paths.lineage(section).reversed().map(above => state.holds.get(above))
  parts = tallies.to_work(failed.unmerged_cost, asked.map(((_, tally)) => tally))
  List.filled_by(asked.size, at => {
    (path, tally) = asked[at]
    awaited =
      holds.map(held => Size(if held is some(hold) and tally.first <= hold.split { 1 } else { 0 }))
    (path, Work { ..parts[at], awaited })
  })
}

// Adds work for this path to its hold. Returns false if it isn't held.
pub fn join(edit state: State, path: SitePath, work: Work) -> Bool {
  state.holds.update(path, hold => { hold.work = hold.work.merged_with(work) })
}

// Counts a job's success toward the holds above it. Returns those that now await nothing, from the
// innermost outward.
pub fn count_off(edit state: State, path: SitePath, work: Work) -> List<SitePath> {
  claim only_counts_down(old state, state)

  var finished = List<SitePath>()
  for depth, section in reverse paths.lineage(path).reversed() {
    count = work.awaited.get(depth) else continue
    var hold = state.holds.get(section) else continue
    hold.paths_left -= count
    state.holds.put(section, hold)
    if hold.paths_left == 0 { finished.push(section) }
  }

  finished
}

// Whether the same holds have the same requests, and none has more to wait for.
spec fn only_counts_down(before: State, after: State) -> Bool {
  every path: SitePath {
    if before.holds.row(path) is some(earlier) {
      after.holds.row(path) is some(hold)
        and hold.work.requests == earlier.work.requests
        and hold.split == earlier.split
        and hold.paths_left <= earlier.paths_left
    } else {
      after.holds.row(path) is none
    }
  }
}

// Ends the holds that a section covers, and returns this work with their requests added to it.
pub fn take_over(edit state: State, section: SitePath, take work: Work) -> Work {
  for (_, hold) in state.holds.remove_range(:prefix(section)) {
    work = work.merged_with(Work { ..hold.work, failures: 0, last_error: none })
  }

  work
}
