// Puts work in the queue, where sections absorb it and siblings are promoted.
part of queue

// Adds work to the nearest waiting job that covers it, or else makes it a job of its own.
fn enqueue(edit state: State, path: SitePath, job: WaitingJob, reach: Reach = :whole_path) {
  claim keeps_all(old state, state)
  claim is_due_by(state, path, job.schedule.deadline)
  claim spares_sections(old state, state)
  claim only_queues(old state, state, path)
  claim if (old state).has_current_costs() and job.cost == state.cost_of(path) {
    state.has_current_costs()
  }

  if state.waiting_job_for(path) is some((section, earlier)) {
    work = shares.set_aside(edit state, section, path, job.work)
    state.waiting.put(section, earlier.merged_with(WaitingJob { ..job, work }))
  } else {
    state.waiting.insert(path, job)
  }

  merge_upward(edit state, path, reach)
}

// Sets what a path costs, or with none forgets it, and makes any promotion that's now cheaper.
pub fn set_cost(edit state: State, path: SitePath, cost: Cost?) {
  if cost is some(known) { state.costs.put(path, known) } else { state.costs.remove(path) }
  current = state.cost_of(path)
  _ = state.waiting.update(path, job => { job.cost = current })
  merge_upward(edit state, path)
}

// How far up to look for merges. The end of a rebuild or a hold can let any section above merge.
// Inside a section that a split has just emptied, none was kept back, so the first section that
// doesn't merge ends the search. That saves looking at every section above each of its paths.
type Reach = whole_path | while_merging

// Makes the merges that a change at this path calls for.
//
// A section with a rebuild running inside it has to wait for that to end. Jobs that were merged
// into it would wait too, perhaps past their deadlines, so its merge is left until then.
fn merge_upward(edit state: State, path: SitePath, reach: Reach = :whole_path) {
  claim keeps_all(old state, state)
  claim only_merges(old state, state)
  claim saves_work(old state, state)
  claim if (old state).waiting.row(path) is not none and not state.is_busy_inside(path) {
    not state.is_waiting_inside(path)
  }

  for done, section in paths.lineage(path) {
    invariant keeps_all(old state, state)
    invariant only_merges(old state, state)
    invariant saves_work(old state, state)  // Each step saves work, and so does a chain of them.
    invariant if (old state).waiting.row(path) is not none {
      if done == 0 {
        state.waiting.row(path) is not none
      } else {
        not state.is_waiting_inside(path)
      }
    }

    if state.has_running_inside(section) { return }
    if should_absorb(state, section) {
      absorb(edit state, section)
    } else if reach is :while_merging {
      return
    }
  }
}

// Whether the jobs that are waiting inside this section should become one job for all of it.
fn should_absorb(state: State, section: SitePath) -> Bool {
  claim if result {
    state.waiting.row(section) is not none
      or (state.is_waiting_inside(section) and may_promote_to(state, section))
  }

  claim if state.waiting.row(section) is not none { result }

  state.waiting.has(section) or is_worth_promoting(state, section)
}

// Whether several jobs are waiting directly inside this section, and cost more than it does. A
// section whose cost is unknown could be any size, so it's never promoted to. Nor is one that
// covers a hold, since that would undo the split.
fn is_worth_promoting(state: State, section: SitePath) -> Bool {
  cost = state.costs.get(section) else return false
  state.waiting.count_by(it => it.parent, section) >= 2
    and cost < state.waiting.sum_by(it => it.parent, section)
    and not state.covers_hold(section)
}

// Makes one job of those that a section covers, if it's waiting too or costs less than its
// children.
fn absorb(edit state: State, section: SitePath) {
  claim (state.waiting.row(section) is not none)
    == ((old state).waiting.row(section) is not none or is_cheaper(old state, section))
  claim saves_work(old state, state)

  // No proof can see the index's totals, so a promotion that they call for is added up again.
  if not state.waiting.has(section) and not is_cheaper(state, section) { return }
  merged = take_waiting(edit state, section)
  state.waiting.insert(section, WaitingJob { ..merged, cost: state.cost_of(section) })
}

// Whether two or more jobs are waiting directly inside this section, and cost more than it does.
fn is_cheaper(state: State, section: SitePath) -> Bool {
  claim if result and state.has_current_costs() {
    state.cost_of(section)
      < state.waiting.keys_in(:prefix(section)).sum(path => cost_at(state, path))
  }

  cost = state.costs.get(section) else return false
  children = state.waiting.keys_in(:prefix(section)).filter(path => paths.parent(path) == section)
  children.size >= 2 and cost < children.sum(path => state.cost_of(path))
}

// Removes the waiting jobs that a section covers, and returns them as one. There must be some.
fn take_waiting(edit state: State, section: SitePath) -> WaitingJob {
  claim every path: SitePath {
    state.waiting.row(path)
      == if paths.covers(section, path) { none } else { (old state).waiting.row(path) }
  }

  claim every path: SitePath {
    if paths.covers(section, path) and (old state).waiting.row(path) is some(job) {
      result.schedule.deadline <= job.schedule.deadline
    }
  }

  claim queued_cost(state)
    == queued_cost(old state)
      - (old state).waiting.keys_in(:prefix(section)).sum(path => cost_at(old state, path))

  claim queued_cost(state) <= queued_cost(old state) - cost_at(old state, section)

  var merged: WaitingJob? = none
  covered = state.waiting.keys_in(:prefix(section))
  for done, path in covered {
    invariant every other: SitePath {
      state.waiting.row(other)
        == if covered[..done].has(other) { none } else { (old state).waiting.row(other) }
    }

    invariant queued_cost(state)
      == queued_cost(old state) - covered[..done].sum(taken => cost_at(old state, taken))
    invariant every taken in covered[..done] {
      (old state).waiting.row(taken) is some(job)
        and merged is some(all)
        and all.schedule.deadline <= job.schedule.deadline
    }

    job = state.waiting.get(path) else panic("a key that was just listed has a row")
    merged = if merged is some(others) { others.merged_with(job) } else { job }
    state.waiting.remove(path)
  }

  job = merged else panic("the section has a waiting job")
  WaitingJob { ..job, work: shares.collect(edit state, section, job.work) }
}
