// The terms that the queue's claims are written in. They never run, and are kept apart from the
// functions that they describe.
part of queue

spec fn is_covered(state: State, path: SitePath) -> Bool {
  any section: SitePath {
    paths.covers(section, path) and state.waiting.row(section) is not none
  }
}

// Whether a waiting job covers this path, and has this deadline or an earlier one.
spec fn is_due_by(state: State, path: SitePath, deadline: Moment) -> Bool {
  any section: SitePath {
    paths.covers(section, path)
      and state.waiting.row(section) is some(job)
      and job.schedule.deadline <= deadline
  }
}

spec fn is_new_job(before: State, after: State, path: SitePath) -> Bool {
  after.waiting.row(path) is not none and before.waiting.row(path) is none
}

spec fn may_promote_to(state: State, section: SitePath) -> Bool {
  state.costs.row(section) is not none and not state.is_over_hold(section)
}

// Whether all the work that was waiting before still is, and is no worse off.
spec fn keeps_all(before: State, after: State) -> Bool {
  every path: SitePath {
    if before.waiting.row(path) is some(job) { after.keeps(path, job.schedule.deadline) }
  }
}

// Whether each new job inside a waiting section replaces those that were waiting inside it.
spec fn spares_sections(before: State, after: State) -> Bool {
  every path: SitePath {
    if is_new_job(before, after, path) and is_covered(before, path) {
      before.is_waiting_inside(path) and not after.is_waiting_inside(path)
    }
  }
}

// If two steps each do the waiting work no harm, then nor do both together.
proof fn harmless_in_turn(first: State, second: State, third: State) {
  require keeps_all(first, second), keeps_all(second, third)
  require spares_sections(first, second), spares_sections(second, third)
  require identical(second.running, third.running)

  claim keeps_all(first, third)
  claim spares_sections(first, third)
}

// Whether each new waiting job is a promotion, and replaces those that were waiting inside it.
spec fn only_merges(before: State, after: State) -> Bool {
  every path: SitePath {
    if is_new_job(before, after, path) {
      before.is_waiting_inside(path)
        and not after.is_waiting_inside(path)
        and may_promote_to(before, path)
    }
  }
}

// Whether each new job is for this path, or is a promotion.
spec fn only_queues(before: State, after: State, path: SitePath) -> Bool {
  every other: SitePath {
    if is_new_job(before, after, other) { other == path or may_promote_to(after, other) }
  }
}

// What it would cost to rebuild all that's waiting.
spec fn queued_cost(state: State) -> Int { state.waiting.sum(job => job.cost) }

spec fn cost_at(state: State, path: SitePath) -> Int { state.waiting.row(path)?.cost else 0 }

// Whether the queue costs no more than it did, and strictly less if any job in it is new.
spec fn saves_work(before: State, after: State) -> Bool {
  if before.has_current_costs() {
    after.has_current_costs()
      and queued_cost(after) <= queued_cost(before)
      and every path: SitePath {
        if is_new_job(before, after, path) { queued_cost(after) < queued_cost(before) }
      }
  }
}

spec fn overlaps_running(state: State, path: SitePath) -> Bool {
  any other: SitePath {
    state.running.row(other) is not none
      and (paths.covers(other, path) or paths.covers(path, other))
  }
}

spec fn has_lease(state: State, path: SitePath, id: Str, worker: Str, now: Moment) -> Bool {
  state.running.row(path) is some(job)
    and job.id == id
    and job.worker == worker
    and now < job.lease_ends_at
}

spec fn awaits_the_same(before: State, after: State, path: SitePath) -> Bool {
  after.holds.row(path)?.split == before.holds.row(path)?.split
    and after.holds.row(path)?.paths_left == before.holds.row(path)?.paths_left
}

// Whether the holds wait for what they did, and each new job is for one of these parts that isn't
// held, or is a promotion.
spec fn only_adds(before: State, after: State, parts: [(SitePath, Work)]) -> Bool {
  every path: SitePath {
    awaits_the_same(before, after, path)
      and if is_new_job(before, after, path) {
        may_promote_to(before, path)
          or (before.holds.row(path) is none and any part in parts { part.0 == path })
      }
  }
}

// Whether each hold is as it was, or has ended and left a job for its requests. Any other new job
// has to be a promotion.
spec fn only_ends_holds(before: State, after: State) -> Bool {
  every path: SitePath {
    if after.holds.row(path) is not none {
      after.holds.row(path) == before.holds.row(path) and not is_new_job(before, after, path)
    } else if before.holds.row(path) is some(hold) {
      hold.work.requests == 0 or is_covered(after, path)
    } else {
      not is_new_job(before, after, path) or may_promote_to(after, path)
    }
  }
}
