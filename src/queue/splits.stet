// Splits a failed section into jobs for its paths, and queues its own requests once its hold ends.
// holds.stet keeps count of what each hold is waiting for.
part of queue

// Returns the paths that a failed section's requests are for, if it can be split into them.
fn split_paths(state: State, section: SitePath, timing: Timing) -> List<(SitePath, Tally)>? {
  if state.has_waiting_above(section) { return none }

  // The hold takes one place, and the jobs that are waiting in the section give theirs up.
  room = timing.max_jobs - state.job_count() - 1 + state.waiting.count_prefix(section)

  // That's enough to find one too many, even if the section itself was asked for.
  asked = tallies.list(state, section, limit: room + 2)
  if 1 <= asked.count(((path, _)) => path != section) <= room { asked } else { none }
}

// Holds a section, and queues each request inside it under its own path.
fn split(
  edit state: State,
  section: SitePath,
  take work: Work,
  asked: [(SitePath, Tally)],
  now: Moment,
) {
  proved require every (path, _) in asked {
    paths.covers(section, path) and state.tallies.row(path) is not none
  }

  claim state.holds.row(section) is not none and state.waiting.row(section) is none
  claim every path: SitePath { path == section or awaits_the_same(old state, state, path) }
  claim if (old state).has_current_costs() { state.has_current_costs() }

  // Each new job is a promotion, or is for a path in the section that was asked for.
  claim every path: SitePath {
    if is_new_job(old state, state, path) and not may_promote_to(state, path) {
      paths.covers(section, path)
        and state.tallies.row(path) is not none
        and state.holds.row(path) is none
    }
  }

  // The work outside the section is no worse off.
  claim every path: SitePath {
    if not paths.covers(section, path) and (old state).waiting.row(path) is some(job) {
      state.keeps(path, job.schedule.deadline)
    }
  }

  claim every path: SitePath {
    if not paths.covers(section, path)
        and is_new_job(old state, state, path)
        and is_covered(old state, path) {
      (old state).is_waiting_inside(path) and not state.is_waiting_inside(path)
    }
  }

  if state.waiting.has(section) or state.has_waiting_inside(section) {
    work = work.merged_with(take_waiting(edit state, section).work)
  }

  parts = holds.begin(edit state, section, work, asked)
  hold_or_enqueue(edit state, parts, now)
}

// Adds each path's work to its hold, or else queues it.
fn hold_or_enqueue(edit state: State, parts: [(SitePath, Work)], now: Moment) {
  claim keeps_all(old state, state)
  claim spares_sections(old state, state)
  claim only_adds(old state, state, parts)
  claim if (old state).has_current_costs() { state.has_current_costs() }

  for (path, work) in parts {
    invariant only_adds(old state, state, parts)

    spec earlier = state
    if not holds.join(edit state, path, work) {
      enqueue(edit state, path, job_at_once(state, path, work, now), :while_merging)
    }

    proof harmless_in_turn(old state, earlier, state)
  }
}

// Ends a hold, queues its requests, and makes any promotion that it had kept back.
pub fn end_hold(edit state: State, path: SitePath, now: Moment) {
  claim keeps_all(old state, state)
  claim spares_sections(old state, state)
  claim only_ends_holds(old state, state)
  claim if (old state).has_current_costs() { state.has_current_costs() }

  work = state.holds.get(path)?.work else panic("the section is held")
  state.holds.remove(path)
  if work.requests == 0 { return merge_upward(edit state, path) }
  enqueue(edit state, path, job_at_once(state, path, work, now))
}

fn job_at_once(state: State, path: SitePath, work: Work, now: Moment) -> WaitingJob {
  WaitingJob { work, schedule: Schedule.at_once(now), cost: state.cost_of(path) }
}
