// The rules for waiting jobs: why one may be added, and what a merge has to keep.
part of state

fn waiting_work_is_never_dropped(before: State, after: State, edit tx: Tx) {
  no_worse_off = after.waiting.all_changes(before.waiting, (path, was, _) => {
    job = was else return true
    after.is_still_waiting(path, job.schedule.deadline)
      or after.has_started_since(path, before.last_tick)
      or after.was_split(path, before)
  })

  kept = tx.keeps_rule("waiting work is never dropped or delayed", no_worse_off)
  proved require kept
}

fn State.is_still_waiting(self, path: SitePath, deadline: Moment) -> Bool {
  claim result == @keeps(path, deadline)

  paths.lineage(path).any(section => {
    job = @waiting.get(section) else return false
    job.schedule.deadline <= deadline and (section == path or not @has_running_inside(section))
  })
}

// Whether a section that covers this path has been split since `before`.
fn State.was_split(self, path: SitePath, before: State) -> Bool {
  claim result == any section: SitePath {
    paths.covers(section, path)
      and @holds.row(section) is not none
      and before.holds.row(section) is none
  }

  paths.lineage(path).any(section => @holds.has(section) and not before.holds.has(section))
}

// By this rule and `starts_use_up_waiting_work`, the jobs that are waiting inside a waiting section
// never grow in number, and each rebuild that starts there uses one up. So edits can't keep the
// section busy. A split divides the jobs in its section too, but is never made inside a waiting
// one.
fn waiting_sections_gain_no_jobs(before: State, after: State, edit tx: Tx) {
  none_added = after.waiting.all_changes(before.waiting, (path, was, now) => {
    if was is not none or now is none or before.waiting_job_for(path) is none { return true }
    after.was_split(path, before)
      or (before.has_waiting_inside(path) and not after.has_waiting_inside(path))
  })

  kept = tx.keeps_rule("a waiting section gets no more jobs inside it", none_added)
  proved require kept
}

fn new_jobs_have_a_reason(before: State, after: State, edit tx: Tx) {
  have_reasons = after.waiting.all_changes(before.waiting, (path, was, now) => {
    if was is not none or now is none { return true }
    was_asked = not after.requests.all_changes(before.requests, (_, _, new) => new?.path != path)
    has_ended = before.running.has(path) and not after.running.has(path)
    was_held = before.holds.has(path)
    was_asked
      or has_ended
      or was_held
      or (after.costs.has(path) and not after.covers_hold(path))
      or (after.was_split(path, before) and before.tallies.has(path))
  })

  kept = tx.keeps_rule(
    "a job is asked for, retried, split off, freed from a hold, or promoted at a known cost",
    have_reasons,
  )
  proved require kept
}

fn waiting_jobs_have_current_costs(before: State, after: State, edit tx: Tx) {
  jobs_agree =
    after.waiting.all_changes(before.waiting, (path, _, _) => after.has_current_cost(path))
  costs_agree = after.costs.all_changes(before.costs, (path, _, _) => after.has_current_cost(path))
  tx.guard_rule("a waiting job has its path's cost", jobs_agree and costs_agree)
}

fn State.has_current_cost(self, path: SitePath) -> Bool {
  job = @waiting.get(path) else return true
  job.cost == @cost_of(path)
}
