// Keeps the counts right when a job runs inside a section that's waiting.
//
// A request that joins such a section may be satisfied first by a job inside it, if that job grows
// to cover the request, by a promotion or by merging with a failed job. So the request is counted
// in a share of the section, which goes to whichever job covers it first.
import ./paths { SitePath }
import ./state { no_work, Share, State, Work }

// Counts work for `path` that's joining the waiting job at `host`. Returns what is left for the job
// itself to count.
pub fn set_aside(edit state: State, host: SitePath, path: SitePath, work: Work) -> Work {
  section = smallest_future_job(state, host, path) else return work
  state.shares.put(section, Share.of(host, work_at(state, section).merged_with(work)))
  work.without_requests()
}

// Returns what's counted in the share for just this section.
pub fn work_at(state: State, section: SitePath) -> Work {
  share = state.shares.get(section) else return no_work
  share.work()
}

// Removes the shares that a section covers, and returns this work with them added to it.
pub fn collect(edit state: State, section: SitePath, take work: Work) -> Work {
  for (_, share) in state.shares.remove_range(:prefix(section)) {
    work = work.merged_with(share.work())
  }

  work
}

// Call this when the job at `path` has started or ended, since the sections that cover it may no
// longer be able to become jobs. Their shares are passed up to one that can, or to the host. So
// there are never more shares than jobs, and the limit on jobs keeps every merge small.
pub fn pass_up(edit state: State, path: SitePath) {
  claim has_same_jobs(old state, state)

  for section in paths.lineage(path) {
    share = state.shares.get(section) else continue
    if may_become_job(state, section) { continue }
    state.shares.remove(section)
    left = set_aside(edit state, share.host, section, share.work())
    is_waiting = state.waiting.update(share.host, job => { job.work = job.work.merged_with(left) })
    if not is_waiting { panic("a share's host is waiting") }
  }
}

pub fn pass_up_each(edit state: State, sections: [SitePath]) {
  claim has_same_jobs(old state, state)

  for section in sections { pass_up(edit state, section) }
}

// Whether the same jobs are waiting, with the same schedules and costs.
pub spec fn has_same_jobs(before: State, after: State) -> Bool {
  every path: SitePath {
    after.waiting.row(path)?.schedule == before.waiting.row(path)?.schedule
      and after.waiting.row(path)?.cost == before.waiting.row(path)?.cost
  }
}

// Returns the smallest section inside `host` that covers `path` and may yet become a job.
pub fn smallest_future_job(state: State, host: SitePath, path: SitePath) -> SitePath? {
  // With no rebuild inside, the host absorbs every job there, so this needn't look at each section.
  if not state.has_running_inside(host) { return none }
  for section in paths.lineage(path) {
    if section == host { break }
    if may_become_job(state, section) { return section }
  }

  none
}

// New requests make no jobs inside a waiting one. So a section there can become a job only if it's
// running and may fail, or if it may be promoted to.
fn may_become_job(state: State, section: SitePath) -> Bool {
  state.running.has(section) or has_several_branches(state, section)
}

// Whether jobs are waiting under two or more of this section's children.
fn has_several_branches(state: State, section: SitePath) -> Bool {
  [first] = state.waiting.all().with_prefix(section).limit(1).keys() else return false
  [last] = state.waiting.all().with_prefix(section).reversed().limit(1).keys() else return false
  paths.lineage(first).first_where(common => paths.covers(common, last)) == section
}
