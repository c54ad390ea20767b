// A section that was split is held, so that its pages don't merge into it again. queue.stet makes
// the jobs when a hold begins or ends.
import ./paths { SitePath }
import ./state { State, Work }

// Adds work for this path to its hold. Returns false if it isn't held.
pub fn join(edit state: State, path: SitePath, work: Work) -> Bool {
  state.holds.update(path, hold => { hold.work = hold.work.merged_with(work) })
}

// Ends the holds that a section covers, and returns this work with their requests added to it.
pub fn take_over(edit state: State, section: SitePath, take work: Work) -> Work {
  for (_, hold) in state.holds.remove_range(:prefix(section)) {
    work = work.merged_with(Work { ..hold.work, failures: 0, last_error: none })
  }

  work
}
