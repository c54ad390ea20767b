// The rules for how many jobs and requests there are in all.
part of state

fn queue_stays_within_its_room(before: State, after: State, edit tx: Tx) {
  timing = settings.Given<Timing>.get()
  has_room = after.job_count() <= max(before.job_count(), timing.max_jobs + timing.spare_jobs)
  tx.guard_rule("the queue never grows past its spare room", has_room)
}

fn requests_are_counted_once(before: State, after: State, edit tx: Tx) {
  more_in_jobs = after.waiting.total_change(before.waiting, job => job.work.requests)
    + after.shares.total_change(before.shares, share => share.requests)
    + after.running.total_change(before.running, job => job.work.requests)
    + after.holds.total_change(before.holds, hold => hold.work.requests)
  received = i128(after.totals.requests_received) - i128(before.totals.requests_received)
  satisfied = i128(after.totals.requests_satisfied) - i128(before.totals.requests_satisfied)
  adds_up = received == more_in_jobs + satisfied
  tx.guard_rule("each request is counted in one job or hold, or as satisfied", adds_up)
}
