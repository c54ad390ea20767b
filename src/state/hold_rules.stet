// The rules for holds: how one begins, what it waits for, and what it leaves when it ends.
part of state

fn no_job_waits_for_a_hold(before: State, after: State, edit tx: Tx) {
  not_held = after.waiting.all_changes(before.waiting, (path, was, now) => {
    was is not none or now is none or not after.holds.has(path)
  })

  kept = tx.keeps_rule("no job waits for a held section", not_held)
  proved require kept
}

fn holds_replace_failed_jobs(before: State, after: State, edit tx: Tx) {
  from_failures = after.holds.all_changes(before.holds, (path, was, now) => {
    if was is not none or now is none { return true }
    has_failed = before.running.has(path)
      and not after.running.has(path)
      and after.rebuilds.all_changes(before.rebuilds, (_, _, _) => false)
    has_failed and not after.waiting.has(path) and not before.has_waiting_above(path)
  })

  kept = tx.keeps_rule("a hold replaces a failed job that has none waiting above", from_failures)
  proved require kept
}

fn holds_only_count_down(before: State, after: State, edit tx: Tx) {
  count_down = after.holds.all_changes(before.holds, (_, was, now) => {
    hold = now else return true
    earlier = was else return true
    hold.split == earlier.split and hold.paths_left <= earlier.paths_left
  })

  kept = tx.keeps_rule("a hold never gets more to wait for", count_down)
  proved require kept
}

fn held_work_is_never_dropped(before: State, after: State, edit tx: Tx) {
  is_handed_on = after.holds.all_changes(before.holds, (path, was, now) => {
    hold = was else return true
    now is not none
      or hold.work.requests == 0
      or after.waiting_job_for(path) is not none
      or after.has_started_since(path, before.last_tick)
  })

  kept = tx.keeps_rule("held work is never dropped", is_handed_on)
  proved require kept
}
