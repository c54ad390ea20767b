// The rules for who may make each kind of change.
part of state

// The server's own changes have no user.
fn is_server(tx: Tx) -> Bool { tx.user_id == "" }

fn requests_are_their_senders(before: State, after: State, edit tx: Tx) {
  are_own = after.requests.all_changes(before.requests, ((owner, _), _, _) => owner == tx.user_id)
  kept = tx.keeps_rule("a request is saved under its sender's name", are_own)
  proved require kept
}

fn changes_need_their_role(before: State, after: State, edit tx: Tx) {
  for_requests =
    after.requests.all_changes(before.requests, (_, _, _) => tx.role == access.application_role)
  for_costs = after.costs.all_changes(before.costs, (_, _, _) => tx.role == access.admin_role)
  for_jobs = after.running.all_changes(before.running, (_, was, now) => {
    has_role_for(tx, job_change(was, now, is_recount(before, after)))
  })

  by_role = for_requests and for_costs and for_jobs
  tx.guard_rule("requests, jobs and costs are each changed by their own role", by_role)
}

fn has_role_for(tx: Tx, change: JobChange) -> Bool {
  match change {
    :start | :renewal => tx.role == access.worker_role
    :stop => tx.role == access.admin_role
    :recount => is_server(tx)
    :end => tx.role == access.worker_role or is_server(tx)
  }
}

fn only_admins_end_holds_early(before: State, after: State, edit tx: Tx) {
  by_role = after.holds.all_changes(before.holds, (path, _, now) => {
    if now is not none or tx.role == access.admin_role { return true }
    none_rebuilt = after.rebuilds.all_changes(
      before.rebuilds,
      ((rebuilt, _), _, _) => not paths.covers(path, rebuilt),
    )
    not none_rebuilt or after.has_started_since(path, before.last_tick)
  })

  tx.guard_rule("only an administrator can end a hold early", by_role)
}
