// The routes for administrators.
import error
import json { Json }
import server/http { Request, Response, Staff }
import server/verbs { Verbs }
import ./paths
import ./queue
import ./state { Cost, database }

pub fn add_routes(edit router: http.Router<Text>) {
  router.read("GET /stats", show_stats)
  router.read("GET /jobs/waiting", list_waiting)
  router.read("GET /jobs/running", list_running)
  router.write("DELETE /jobs/running", stop_job)
  router.read("GET /holds", list_holds)
  router.write("DELETE /holds", end_hold)
  router.write("PUT /costs", set_cost)
  router.write("DELETE /costs", remove_cost)
  router.read("GET /costs", list_costs)
}

data Stats is Json {
  requests_received: Int,
  requests_satisfied: Int,
  jobs_waiting: Int,
  jobs_running: Int,
  sections_held: Int,
  jobs_succeeded: Int,
  jobs_failed: Int,
  jobs_saved: Int,
  unmerged_cost: Int,
  merged_cost: Int,
  cost_saved: Int,
}

fn show_stats(_: Staff<Text>) -> Stats {
  state = database.state()
  totals = state.totals
  Stats {
    requests_received: totals.requests_received,
    requests_satisfied: totals.requests_satisfied,
    jobs_waiting: state.waiting.size(),
    jobs_running: state.running.size(),
    sections_held: state.holds.size(),
    jobs_succeeded: totals.jobs_succeeded,
    jobs_failed: totals.jobs_failed,
    jobs_saved: totals.requests_satisfied - totals.jobs_succeeded,
    unmerged_cost: totals.unmerged_cost,
    merged_cost: totals.merged_cost,
    cost_saved: totals.unmerged_cost - totals.merged_cost,
  }
}

type PageSize = Int where 1 <= it <= 200
data Paging is http.Query { from: Text = "", limit: PageSize = 50 }

data WaitingView {
  path: Text,
  requests: Int,
  failures: Int,
  last_error: Text?,
  ready_at: Moment,
  deadline: Moment,
}

data WaitingJobs is Json { jobs: List<WaitingView>, next: Text? }

fn list_waiting(_: Staff<Text>, request: Request, paging: Paging) -> WaitingJobs {
  database.read(request, state => {
    page = state.waiting.all().page(paging.from, paging.limit, (path, job) => WaitingView {
      path: paths.show(path),
      requests: state.requests_in(path, job),
      failures: job.work.failures,
      last_error: job.work.last_error,
      ready_at: job.schedule.ready_at,
      deadline: job.schedule.deadline,
    })

    WaitingJobs { jobs: page.items, next: page.next }
  })
}

data RunningView {
  path: Text,
  requests: Int,
  failures: Int,
  last_error: Text?,
  worker: Text,
  started_at: Moment,
  lease_ends_at: Moment,
  stopped: Bool,
}

data RunningJobs is Json { jobs: List<RunningView>, next: Text? }

fn list_running(_: Staff<Text>, request: Request, paging: Paging) -> RunningJobs {
  database.read(request, state => {
    page = state.running.all().page(paging.from, paging.limit, (path, job) => RunningView {
      path: paths.show(path),
      requests: job.work.requests,
      failures: job.work.failures,
      last_error: job.work.last_error,
      worker: job.worker,
      started_at: job.started_at,
      lease_ends_at: job.lease_ends_at,
      stopped: job.is_stopped,
    })

    RunningJobs { jobs: page.items, next: page.next }
  })
}

data OfPath is http.Query { path: Text }

fn stop_job(admin: Staff<Text>, request: Request, given: OfPath) -> Response {
  path = paths.from_request(given.path)
  database.write(request, admin, (state, tx) => {
    if not queue.stop(edit state, path, tx.now) { fail error.not_found() }
    http.empty(204)
  })
}

data HoldView { path: Text, requests: Int, failures: Int, last_error: Text? }
data Holds is Json { holds: List<HoldView>, next: Text? }

fn list_holds(_: Staff<Text>, request: Request, paging: Paging) -> Holds {
  database.read(request, state => {
    page = state.holds.all().page(paging.from, paging.limit, (path, hold) => HoldView {
      path: paths.show(path),
      requests: hold.work.requests,
      failures: hold.work.failures,
      last_error: hold.work.last_error,
    })

    Holds { holds: page.items, next: page.next }
  })
}

fn end_hold(admin: Staff<Text>, request: Request, given: OfPath) -> Response {
  path = paths.from_request(given.path)
  database.write(request, admin, (state, tx) => {
    _ = error.found(state.holds.get(path))
    queue.end_hold(edit state, path, tx.now)
    http.empty(204)
  })
}

data PathCost is Json { path: Text, cost: Cost }
data Costs is Json { costs: List<PathCost>, next: Text? }

fn set_cost(admin: Staff<Text>, request: Request, given: PathCost) -> Response {
  path = paths.from_request(given.path)
  database.write(request, admin, (state, _) => {
    queue.set_cost(edit state, path, given.cost)
    http.empty(204)
  })
}

fn remove_cost(admin: Staff<Text>, request: Request, given: OfPath) -> Response {
  path = paths.from_request(given.path)
  database.write(request, admin, (state, _) => {
    queue.set_cost(edit state, path, none)
    http.empty(204)
  })
}

fn list_costs(_: Staff<Text>, request: Request, paging: Paging) -> Costs {
  database.read(request, state => {
    page = state.costs.all()
      .page(paging.from, paging.limit, (path, cost) => PathCost { path: paths.show(path), cost })
    Costs { costs: page.items, next: page.next }
  })
}
