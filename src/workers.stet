// The routes for workers, which claim jobs and report back.
import error
import json { Json }
import settings
import server/http { Request, Response }
import server/jobs
import server/rules
import server/saved_state { Tx }
import server/verbs { Verbs }
import ./access { Worker }
import ./paths { SitePath }
import ./queue
import ./state { database, Reason, RunningJob, State }
import ./tallies
import ./timing { Timing }

pub fn add_routes(edit router: http.Router<Text>) {
  router.write("POST /jobs/claim", claim_job)
  router.write("POST /jobs/:id/renew", renew_lease)
  router.write("POST /jobs/:id/success", report_success)
  router.write("POST /jobs/:id/failure", report_failure)
  router.background(
    () => jobs.when_due(database, state => state.running.times(it => it.lease_ends_at), end_lease)
  )
  router.background(() => jobs.when_due(database, state => state.sweeps.times(it => it.due), sweep))
}

fn given_timing() -> Timing { settings.Given<Timing>.get() }

data Assignment is Json { id: Text, path: Text, requests: Int, lease_ends_at: Moment }

fn assignment(path: SitePath, job: RunningJob) -> Assignment {
  Assignment {
    id: job.id,
    path: paths.show(path),
    requests: job.work.requests,
    lease_ends_at: job.lease_ends_at,
  }
}

// This ignores an idempotency key, since a repeated response could send a worker to rebuild a job
// that has ended.
fn claim_job(worker: Worker, request: Request) -> Response {
  // Idle workers poll, and their searches of a long, blocked queue shouldn't hold up writers.
  (timing, now) = (given_timing(), Clock.now())
  if database.read(request, state => queue.next_available(state, timing, now)) is none {
    return http.empty(204)
  }

  database.write(request, rules.caller(worker.caller).ignore_idempotency_key(), (state, tx) => {
    path = queue.next_available(state, timing, tx.now) else return http.empty(204)

    // The proof of the time limit only knows of settings that are read inside the change.
    job = queue.start(edit state, path, tx.new_id(), tx.user_id, given_timing(), tx.now)
    http.json_of(200, assignment(path, job))
  })
}

// This ignores an idempotency key too, since a repeated response wouldn't extend the lease.
fn renew_lease(worker: Worker, request: Request, id: Str) -> Response {
  database.write(request, rules.caller(worker.caller).ignore_idempotency_key(), (state, tx) => {
    path = error.found(queue.unstopped_path(state, id, tx.user_id, tx.now))
    job = queue.renew(edit state, path, given_timing(), tx.now)
    http.json_of(200, assignment(path, job))
  })
}

fn report_success(worker: Worker, request: Request, id: Str) -> Response {
  database.write(request, worker.caller, (state, tx) => {
    path = error.found(queue.unstopped_path(state, id, tx.user_id, tx.now))
    queue.succeed(edit state, path, tx.now)
    tallies.sweep(edit state, path, tx.now)  // One batch is usually all, which saves a change.
    http.empty(204)
  }) catch refusal {
    if refusal.status == 404 { end_if_stopped(worker, id) }
    fail refusal
  }
}

// A stopped job's success is refused, but it shows that the rebuild is over, so nothing need wait
// for the lease. This is a change of its own, since a refused write saves nothing.
fn end_if_stopped(worker: Worker, id: Str) {
  database.change(worker.caller, (state, tx) => {
    path = queue.leased_path(state, id, tx.user_id, tx.now) else return
    queue.end_if_stopped(edit state, path, given_timing(), tx.now)
  })
}

data Failure is Json { error: Text }

// A report is never refused for its text, since its job would then wait out the lease.
fn Failure.reason(self) -> Reason {
  if @error.is_empty() { "the worker gave no reason" } else { @error.first_bytes(1_000) }
}

fn report_failure(worker: Worker, request: Request, id: Str, failure: Failure) -> Response {
  database.write(request, worker.caller, (state, tx) => {
    path = error.found(queue.leased_path(state, id, tx.user_id, tx.now))
    queue.record_failure(edit state, path, failure.reason(), given_timing(), tx.now)
    http.empty(204)
  })
}

fn end_lease(edit state: State, edit tx: Tx, path: SitePath) {
  queue.end_lease(edit state, path, given_timing(), tx.now)
}

fn sweep(edit state: State, edit tx: Tx, section: SitePath) {
  tallies.sweep(edit state, section, tx.now)
}
