// The routes for applications, which ask for rebuilds.
import error
import json { Json }
import settings
import server/http { Created, Reply, Request, Response }
import server/verbs { Verbs }
import ./access { Application }
import ./paths
import ./progress
import ./queue
import ./state { database, RebuildRequest, State }
import ./timing { Timing }

pub fn add_routes(edit router: http.Router<Text>) {
  router.write("POST /requests", submit)
  router.read("GET /requests/:id", show)
}

data Submission is Json { path: Text }

type Status = waiting | running | held | satisfied

data JobView {
  path: Text,
  failures: Int? = none,
  last_error: Text? = none,
  ready_at: Moment? = none,
  deadline: Moment? = none,
  started_at: Moment? = none,
  finished_at: Moment? = none,
}

data RequestView is Json { id: Text, path: Text, arrived_at: Moment, status: Status, job: JobView }

fn submit(application: Application, request: Request, submission: Submission) -> Response {
  path = paths.from_request(submission.path)
  database.write(request, application.caller, (state, tx) => {
    id = tx.new_id()
    timing = settings.Given<Timing>.get()
    queue.submit_if_room(edit state, (tx.user_id, id), path, timing, tx.now) catch _ {
      fail error.new(
        429,
        "The queue is full. Try again later, or ask for a whole section.",
        code: "queue_full",
      )
    }

    Created(view(state, tx.user_id, id)).respond()
  })
}

fn show(application: Application, request: Request, id: Str) -> RequestView {
  database.read(request, state => view(state, application.caller.id, id))
}

// Returns how a look-up is refused, or none if it isn't.
fn refusal_of(state: State, viewer: Str, id: Str) -> error.Error? {
  _ = view(state, viewer, id) catch refusal { return refusal }
  none
}

// No look-up's refusal depends on another application's request, or on whether it exists. Nothing
// calls this, since it's only here to be proved.
pub fn refusals_tell_nothing(
  edit state: State,
  viewer: Str,
  id: Str,
  key: (Text, Text),
  replacement: RebuildRequest?,
) -> ProofOnly<Bool> fails nothing {
  claim result

  if key.0 == viewer { return proof_only(true) }
  before = refusal_of(state, viewer, id)
  if replacement is some(request) {
    state.requests.put(key, request)
  } else {
    state.requests.remove(key)
  }

  after = refusal_of(state, viewer, id)
  proof_only(identical(before, after))
}

// Another application's request gets 404, as if it didn't exist.
fn view(state: State, owner: Str, id: Str) -> RequestView {
  claim succeeds == (state.requests.row((owner, id)) is not none)
  claim if succeeds and state.requests.row((owner, id)) is some(own) {
    result.path == paths.show(own.path)
      and result.arrived_at == own.arrived_at
      and (result.status is :satisfied) == progress.is_satisfied(state, own)
  }

  asked = error.found(state.requests.get((owner, id)))
  (status, job) = match progress.of(state, asked) {
    :waiting(path, job) => (
      Status.waiting,
      JobView {
        path: paths.show(path),
        failures: job.work.failures,
        last_error: job.work.last_error,
        ready_at: job.schedule.ready_at,
        deadline: job.schedule.deadline,
      },
    )
    :running(path, job) => (
      Status.running,
      JobView {
        path: paths.show(path),
        failures: job.work.failures,
        last_error: job.work.last_error,
        started_at: job.started_at,
      },
    )
    :held(path, hold) => (
      Status.held,
      JobView {
        path: paths.show(path),
        failures: hold.work.failures,
        last_error: hold.work.last_error,
      },
    )
    :satisfied(path, rebuild) => (
      Status.satisfied,
      JobView {
        path: paths.show(path),
        started_at: rebuild.started_at,
        finished_at: rebuild.finished_at,
      },
    )
  }

  RequestView { id, path: paths.show(asked.path), arrived_at: asked.arrived_at, status, job }
}
