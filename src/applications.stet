// The routes for applications, which ask for rebuilds.
import error
import json { Json }
import server/http { Created, Reply, Request, Response }
import server/verbs { Verbs }
import ./access { Application }
import ./paths
import ./state { database, RebuildRequest }

pub fn add_routes(edit router: http.Router<Text>) { router.write("POST /requests", submit) }

data Submission is Json { path: Text }
data RequestView is Json { id: Text, path: Text, arrived_at: Moment }

fn submit(application: Application, request: Request, submission: Submission) -> Response {
  path =
    error.check_field("path", paths.parse(submission.path), "must be a path such as /docs/intro")
  database.write(request, application.caller, (state, tx) => {
    id = tx.new_id()
    arrived = state.next_tick()
    state.requests.insert((tx.user_id, id), RebuildRequest { path, arrived, arrived_at: tx.now })
    Created(RequestView { id, path: paths.show(path), arrived_at: tx.now }).respond()
  })
}
