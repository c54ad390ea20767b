// Runs old versions of the server in a scene, and edits the data while it's down.
import json
import settings
import server/http
import server/rules
import server/saved_state
import server/saved_state_disk
import server/scenarios { kill, run_command, start }
import server/verbs { Verbs }
import ../access { Credentials }
import ../main { add_latest_routes, run_latest, with_program }
import ../old_versions { Version }
import ../queue
import ../state { database, State }
import ../timing { Timing }
import ../upgrade

pub fn with_version(version: Version, variables: [Str], scene: fn()) {
  first = "VERSION={version.name}"
  with_program(any_version, [first[..]] + variables, scene)
}

pub fn start_version(version: Version) { start(["VERSION={version.name}"]) }

// Each of these but the counts is the function of that name in old_versions.tests.
pub type DataCommand = drop_tallies | drop_shares | strand_share | count_tallies | count_shares

// Runs a command on the data, and returns what it printed. The server has to be down.
pub fn run_on_data(command: DataCommand) -> Text {
  result = run_command(command.name)
  expect result.exit_code == 0
  result.stdout
}

// Leaves the server down, with data that the next start has to tally.
pub fn kill_before_tallies() {
  kill()
  _ = run_on_data(:drop_tallies)
}

fn any_version() -> u8 {
  {
    if Env.args() is [name] {
      apply(DataCommand.all.first_where(command => name == command.name) else return 2)
    } else {
      version = Version.from_name(Env.get("VERSION") else "") else return 2
      if version is :latest { return run_latest() }
      serve_old(version)
    }
  } catch _ {
    return 1
  }

  0
}

fn apply(command: DataCommand) {
  with saved_state.Store = saved_state_disk.open(database),
      settings.Given = settings.give(Timing {}) {
    match command {
      :drop_tallies => change(old_versions.drop_tallies)
      :drop_shares => change(old_versions.drop_shares)
      :strand_share => change(old_versions.strand_share)
      :count_tallies => Console.print("{database.state().tallies.size()}")
      :count_shares => Console.print("{database.state().shares.size()}")
    }
  }
}

fn change(make_edit: fn(edit State)) {
  database.change(rules.no_caller(), (state, _) => make_edit(edit state))
}

// Serves data that's upgraded no further than this version would have done it.
fn serve_old(version: Version) {
  credentials = Credentials.from_settings()
  with saved_state.Store = saved_state_disk.open(database),
      settings.Given = settings.give(Timing.from_settings()) {
    while version is :before_recount and database.state().upgrade is :from(_, _) {
      change(state => upgrade.tally_batch(edit state))
    }

    http.serve(
      "127.0.0.1",
      scenarios.port,
      http.Config { staff_role: access.admin_role },
      request => credentials.sign_in(request),
      http.coded_errors,
      router => add_old_routes(edit router, version),
      store: database.upkeep(),
    )
  }
}

fn add_old_routes(edit router: http.Router<Text>, version: Version) {
  if version is :before_decoding { return router.write("POST /requests", submit_undecoded) }
  add_latest_routes(edit router)
  router.write("POST /first-release/:id/failure", fail_as_first_release)
}

data Undecoded is json.Json { path: Text }

fn submit_undecoded(
  by: access.Application,
  request: http.Request,
  given: Undecoded,
) -> http.Response {
  database.write(request, by.caller, (state, tx) => {
    id = tx.new_id()
    queue.submit(edit state, (tx.user_id, id), "{given.path}/", Timing {}, tx.now)
    http.json(201, json.object().put("id", id).finish())
  })
}

fn fail_as_first_release(by: access.Worker, request: http.Request, id: Str) -> http.Response {
  database.write(request, by.caller, (state, tx) => {
    path = queue.leased_path(state, id, tx.user_id, tx.now) else return http.empty(404)
    old_versions.fail_as_first_release(edit state, path, settings.Given<Timing>.get(), tx.now)
    http.empty(204)
  })
}
