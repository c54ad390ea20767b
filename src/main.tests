// Starts the real server on a simulated network, disk and clock, and tests its settings. The other
// tests of the whole server are in scenes/, with a file for each subject.
import server/access_test
import server/scenarios { checkpoint, kill, start, wait }
import ./scenes/actions { claim_job, look_up, submit, time_in, token }

with scenarios

// Other test modules can't name `main` or its routes.
pub fn run_latest() -> u8 { main() }

pub fn add_latest_routes(edit router: http.Router<Text>) { add_routes(edit router) }

fn tokens(names: [Str]) -> Text { names.map(name => "{name}:{token(name)}").join(",") }

pub fn with_server(scene: fn()) { with_settings([], scene) }

pub fn with_settings(settings: [Str], scene: fn()) { with_program(main, settings, scene) }

pub fn with_program(program: concurrent fn() -> u8, settings: [Str], scene: fn()) {
  callers = [
    "APP_TOKENS={tokens(["cms", "shop"])},{tokens(access_test.names)}",
    "WORKER_TOKENS={tokens(["builder", "helper"])}",
    "ADMIN_TOKENS={tokens(["root"])}",
  ]

  scenarios.run(program, settings: callers.map(setting => setting[..]) + settings, scene)
}

test "the waits and the lease can be set" {
  with_settings(["QUIET=20s", "MAX_WAIT=30s", "LEASE=10m"], () => {
    id = submit("/docs")
    expect look_up(id).is_time_near("job.ready_at", 20s)
    wait(19s)
    _ = submit("/docs")
    wait(10s)
    expect claim_job().status() == 204
    wait(1s)
    expect claim_job().is_time_near("lease_ends_at", 10m)
  })
}

test "a maximum wait that's shorter than the quiet spell ends it" {
  with_settings(["QUIET=1h", "MAX_WAIT=2s", "LEASE=10m"], () => {
    request = look_up(submit("/a"))
    due = time_in(request, "arrived_at") + 2s
    expect time_in(request, "job.ready_at") == due and time_in(request, "job.deadline") == due
    expect claim_job().status() == 204
    wait(2s)
    expect claim_job().text_at("path") == "/a"
  })
}

test "the server won't start with a name or a token in two roles, or a setting out of range" {
  with_server(() => {
    kill()
    since = checkpoint()
    start([
      each(
        "ADMIN_TOKENS=root:{token("cms")}",
        "WORKER_TOKENS=cms:{token("other")}",
        "LEASE=0s",
        "MAX_RUN=0s",
        "MAX_RUN=999ms",
        "SPLIT_AFTER=0",
        "SPLIT_AFTER=1.5",
      ),
    ])
    expect since.exit_codes().has(2)
  })
}
