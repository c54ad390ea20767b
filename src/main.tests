// These tests run the real server on a simulated network, disk and clock.
import server/access_test
import server/scenarios { checkpoint, kill, move_clock, start, wait }
import ./scenes/actions {
  claim_job, claim_when_quiet, client, expect_counts, expect_stats, forget_cost, listed, look_up,
  post_path, renew, report_failure, report_success, set_cost, status_of, submit, token,
}

with scenarios

// Other test modules can't name `main` or its routes.
pub fn run_latest() -> u8 { main() }

pub fn add_latest_routes(edit router: http.Router<Text>) { add_routes(edit router) }

fn tokens(names: [Str]) -> Text { names.map(name => "{name}:{token(name)}").join(",") }

pub fn with_server(scene: fn()) { with_settings([], scene) }

pub fn with_settings(settings: [Str], scene: fn()) { with_program(main, settings, scene) }

pub fn with_program(program: concurrent fn() -> u8, settings: [Str], scene: fn()) {
  callers = [
    "APP_TOKENS={tokens(["cms", "shop"])},{tokens(access_test.names)}",
    "WORKER_TOKENS={tokens(["builder", "helper"])}",
    "ADMIN_TOKENS={tokens(["root"])}",
  ]

  scenarios.run(program, settings: callers.map(setting => setting[..]) + settings, scene)
}

test "a request is saved once for each idempotency key, and survives a crash" {
  with_server(() => {
    cms = client("cms").with_header("idempotency-key", "edit-1")
    first = post_path(cms, "/docs/intro/")
    expect first.status() == 201 and first.text_at("path") == "/docs/intro"

    kill()
    start([])
    expect post_path(cms, "/docs/intro/").text_at("id") == first.text_at("id")
  })
}

test "a bad path is refused" {
  with_server(() => {
    reply = post_path(client("cms"), "/docs/../secret")
    expect reply.status() == 400 and reply.text_at("field") == "path"
  })
}

test "a bad escape is refused, in a request and in a cost" {
  with_server(() => {
    for path in ["/docs/%2e%2e", "/docs%2Fa", "/a%5Cb", "/a%00", "/a%FF", "/100%", "/a%4"] {
      expect post_path(client("cms"), path).status() == 400
      expect set_cost(path, 2) == 400
      expect forget_cost(path.percent_encode()) == 400
    }

    expect_stats([("requests_received", 0)])
  })
}

test "a path is shown in its one spelling, and its other spellings join its job" {
  with_server(() => {
    for (given, shown) in [
      ("/what%3f", "/what%3F"),
      ("/100%25", "/100%25"),
      ("/%2541", "/%2541"),
      ("/a%20b", "/a b"),
      ("/a b", "/a b"),
      ("/a+b", "/a+b"),
    ] {
      expect post_path(client("cms"), given).text_at("path") == shown
    }

    expect listed("/jobs/waiting", "jobs", ["path", "requests"])
      == ["/%2541 1", "/100%25 1", "/a b 2", "/a+b 1", "/what%3F 1"]
    expect post_path(client("cms"), "/" + "%61".repeat(1_023)).status() == 201
    expect post_path(client("cms"), "/" + "%61".repeat(1_024)).status() == 400
  })
}

test "a request shows the job that it's waiting for" {
  with_server(() => {
    _ = submit("/docs")
    reply = look_up(submit("/docs/intro"))
    expect reply.text_at("status") == "waiting" and reply.text_at("job.path") == "/docs"
    expect reply.is_time_near("job.ready_at", 5s) and reply.is_time_near("job.deadline", 60s)
  })
}

test "a worker claims a job once it's quiet, and only earlier requests are in it" {
  with_server(() => {
    early = submit("/docs")
    expect claim_job().status() == 204
    wait(5s)
    expect claim_job().text_at("path") == "/docs"
    late = submit("/docs")
    expect status_of(early) == "running"
    expect status_of(late) == "waiting"
  })
}

test "a page waits for its section's rebuild, though the two were spelled differently" {
  with_settings(["QUIET=0s"], () => {
    _ = submit("/café")
    section = claim_job().text_at("id")
    page = post_path(client("cms"), "/caf%C3%A9/menu")
    expect claim_job(by: client("helper")).status() == 204
    expect page.status() == 201 and page.text_at("path") == "/café/menu"

    expect report_success(section) == 204
    expect status_of(page.text_at("id")) == "waiting"
    expect claim_job(by: client("helper")).text_at("path") == "/café/menu"
  })
}

test "a job satisfies the requests that it covers and that came before its start" {
  with_server(() => {
    (section, page) = (submit("/docs"), submit("/docs/intro"))
    wait(1s)
    neighbor = submit("/docs2")
    job = claim_when_quiet("/docs")
    move_clock(-30s)  // The order of events counts, and not their times.
    late = submit("/docs/intro")
    expect report_success(job) == 204
    expect [section, page].all(id => status_of(id) == "satisfied")
    expect [neighbor, late].all(id => status_of(id) == "waiting")
  })
}

test "a request goes on showing the first job that satisfied it" {
  with_server(() => {
    id = submit("/docs/a")
    expect report_success(claim_when_quiet("/docs/a")) == 204
    first = look_up(id).body
    for path in ["/", "/docs/a"] {
      _ = submit(path)
      expect report_success(claim_when_quiet(path)) == 204
      expect look_up(id).body == first
    }
  })
}

test "an administrator's costs decide when siblings are promoted" {
  with_server(() => {
    expect set_cost("/docs", 0) == 400 and set_cost("docs", 2) == 400
    expect set_cost("/docs", 2) == 204 and set_cost("/blog", 2) == 204
    expect forget_cost("/blog") == 204
    expect client("root").get("/costs").json_at("costs") == `[{"path":"/docs","cost":2}]`
    for page in ["a", "b", "c"] {
      expect look_up(submit("/blog/{page}")).text_at("job.path") == "/blog/{page}"
      expect look_up(submit("/docs/{page}")).text_at("job.path")
        == if page == "c" { "/docs" } else { "/docs/{page}" }
    }
  })
}

test "a cost belongs to its section, however either is spelled" {
  with_server(() => {
    root = client("root")
    expect set_cost("/caf%C3%A9", 2) == 204
    expect root.get("/costs").json_at("costs") == `[{"path":"/café","cost":2}]`
    for path in ["/café/a", "/caf%c3%a9/b", "/caf%C3%A9/%63"] { _ = submit(path) }
    waiting = root.get("/jobs/waiting")
    expect waiting.int_at("jobs.size") == 1 and waiting.text_at("jobs.0.path") == "/café"
    expect waiting.int_at("jobs.0.requests") == 3
    expect forget_cost("/caf%25C3%25A9") == 204
    expect root.get("/costs").int_at("costs.size") == 0
  })
}

test "the query that names a cost to forget has its own escapes, in which + is a space" {
  with_server(() => {
    root = client("root")
    for path in ["/a b", "/a+b", "/100%25"] { expect set_cost(path, 2) == 204 }
    for query in ["/a+b", "/100%2525"] { expect forget_cost(query) == 204 }
    expect root.get("/costs").json_at("costs") == `[{"path":"/a+b","cost":2}]`
    expect forget_cost("/a%2Bb") == 204
    expect root.get("/costs").int_at("costs.size") == 0
  })
}

test "an administrator sees the queue, and the work that was saved" {
  with_server(() => {
    root = client("root")
    expect set_cost("/docs", 2) == 204
    for path in ["/docs/a", "/docs/a", "/docs/b", "/docs/c", "/docs"] { _ = submit(path) }
    failed = claim_when_quiet("/docs")
    expect root.get("/jobs/running").text_at("jobs.0.worker") == "builder"
    expect report_failure(failed, "out of memory") == 204
    expect root.get("/jobs/waiting").text_at("jobs.0.last_error") == "out of memory"
    expect report_success(claim_when_quiet("/docs")) == 204
    _ = submit("/blog")

    expect_stats([
      ("requests_received", 6),
      ("requests_satisfied", 5),
      ("jobs_waiting", 1),
      ("jobs_running", 0),
      ("jobs_succeeded", 1),
      ("jobs_failed", 1),
      ("jobs_saved", 4),
      ("unmerged_cost", 6),
      ("merged_cost", 2),
      ("cost_saved", 4),
    ])
  })
}

test "the counts are right when a job fails inside a busy section, with a page waiting inside it" {
  with_server(() => {
    var ids = ["/a/x", "/a", "/slow"].map(path => submit(path))
    failed = claim_when_quiet("/a")
    _ = claim_when_quiet("/slow")
    for path in ["/a/x", "/", "/a/y", "/b"] { ids.push(submit(path)) }
    expect report_failure(failed) == 204
    expect report_success(claim_when_quiet("/a")) == 204
    expect_counts(ids, satisfied: 4)
  })
}

test "the counts are right when pages are promoted inside a busy section, across a restart" {
  with_server(() => {
    var ids: List<Text> = [submit("/slow")]
    slow = claim_when_quiet("/slow")
    for path in ["/a/x", "/a/y", "/", "/a/z", "/b"] { ids.push(submit(path)) }
    expect client("root").get("/jobs/waiting").int_at("jobs.0.requests") == 3

    kill()
    start([])
    expect set_cost("/a", 1) == 204
    wait(30s)
    _ = renew(slow)
    wait(25s)
    expect report_success(claim_when_quiet("/a")) == 204
    expect_counts(ids, satisfied: 3)
  })
}

test "the queue is listed in pages" {
  with_server(() => {
    for path in ["/a", "/b", "/c"] { _ = submit(path) }
    first = client("root").get("/jobs/waiting?limit=2")
    rest = client("root").get("/jobs/waiting?from={first.text_at("next")}")
    expect first.int_at("jobs.size") == 2
    expect rest.int_at("jobs.size") == 1 and rest.text_at("jobs.0.path") == "/c"
  })
}

test "the waits and the lease can be set" {
  with_settings(["QUIET=20s", "MAX_WAIT=30s", "LEASE=10m"], () => {
    id = submit("/docs")
    expect look_up(id).is_time_near("job.ready_at", 20s)
    wait(19s)
    _ = submit("/docs")
    wait(10s)
    expect claim_job().status() == 204
    wait(1s)
    expect claim_job().is_time_near("lease_ends_at", 10m)
  })
}

test "a job is still offered after the clock is set back, by a little or a lot" {
  with_server(() => {
    _ = submit("/docs")
    move_clock(each(-30s, -1h))
    wait(60s)
    expect claim_job().text_at("path") == "/docs"
  })
}

test "the server won't start with a name or a token in two roles, or a setting out of range" {
  with_server(() => {
    kill()
    since = checkpoint()
    start([
      each(
        "ADMIN_TOKENS=root:{token("cms")}",
        "WORKER_TOKENS=cms:{token("other")}",
        "LEASE=0s",
        "MAX_RUN=0s",
        "MAX_RUN=999ms",
        "SPLIT_AFTER=0",
        "SPLIT_AFTER=1.5",
      ),
    ])
    expect since.exit_codes().has(2)
  })
}
