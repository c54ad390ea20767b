// These tests run the real server on a simulated network, disk and clock.
import random
import tasks
import server/access_test { Customer }
import server/request_search
import server/scenarios {
  Reply, anonymous, checkpoint, kill, move_clock, set_disk_fault, start, wait,
}
import server/two_worlds
import ./plain_queue { contains, overlap }
import ./scenes/actions {
  claim_job, claim_when_quiet, client, end_hold, expect_counts, expect_stats, forget_cost, listed,
  look_up, post_path, renew, report_failure, report_success, set_cost, status_of, stop_job, submit,
  time_in, token,
}

with scenarios

// Other test modules can't name `main` or its routes.
pub fn run_latest() -> u8 { main() }

pub fn add_latest_routes(edit router: http.Router<Text>) { add_routes(edit router) }

fn tokens(names: [Str]) -> Text { names.map(name => "{name}:{token(name)}").join(",") }

pub fn with_server(scene: fn()) { with_settings([], scene) }

pub fn with_settings(settings: [Str], scene: fn()) { with_program(main, settings, scene) }

pub fn with_program(program: concurrent fn() -> u8, settings: [Str], scene: fn()) {
  callers = [
    "APP_TOKENS={tokens(["cms", "shop"])},{tokens(access_test.names)}",
    "WORKER_TOKENS={tokens(["builder", "helper"])}",
    "ADMIN_TOKENS={tokens(["root"])}",
  ]

  scenarios.run(program, settings: callers.map(setting => setting[..]) + settings, scene)
}

test "a request is saved once for each idempotency key, and survives a crash" {
  with_server(() => {
    cms = client("cms").with_header("idempotency-key", "edit-1")
    first = post_path(cms, "/docs/intro/")
    expect first.status() == 201 and first.text_at("path") == "/docs/intro"

    kill()
    start([])
    expect post_path(cms, "/docs/intro/").text_at("id") == first.text_at("id")
  })
}

test "a bad path is refused" {
  with_server(() => {
    reply = post_path(client("cms"), "/docs/../secret")
    expect reply.status() == 400 and reply.text_at("field") == "path"
  })
}

test "a bad escape is refused, in a request and in a cost" {
  with_server(() => {
    for path in ["/docs/%2e%2e", "/docs%2Fa", "/a%5Cb", "/a%00", "/a%FF", "/100%", "/a%4"] {
      expect post_path(client("cms"), path).status() == 400
      expect set_cost(path, 2) == 400
      expect forget_cost(path.percent_encode()) == 400
    }

    expect_stats([("requests_received", 0)])
  })
}

test "a path is shown in its one spelling, and its other spellings join its job" {
  with_server(() => {
    for (given, shown) in [
      ("/what%3f", "/what%3F"),
      ("/100%25", "/100%25"),
      ("/%2541", "/%2541"),
      ("/a%20b", "/a b"),
      ("/a b", "/a b"),
      ("/a+b", "/a+b"),
    ] {
      expect post_path(client("cms"), given).text_at("path") == shown
    }

    expect listed("/jobs/waiting", "jobs", ["path", "requests"])
      == ["/%2541 1", "/100%25 1", "/a b 2", "/a+b 1", "/what%3F 1"]
    expect post_path(client("cms"), "/" + "%61".repeat(1_023)).status() == 201
    expect post_path(client("cms"), "/" + "%61".repeat(1_024)).status() == 400
  })
}

test "only an application may submit" {
  with_server(() => {
    for stranger in [anonymous(), client("nobody")] {
      expect post_path(stranger, "/").status() == 401
    }

    for name in ["builder", "root"] { expect post_path(client(name), "/").status() == 403 }
  })
}

test "a request shows the job that it's waiting for" {
  with_server(() => {
    _ = submit("/docs")
    reply = look_up(submit("/docs/intro"))
    expect reply.text_at("status") == "waiting" and reply.text_at("job.path") == "/docs"
    expect reply.is_time_near("job.ready_at", 5s) and reply.is_time_near("job.deadline", 60s)
  })
}

test "an application sees only its own requests" {
  with_server(() => {
    id = submit("/docs")
    expect client("shop").get("/requests/{id}").status() == 404
    for name in ["builder", "root"] { expect client(name).get("/requests/{id}").status() == 403 }
  })
}

test "a worker claims a job once it's quiet, and only earlier requests are in it" {
  with_server(() => {
    early = submit("/docs")
    expect claim_job().status() == 204
    wait(5s)
    expect claim_job().text_at("path") == "/docs"
    late = submit("/docs")
    expect status_of(early) == "running"
    expect status_of(late) == "waiting"
  })
}

test "when two workers claim overlapping jobs at once, only one gets a job" {
  with_server(() => {
    for path in ["/docs/a", "/docs"] { _ = submit(path) }
    wait(5s)
    names = ["builder", "helper"]
    statuses =
      simulate(only: [], () => tasks.map_index(2, i => claim_job(by: client(names[i])).status()))
    expect statuses.sorted() == [200, 204]
  })
}

test "a page waits for its section's rebuild, though the two were spelled differently" {
  with_settings(["QUIET=0s"], () => {
    _ = submit("/café")
    section = claim_job().text_at("id")
    page = post_path(client("cms"), "/caf%C3%A9/menu")
    expect claim_job(by: client("helper")).status() == 204
    expect page.status() == 201 and page.text_at("path") == "/café/menu"

    expect report_success(section) == 204
    expect status_of(page.text_at("id")) == "waiting"
    expect claim_job(by: client("helper")).text_at("path") == "/café/menu"
  })
}

test "only a worker may claim" {
  with_server(() => {
    for name in ["cms", "root"] { expect claim_job(by: client(name)).status() == 403 }
  })
}

test "a job satisfies the requests that it covers and that came before its start" {
  with_server(() => {
    (section, page) = (submit("/docs"), submit("/docs/intro"))
    wait(1s)
    neighbor = submit("/docs2")
    job = claim_when_quiet("/docs")
    move_clock(-30s)  // The order of events counts, and not their times.
    late = submit("/docs/intro")
    expect report_success(job) == 204
    expect [section, page].all(id => status_of(id) == "satisfied")
    expect [neighbor, late].all(id => status_of(id) == "waiting")
  })
}

test "a request goes on showing the first job that satisfied it" {
  with_server(() => {
    id = submit("/docs/a")
    expect report_success(claim_when_quiet("/docs/a")) == 204
    first = look_up(id).body
    for path in ["/", "/docs/a"] {
      _ = submit(path)
      expect report_success(claim_when_quiet(path)) == 204
      expect look_up(id).body == first
    }
  })
}

test "an administrator's costs decide when siblings are promoted" {
  with_server(() => {
    expect set_cost("/docs", 0) == 400 and set_cost("docs", 2) == 400
    expect set_cost("/docs", 2) == 204 and set_cost("/blog", 2) == 204
    expect forget_cost("/blog") == 204
    expect client("root").get("/costs").json_at("costs") == `[{"path":"/docs","cost":2}]`
    for page in ["a", "b", "c"] {
      expect look_up(submit("/blog/{page}")).text_at("job.path") == "/blog/{page}"
      expect look_up(submit("/docs/{page}")).text_at("job.path")
        == if page == "c" { "/docs" } else { "/docs/{page}" }
    }
  })
}

test "a cost belongs to its section, however either is spelled" {
  with_server(() => {
    root = client("root")
    expect set_cost("/caf%C3%A9", 2) == 204
    expect root.get("/costs").json_at("costs") == `[{"path":"/café","cost":2}]`
    for path in ["/café/a", "/caf%c3%a9/b", "/caf%C3%A9/%63"] { _ = submit(path) }
    waiting = root.get("/jobs/waiting")
    expect waiting.int_at("jobs.size") == 1 and waiting.text_at("jobs.0.path") == "/café"
    expect waiting.int_at("jobs.0.requests") == 3
    expect forget_cost("/caf%25C3%25A9") == 204
    expect root.get("/costs").int_at("costs.size") == 0
  })
}

test "the query that names a cost to forget has its own escapes, in which + is a space" {
  with_server(() => {
    root = client("root")
    for path in ["/a b", "/a+b", "/100%25"] { expect set_cost(path, 2) == 204 }
    for query in ["/a+b", "/100%2525"] { expect forget_cost(query) == 204 }
    expect root.get("/costs").json_at("costs") == `[{"path":"/a+b","cost":2}]`
    expect forget_cost("/a%2Bb") == 204
    expect root.get("/costs").int_at("costs.size") == 0
  })
}

test "an administrator sees the queue, and the work that was saved" {
  with_server(() => {
    root = client("root")
    expect set_cost("/docs", 2) == 204
    for path in ["/docs/a", "/docs/a", "/docs/b", "/docs/c", "/docs"] { _ = submit(path) }
    failed = claim_when_quiet("/docs")
    expect root.get("/jobs/running").text_at("jobs.0.worker") == "builder"
    expect report_failure(failed, "out of memory") == 204
    expect root.get("/jobs/waiting").text_at("jobs.0.last_error") == "out of memory"
    expect report_success(claim_when_quiet("/docs")) == 204
    _ = submit("/blog")

    expect_stats([
      ("requests_received", 6),
      ("requests_satisfied", 5),
      ("jobs_waiting", 1),
      ("jobs_running", 0),
      ("jobs_succeeded", 1),
      ("jobs_failed", 1),
      ("jobs_saved", 4),
      ("unmerged_cost", 6),
      ("merged_cost", 2),
      ("cost_saved", 4),
    ])
  })
}

test "the counts are right when a job fails inside a busy section, with a page waiting inside it" {
  with_server(() => {
    var ids = ["/a/x", "/a", "/slow"].map(path => submit(path))
    failed = claim_when_quiet("/a")
    _ = claim_when_quiet("/slow")
    for path in ["/a/x", "/", "/a/y", "/b"] { ids.push(submit(path)) }
    expect report_failure(failed) == 204
    expect report_success(claim_when_quiet("/a")) == 204
    expect_counts(ids, satisfied: 4)
  })
}

test "the counts are right when pages are promoted inside a busy section, across a restart" {
  with_server(() => {
    var ids: List<Text> = [submit("/slow")]
    slow = claim_when_quiet("/slow")
    for path in ["/a/x", "/a/y", "/", "/a/z", "/b"] { ids.push(submit(path)) }
    expect client("root").get("/jobs/waiting").int_at("jobs.0.requests") == 3

    kill()
    start([])
    expect set_cost("/a", 1) == 204
    wait(30s)
    _ = renew(slow)
    wait(25s)
    expect report_success(claim_when_quiet("/a")) == 204
    expect_counts(ids, satisfied: 3)
  })
}

test "the queue is listed in pages" {
  with_server(() => {
    for path in ["/a", "/b", "/c"] { _ = submit(path) }
    first = client("root").get("/jobs/waiting?limit=2")
    rest = client("root").get("/jobs/waiting?from={first.text_at("next")}")
    expect first.int_at("jobs.size") == 2
    expect rest.int_at("jobs.size") == 1 and rest.text_at("jobs.0.path") == "/c"
  })
}

test "only an administrator may see the savings and the queue, set costs or end holds" {
  with_server(() => {
    for other in [client("cms"), client("builder")] {
      for path in ["/stats", "/jobs/waiting", "/jobs/running", "/holds", "/costs"] {
        expect other.get(path).status() == 403
      }

      expect set_cost("/", 1, by: other) == 403
      expect forget_cost("/", by: other) == 403
      expect end_hold("/", by: other) == 403
    }
  })
}

test "a request that races with a claim is satisfied only if that job has it" {
  with_server(() => {
    _ = submit("/docs")
    move_clock(60s)
    (id, job) = simulate(only: [], () => tasks.all(() => submit("/docs/a"), () => claim_job()))
    expect report_success(job.text_at("id")) == 204
    expect status_of(id) == if job.int_at("requests") == 2 { "satisfied" } else { "waiting" }
  })
}

// A stretch of time in which a worker had been told that a job was its own.
data Shift { path: Text, from: Moment, until: Moment, has_succeeded: Bool = false }

// Works on a job for a while, perhaps past its lease, and then reports or falls silent.
fn work_on(job: Reply, worker: Str, edit rng: random.Rng) -> Shift {
  (id, from) = (job.text_at("id"), Clock.now())
  var lease_end = time_in(job, "lease_ends_at")
  for _ in 0..rng.below(3) {
    wait([3s, 41s, 67s][rng.below(3)])
    is_in_time = Clock.now() < lease_end
    renewal = renew(id, by: client(worker))
    expect renewal.status() == if is_in_time { 200 } else { 404 }
    if is_in_time { lease_end = time_in(renewal, "lease_ends_at") }
  }

  wait([3s, 67s][rng.below(2)])
  shift = Shift { path: job.text_at("path"), from, until: min(Clock.now(), lease_end) }
  has_lease = Clock.now() < lease_end
  if rng.below(4) == 0 { return Shift { ..shift, until: lease_end } }

  has_succeeded = rng.below(3) > 0
  status = if has_succeeded {
    report_success(id, by: client(worker))
  } else {
    report_failure(id, by: client(worker))
  }

  expect status == if has_lease { 204 } else { 404 }
  Shift { ..shift, has_succeeded: has_succeeded and has_lease }
}

fn work(worker: Str, seed: u64) -> List<Shift> {
  var rng = random.new(seed), shifts = List<Shift>()
  for _ in 0..6 {
    wait(7s)
    job = claim_job(by: client(worker))
    if job.status() == 200 { shifts.push(work_on(job, worker, edit rng)) }
  }

  shifts
}

// Returns the requests' ids.
fn edit_site(seed: u64) -> List<Text> {
  var rng = random.new(seed), ids = List<Text>()
  for _ in 0..12 {
    ids.push(submit(["/a", "/a/x", "/a/x/1", "/a/y", "/b", "/b/x"][rng.below(6)]))
    wait([1s, 20s][rng.below(2)])
  }

  ids
}

// This judges by what the callers are told, and not by what the server saves. Two of the workers
// share a token, as two processes on one machine would.
test "workers who act at once never hold overlapping jobs, and only their successes count" (
  seed: u64,
) {
  set_time_limit(120s)
  with_server(() => {
    max_run = each(1h, 65s)
    start(["MAX_RUN={max_run}", "SPLIT_AFTER={each(1, 5)}"])
    names = ["builder", "builder", "helper"]
    (ids, by_worker) = tasks.all(
      () => edit_site(seed),
      () => tasks.map_index(3, i => work(names[i], seed +% u64(i + 1))),
    )

    shifts = by_worker.flat_map(own => own)
    expect not shifts.is_empty()
    for at, one in shifts {
      expect one.until - one.from <= max_run
      for other in shifts[..at] {
        expect not overlap(one.path, other.path)
          or one.until <= other.from
          or other.until <= one.from
      }
    }

    successes = shifts.filter(shift => shift.has_succeeded)
    requests = ids.map(id => look_up(id))
    satisfied = requests.filter(request => request.text_at("status") == "satisfied")
    for request in satisfied {
      expect successes.any(shift => {
        contains(shift.path, request.text_at("path"))
          and time_in(request, "arrived_at") <= shift.from
      })
    }

    stats = client("root").get("/stats")
    expect stats.int_at("requests_satisfied") == satisfied.size
    expect stats.int_at("jobs_succeeded") == successes.size
  })
}

fn post_page(number: Int) -> Reply {
  post_path(client("cms").with_header("idempotency-key", "edit-{number}"), "/docs/{number}")
}

// `simulate` runs this with a crash, a power loss, a full disk or a failed sync at each write.
test "whatever fails, an accepted request is kept, and a retry doesn't count it twice" {
  set_time_limit(120s)
  with_server(() => {
    expect set_cost("/docs", 2) == 204
    replies = simulate(() => tasks.map_index(3, i => post_page(i)))
    for reply in replies {
      if reply.end is :status(201) { expect status_of(reply.text_at("id")) == "waiting" }
    }

    ids = tasks.map_index(3, i => post_page(i).text_at("id"))
    wait(55s)  // A fault may set the clock back, which stretches the quiet spell.
    expect report_success(claim_when_quiet("/docs")) == 204
    expect ids.all(id => status_of(id) == "satisfied")
    expect_stats([("requests_satisfied", 3)])
  })
}

test "whatever fails, a job that was handed out isn't handed out again while its lease lasts" {
  set_time_limit(120s)
  with_server(() => {
    _ = submit("/docs")
    wait(5s)
    began = checkpoint().at
    first = simulate(() => claim_job())
    second = claim_job(by: client("helper"))
    if first.end is :status(200) and checkpoint().at - began < 60_000 {
      expect second.status() == 204
    }
  })
}

// Checks a job for "/docs" whose report of success met with faults.
fn expect_satisfied_once(id: Str, report: Int?) {
  if report == 204 { expect status_of(id) == "satisfied" }

  // A report that was cut off may still be on its way to the disk, so this waits before it looks.
  move_clock(60s)
  wait(5s)
  if status_of(id) != "satisfied" {
    retried = claim_job()
    expect retried.text_at("path") == "/docs"
    expect report_success(retried.text_at("id")) == 204
  }

  expect status_of(id) == "satisfied"
  expect_stats([("jobs_succeeded", 1)])
}

test "whatever fails, a reported job either satisfies its request or is tried again" {
  set_time_limit(120s)
  with_server(() => {
    id = submit("/docs")
    job = claim_when_quiet("/docs")
    expect_satisfied_once(id, simulate(() => report_success(job)))
  })
}

test "a report counts once if its connection is lost while it's being saved" {
  with_server(() => {
    id = submit("/docs")
    job = claim_when_quiet("/docs")
    set_disk_fault(:slow(2s))
    report = report_success(job, by: client("builder").with_timeout(500ms))
    expect report is none and status_of(id) == "running"

    set_disk_fault(:ok)
    expect_satisfied_once(id, report)
    expect_stats([("jobs_failed", 0)])
  })
}

// A customer is an application. This passes through each state that a job can be in, unless the
// test has left other jobs in the queue, which the builder then gets.
fn set_up_customer(name: Str) -> Customer {
  (application, builder) = (client(name), client("builder"))
  expect set_cost("/{name}", 1) == 204
  for page in ["a", "b"] { _ = post_path(application, "/{name}/{page}") }
  for _ in 0..5 {
    wait(8s)
    failed = claim_job().text_at("id")
    _ = renew(failed)
    expect report_failure(failed, "out of memory") == 204
  }

  _ = post_path(application, "/{name}")
  _ = end_hold("/{name}")
  stopped = claim_job().text_at("id")
  _ = stop_job("/{name}")
  expect report_failure(stopped) == 204
  _ = end_hold("/{name}")
  expect report_success(claim_job().text_at("id")) == 204
  expect forget_cost("/{name}") == 204
  Customer {
    people: [application],
    staff: [builder, client("root")],
    staff_only: ["/jobs/*", "/holds", "/costs", "/stats"],
  }
}

test "each route keeps applications apart" {
  set_time_limit(5m)

  // Applications share one site, so their requests merge into the same jobs and tallies.
  access_test.run(with_server, set_up_customer, [
    :shared_table("waiting"),
    :shared_table("tallies"),
  ])
}

// Asking for the same path does tell, since the two requests then share a job. NOTES.md says so.
test "an application can't read what another has asked for" {
  two_worlds.run(with_server, except: ["POST /requests"], scene: worlds => {
    (cms, shop) = (client("cms"), client("shop"))
    _ = post_path(shop, "/shop/a")
    secret = worlds.secretly_either(
      owner: cms,
      outsiders: [shop, anonymous()],
      () => post_path(cms, "/news/merger"),
      () => post_path(cms, "/news/layoffs"),
    )

    for outsider in [shop, anonymous()] {
      for report in ["renew", "success", "failure"] {
        _ = outsider.post("/jobs/{secret.text_at("id")}/{report}", `{"error":"no"}`)
      }
    }
  })
}

test "no sequence of requests breaks a rule" (seed: request_search.Seed) {
  request_search.run(with_server, seed, set_up_customer)
}

test "the waits and the lease can be set" {
  with_settings(["QUIET=20s", "MAX_WAIT=30s", "LEASE=10m"], () => {
    id = submit("/docs")
    expect look_up(id).is_time_near("job.ready_at", 20s)
    wait(19s)
    _ = submit("/docs")
    wait(10s)
    expect claim_job().status() == 204
    wait(1s)
    expect claim_job().is_time_near("lease_ends_at", 10m)
  })
}

test "a job is still offered after the clock is set back, by a little or a lot" {
  with_server(() => {
    _ = submit("/docs")
    move_clock(each(-30s, -1h))
    wait(60s)
    expect claim_job().text_at("path") == "/docs"
  })
}

test "the server won't start with a name or a token in two roles, or a setting out of range" {
  with_server(() => {
    kill()
    since = checkpoint()
    start([
      each(
        "ADMIN_TOKENS=root:{token("cms")}",
        "WORKER_TOKENS=cms:{token("other")}",
        "LEASE=0s",
        "MAX_RUN=0s",
        "MAX_RUN=999ms",
        "SPLIT_AFTER=0",
        "SPLIT_AFTER=1.5",
      ),
    ])
    expect since.exit_codes().has(2)
  })
}
