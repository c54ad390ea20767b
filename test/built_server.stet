// What the scripts share, to start the built server and call it.
import exec
import json
import settings
import tasks
import web

pub const max_jobs = 10_000

// This leaves room in a path for just one more segment, of 31 bytes.
pub const deepest_section = "/{"s".repeat(31)}".repeat(31)

// Returns a page in that section, which has the most that a path may: 32 segments and 1,024 bytes.
// Pages differ only at the end, so they're the slowest to compare.
pub fn page(number: Int) -> Text { "{deepest_section}/{number.zero_pad(31)}" }

// Returns a path's longest spelling, in which all but the slashes are escaped.
pub fn escaped(path: Str) -> Text { path.percent_encode(keep: "/") }

pub fn check_that(holds: Bool, problem: Literal) {
  if not holds { panic(problem) }
}

// Starts the server with no quiet spell, and waits until it says that it's ready.
pub fn start(max_wait: Setting, split_after: Setting = "5", lease: Setting = "1h") -> exec.Child {
  program = settings.program("PROGRAM") else panic("PROGRAM isn't set")
  options = exec.Start {
    output: :pipe,
    overrides: exec.any_environment(),
    settings: [
      exec.EnvVar { name: "APP_TOKENS", value: "cms:cms-0123456789abcdef" },
      exec.EnvVar { name: "WORKER_TOKENS", value: "builder:builder-0123456789abcdef" },
      exec.EnvVar { name: "ADMIN_TOKENS", value: "root:root-0123456789abcdef" },
      exec.EnvVar { name: "QUIET", value: "0s" },
      exec.EnvVar { name: "MAX_WAIT", value: max_wait },
      exec.EnvVar { name: "LEASE", value: lease },
      exec.EnvVar { name: "SPLIT_AFTER", value: split_after },
    ],
  }

  :started(server) = exec.start(program, options) else panic("the server didn't start")
  if Exec.stream(server, :output)?.next() is none { panic("the server didn't start") }
  server
}

pub fn kill(server: exec.Child) { _ = exec.stop(server, :kill, 0s) }

pub fn shut_down(server: exec.Child) {
  check_that(exec.stop(server, :term, 10s) is :exited(0), "the server didn't stop cleanly")
}

pub fn client(name: Str) -> web.Client {
  url = settings.url("URL") else panic("URL isn't set")
  web.Client {
    site: web.site(url),
    auth: web.bearer_from_secret("{name}-0123456789abcdef", url),
    timeout: 10s,
  }
}

// Use this only for a call that makes a large split. It waits as long as the server allows a
// change, since a split of 3 s takes several times that while other scripts are running.
pub fn patient(usual: web.Client) -> web.Client { web.Client { ..usual, timeout: 30s } }

pub fn post_path(cms: web.Client, path: Str) -> web.SendResult {
  cms.send("/requests", web.Request {
    method: "POST",
    body: :json(json.object().put("path", path).finish()),
  })
}

pub fn submit(cms: web.Client, path: Str) -> Text {
  :response(response) = post_path(cms, path) else panic("the server didn't respond")
  response.json().at("id").text()
}

// Asks for a path for each number below `count`, several at a time. Returns the requests' ids.
pub fn submit_many(cms: web.Client, count: Int, path: concurrent fn(Int) -> Text) -> List<Text> {
  tasks.map_index(count, 32, number => submit(cms, path(number)))
}

pub fn status_of(cms: web.Client, id: Str) -> Text {
  cms.get("/requests/{id}").json().at("status").text()
}

// Returns the job's id, or none if no job is available.
pub fn claim_job(builder: web.Client) -> Text? {
  response = builder.post("/jobs/claim", :empty)
  if response.status == 204 { none } else { response.json().at("id").text() }
}

pub fn set_cost(root: web.Client, path: Str, cost: Int) {
  _ = root.request("/costs", web.Request {
    method: "PUT",
    body: :json(json.object().put("path", path).put("cost", cost).finish()),
  })
}

pub fn report_failure(builder: web.Client, job: Str) {
  _ = builder.post(
    "/jobs/{job}/failure",
    :json(json.object().put("error", "e".repeat(1_000)).finish()),
  )
}

pub fn stat(root: web.Client, name: Str) -> Int { root.get("/stats").json().at(name).int() }

pub fn timed<T: Owned, E>(step: Literal, run: fn() -> T fails E) -> T fails E {
  began = Clock.monotonic()
  answer = run()
  Console.print("{step}: {(Clock.monotonic() - began).ms()} ms")
  answer
}
