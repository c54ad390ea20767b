// Fills the built server's queue with the longest and deepest paths, and then uses each route.
import exec
import json
import settings
import tasks
import web

const max_jobs = 10_000

fn check_that(holds: Bool, problem: Literal) {
  if not holds { panic(problem) }
}

// Starts the server, and waits until it says that it's ready.
fn start() -> exec.Child {
  program = settings.program("PROGRAM") else panic("PROGRAM isn't set")
  options = exec.Start {
    output: :pipe,
    overrides: exec.any_environment(),
    settings: [
      exec.EnvVar { name: "APP_TOKENS", value: "cms:cms-0123456789abcdef" },
      exec.EnvVar { name: "WORKER_TOKENS", value: "builder:builder-0123456789abcdef" },
      exec.EnvVar { name: "ADMIN_TOKENS", value: "root:root-0123456789abcdef" },
      exec.EnvVar { name: "QUIET", value: "0s" },
      exec.EnvVar { name: "MAX_WAIT", value: "1h" },
      exec.EnvVar { name: "LEASE", value: "1h" },
    ],
  }

  :started(server) = exec.start(program, options) else panic("the server didn't start")
  if Exec.stream(server, :output)?.next() is none { panic("the server didn't start") }
  server
}

fn client(name: Str) -> web.Client {
  url = settings.url("URL") else panic("URL isn't set")
  web.Client { site: web.site(url), auth: web.bearer_from_secret("{name}-0123456789abcdef", url) }
}

// 32 segments and 1,024 bytes. Pages differ only at the end, so they're the slowest to compare.
fn page(number: Int) -> Text { "/{"s".repeat(31)}".repeat(31) + "/{number.zero_pad(31)}" }

fn post_path(cms: web.Client, path: Str) -> web.SendResult {
  cms.send("/requests", web.Request {
    method: "POST",
    body: :json(json.object().put("path", path).finish()),
  })
}

fn submit(cms: web.Client, path: Str) -> Text {
  :response(response) = post_path(cms, path) else panic("the server didn't respond")
  response.json().at("id").text()
}

fn status_of(cms: web.Client, id: Str) -> Text {
  cms.get("/requests/{id}").json().at("status").text()
}

// Returns the job's id, or none if no job is available.
fn claim_job(builder: web.Client) -> Text? {
  response = builder.post("/jobs/claim", :empty)
  if response.status == 204 { none } else { response.json().at("id").text() }
}

fn timed<T: Owned, E>(step: Literal, run: fn() -> T fails E) -> T fails E {
  began = Clock.monotonic()
  answer = run()
  Console.print("{step}: {(Clock.monotonic() - began).ms()} ms")
  answer
}

fn main() {
  var server = start()
  (cms, builder, root) = (client("cms"), client("builder"), client("root"))

  // While the whole site is being rebuilt, every other job is ready but blocked.
  _ = submit(cms, "/")
  whole_site = claim_job(builder) else panic("the first job isn't available")
  ids = timed(
    "filling the queue",
    () => tasks.map_index(max_jobs - 1, 32, number => submit(cms, page(number))),
  )
  check_that(post_path(cms, "/one-more").status() == some(429), "a full queue took a new job")
  _ = submit(cms, page(0))  // A request that joins a job needs no room.
  check_that(
    timed("a claim that finds all blocked", () => claim_job(builder)) is none,
    "a blocked job was claimed",
  )
  check_that(
    root.get("/jobs/waiting?limit=200").json().at("jobs").items().count() == 200,
    "a page is short",
  )

  _ = exec.stop(server, :kill, 0s)
  server = timed("restarting", () => start())
  _ = builder.post("/jobs/{whole_site}/renew", :empty)
  _ = builder.post("/jobs/{whole_site}/success", :empty)
  check_that(status_of(cms, ids[0]) == "waiting", "a job satisfied a later request")

  // While one page is being rebuilt, the others are kept back for a promotion.
  one_page = claim_job(builder) else panic("no page is available")
  _ = root.request("/costs", web.Request {
    method: "PUT",
    body: :json(json.object().put("path", page(0)[..992]).put("cost", 100).finish()),
  })

  check_that(
    timed("a claim that finds all kept back", () => claim_job(builder)) is none,
    "a page wasn't kept back",
  )
  _ = timed("promoting every page", () => builder.post("/jobs/{one_page}/success", :empty))
  section = claim_job(builder) else panic("the section isn't available")
  _ = builder.post("/jobs/{section}/success", :empty)

  statuses = timed(
    "checking every request",
    () => tasks.map_index(ids.size, 32, at => status_of(cms, ids[at])),
  )
  check_that(statuses.all(status => status == "satisfied"), "a request isn't satisfied")
  check_that(
    root.get("/stats").json().at("jobs_saved").int() == max_jobs - 2,
    "the savings are wrong",
  )
  check_that(exec.stop(server, :term, 10s) is :exited(0), "the server didn't stop cleanly")
}
