// Asks a full queue for sections that have a rebuild running inside them, and so can't merge yet.
import ./built_server {
  check_that, claim_job, client, kill, max_jobs, post_path, set_cost, shut_down, start, stat,
  submit, submit_many,
}

fn check_status(path: Str, expected: Int) {
  status = post_path(client("cms"), path).status() else panic("the server didn't respond")
  if status != expected { Console.print("{path} got {status}") }
  check_that(status == expected, "a request got the wrong status")
}

fn start_page(path: Str) -> Text {
  check_status(path, 201)
  claim_job(client("builder")) else panic("the page isn't available")
}

fn check_waiting(count: Int) {
  check_that(stat(client("root"), "jobs_waiting") == count, "the wrong jobs are waiting")
}

// This leaves the queue empty.
fn ask_for_one_section() {
  (cms, builder, root) = (client("cms"), client("builder"), client("root"))
  set_cost(root, "/docs", 100)
  slow = start_page("/docs/slow")
  _ = submit_many(cms, max_jobs - 1, number => "/docs/{number}")
  check_status("/docs/more", 429)
  check_status("/docs", 201)
  check_waiting(10_000)
  joined = cms.get("/requests/{submit(cms, "/docs/more")}").json()
  check_that(joined.at("job").at("path").text() == "/docs", "a page didn't join its section")
  check_status("/shop", 429)

  _ = builder.post("/jobs/{slow}/success", :empty)
  check_waiting(1)
  job = builder.post("/jobs/claim", :empty).json()
  check_that(
    job.at("path").text() == "/docs" and job.at("requests").int() == 10_001,
    "the section didn't take its pages",
  )
  _ = builder.post("/jobs/{job.at("id").text()}/success", :empty)
}

fn main() {
  var server = start(max_wait: "60s")
  ask_for_one_section()

  for number in 0..=100 { _ = start_page("/s{number}/slow") }
  for number in 0..=100 { check_status("/s{number}/a", 201) }
  _ = submit_many(client("cms"), 9_798, number => "/p/{number}")
  for number in 0..100 { check_status("/s{number}", 201) }
  check_status("/s100", 429)

  kill(server)
  server = start(max_wait: "60s")
  for (path, status) in [("/s0/b", 201), ("/p/7", 201), ("/q", 429), ("/p", 201)] {
    check_status(path, status)
  }

  check_waiting(202)
  check_status("/s100", 201)
  shut_down(server)
}
