// Stops a section that's holding up a full queue of the longest and deepest paths. The stop
// outlasts a crash, and its worker's success then makes the largest split.
import exec
import tasks
import web
import ./built_server {
  check_that, claim_job, client, max_jobs, page, patient, start, submit, timed,
}

fn main() {
  var server = start(max_wait: "0s")
  (cms, builder, root) = (client("cms"), client("builder"), client("root"))
  section = page(0)[..992]

  _ = submit(cms, section)
  job = claim_job(builder) else panic("the section isn't available")
  _ = tasks.map_index(max_jobs - 1, 32, number => submit(cms, page(number)))

  // This is the longest spelling, and the client escapes it again for the query.
  escaped = section.percent_encode(keep: "/")
  _ = timed("stopping", () => root.request("/jobs/running?path={escaped}", web.Request {
    method: "DELETE",
  }))

  _ = exec.stop(server, :kill, 0s)
  server = start(max_wait: "0s")
  check_that(claim_job(builder) is none, "a page started while its section's lease lasted")

  report = timed("splitting", () => patient(builder)
    .send("/jobs/{job}/success", web.Request { method: "POST" }))

  check_that(report.status() == some(404), "a stopped job's success wasn't refused")
  stats = root.get("/stats").json()
  check_that(
    stats.at("jobs_waiting").int() == max_jobs - 1 and stats.at("sections_held").int() == 1,
    "it wasn't split",
  )
  check_that(exec.stop(server, :term, 10s) is :exited(0), "the server didn't stop cleanly")
}
