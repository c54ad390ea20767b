// Stops a section that's holding up a full queue of the longest and deepest paths. The stop
// outlasts a crash, and its worker's success then makes the largest split.
import web
import ./built_server {
  check_that, claim_job, client, deepest_section, escaped, kill, max_jobs, page, patient, shut_down,
  start, submit, submit_many, timed,
}

fn main() {
  var server = start(max_wait: "0s")
  (cms, builder, root) = (client("cms"), client("builder"), client("root"))

  _ = submit(cms, deepest_section)
  job = claim_job(builder) else panic("the section isn't available")
  _ = submit_many(cms, max_jobs - 1, page)

  // The client escapes this again for the query.
  path = escaped(deepest_section)
  _ = timed("stopping", () => root.request("/jobs/running?path={path}", web.Request {
    method: "DELETE",
  }))

  kill(server)
  server = start(max_wait: "0s")
  check_that(claim_job(builder) is none, "a page started while its section's lease lasted")

  report = timed("splitting", () => patient(builder)
    .send("/jobs/{job}/success", web.Request { method: "POST" }))

  check_that(report.status() == some(404), "a stopped job's success wasn't refused")
  stats = root.get("/stats").json()
  check_that(
    stats.at("jobs_waiting").int() == max_jobs - 1 and stats.at("sections_held").int() == 1,
    "it wasn't split",
  )
  shut_down(server)
}
