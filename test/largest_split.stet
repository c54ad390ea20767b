// Splits a section into a full queue of the longest and deepest paths, and ends its hold. Then asks
// for too many pages to split, and for more than one change could remove.
import web
import ./built_server {
  check_that, claim_job, client, deepest_section, kill, max_jobs, page, patient, post_path,
  report_failure, shut_down, start, stat, status_of, submit, submit_many, timed,
}

fn main() {
  var server = start(max_wait: "0s", split_after: "1")
  (cms, builder, root) = (client("cms"), client("builder"), client("root"))

  // The pages come during the rebuild, so the split also has to replace a full queue.
  first = submit(cms, deepest_section)
  job = claim_job(builder) else panic("the section isn't available")
  _ = submit_many(cms, max_jobs - 1, page)
  timed("splitting", () => report_failure(patient(builder), job))
  kill(server)
  server = timed("restarting", () => start(max_wait: "0s", split_after: "1"))
  check_that(
    stat(root, "jobs_waiting") == max_jobs - 1 and stat(root, "sections_held") == 1,
    "it wasn't split",
  )
  check_that(post_path(cms, "/x").status() == some(429), "a full queue took a new job")
  check_that(
    status_of(cms, submit(cms, deepest_section)) == "held",
    "a full queue didn't hold a request",
  )
  check_that(
    root.get("/holds").json().at("holds").item(0).at("requests").int() == 2,
    "the hold's count is wrong",
  )

  _ = timed("ending the hold", () => root.request("/holds?path={deepest_section}", web.Request {
    method: "DELETE",
  }))

  _ = submit(cms, page(max_jobs - 1))
  retried = claim_job(builder) else panic("the section isn't available")
  timed("a failure with no room to split", () => report_failure(builder, retried))
  check_that(
    stat(root, "jobs_waiting") == 1 and stat(root, "sections_held") == 0,
    "it was split with no room",
  )

  // These paths come to more than the 64 MiB that one change may write.
  _ = timed("asking for many more", () => submit_many(cms, 6 * max_jobs, at => page(max_jobs + at)))
  last = claim_job(builder) else panic("the section isn't available")
  _ = timed("satisfying them all", () => builder.post("/jobs/{last}/success", :empty))
  check_that(status_of(cms, first) == "satisfied", "a request isn't satisfied")
  check_that(stat(root, "requests_satisfied") == 7 * max_jobs + 2, "the count is wrong")

  // None of them takes up room in the next split, though their sweep has only just begun.
  for path in [deepest_section, page(0)] { _ = submit(cms, path) }
  next = claim_job(builder) else panic("the section isn't available")
  timed("splitting during the sweep", () => report_failure(builder, next))
  check_that(
    stat(root, "jobs_waiting") == 1 and stat(root, "sections_held") == 1,
    "it wasn't split",
  )
  shut_down(server)
}
