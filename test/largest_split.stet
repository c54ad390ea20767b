// Splits a section into a full queue of the longest and deepest paths, and ends its hold. Then asks
// for too many pages to split, and for more than one change could remove.
import exec
import tasks
import web
import ./built_server {
  check_that, claim_job, client, max_jobs, page, patient, post_path, report_failure, start, stat,
  status_of, submit, timed,
}

fn submit_pages(cms: web.Client, from: Int, to: Int) {
  _ = tasks.map_index(to - from, 32, number => submit(cms, page(from + number)))
}

fn main() {
  var server = start(max_wait: "0s", split_after: "1")
  (cms, builder, root) = (client("cms"), client("builder"), client("root"))
  section = page(0)[..992]

  // The pages come during the rebuild, so the split also has to replace a full queue.
  first = submit(cms, section)
  job = claim_job(builder) else panic("the section isn't available")
  submit_pages(cms, 0, max_jobs - 1)
  timed("splitting", () => report_failure(patient(builder), job))
  _ = exec.stop(server, :kill, 0s)
  server = timed("restarting", () => start(max_wait: "0s", split_after: "1"))
  check_that(
    stat(root, "jobs_waiting") == max_jobs - 1 and stat(root, "sections_held") == 1,
    "it wasn't split",
  )
  check_that(post_path(cms, "/x").status() == some(429), "a full queue took a new job")
  check_that(status_of(cms, submit(cms, section)) == "held", "a full queue didn't hold a request")
  check_that(
    root.get("/holds").json().at("holds").item(0).at("requests").int() == 2,
    "the hold's count is wrong",
  )

  _ = timed("ending the hold", () => root.request("/holds?path={section}", web.Request {
    method: "DELETE",
  }))

  submit_pages(cms, max_jobs - 1, max_jobs)
  retried = claim_job(builder) else panic("the section isn't available")
  timed("a failure with no room to split", () => report_failure(builder, retried))
  check_that(
    stat(root, "jobs_waiting") == 1 and stat(root, "sections_held") == 0,
    "it was split with no room",
  )

  // These paths come to more than the 64 MiB that one change may write.
  timed("asking for many more", () => submit_pages(cms, max_jobs, 7 * max_jobs))
  last = claim_job(builder) else panic("the section isn't available")
  _ = timed("satisfying them all", () => builder.post("/jobs/{last}/success", :empty))
  check_that(status_of(cms, first) == "satisfied", "a request isn't satisfied")
  check_that(stat(root, "requests_satisfied") == 7 * max_jobs + 2, "the count is wrong")

  // None of them takes up room in the next split, though their sweep has only just begun.
  for path in [section, page(0)[..]] { _ = submit(cms, path) }
  next = claim_job(builder) else panic("the section isn't available")
  timed("splitting during the sweep", () => report_failure(builder, next))
  check_that(
    stat(root, "jobs_waiting") == 1 and stat(root, "sections_held") == 1,
    "it wasn't split",
  )
  check_that(exec.stop(server, :term, 10s) is :exited(0), "the server didn't stop cleanly")
}
