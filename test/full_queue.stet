// Fills the built server's queue with the longest and deepest paths, and then uses each route.
import tasks
import web
import ./built_server {
  check_that, claim_job, client, deepest_section, escaped, kill, max_jobs, page, post_path,
  set_cost, shut_down, start, status_of, submit, submit_many, timed,
}

fn main() {
  var server = start(max_wait: "1h")
  (cms, builder, root) = (client("cms"), client("builder"), client("root"))

  // While the whole site is being rebuilt, every other job is ready but blocked.
  _ = submit(cms, "/")
  whole_site = claim_job(builder) else panic("the first job isn't available")
  ids = timed("filling the queue", () => submit_many(cms, max_jobs - 1, page))
  check_that(post_path(cms, "/one-more").status() == some(429), "a full queue took a new job")
  _ = submit(cms, escaped(page(0)))  // A request that joins a job needs no room.
  check_that(
    timed("a claim that finds all blocked", () => claim_job(builder)) is none,
    "a blocked job was claimed",
  )
  check_that(
    root.get("/jobs/waiting?limit=200").json().at("jobs").items().count() == 200,
    "a page is short",
  )

  kill(server)
  server = timed("restarting", () => start(max_wait: "1h"))
  _ = builder.post("/jobs/{whole_site}/renew", :empty)
  _ = builder.post("/jobs/{whole_site}/success", :empty)
  check_that(status_of(cms, ids[0]) == "waiting", "a job satisfied a later request")

  // While one page is being rebuilt, the others are kept back for a promotion.
  one_page = claim_job(builder) else panic("no page is available")
  set_cost(root, escaped(deepest_section), 100)
  check_that(
    timed("a claim that finds all kept back", () => claim_job(builder)) is none,
    "a page wasn't kept back",
  )
  _ = timed("promoting every page", () => builder.post("/jobs/{one_page}/success", :empty))
  section = claim_job(builder) else panic("the section isn't available")
  _ = builder.post("/jobs/{section}/success", :empty)

  _ = root.request("/costs?path={escaped(deepest_section)}", web.Request { method: "DELETE" })
  check_that(root.get("/costs").json().at("costs").items().count() == 0, "a cost wasn't forgotten")

  statuses = timed(
    "checking every request",
    () => tasks.map_index(ids.size, 32, at => status_of(cms, ids[at])),
  )
  check_that(statuses.all(status => status == "satisfied"), "a request isn't satisfied")
  check_that(
    root.get("/stats").json().at("jobs_saved").int() == max_jobs - 2,
    "the savings are wrong",
  )
  shut_down(server)
}
