// Builds up the largest merge that one job's end can call for. Nested sections wait for one slow
// page, and each is sent a full queue of long paths, with more requests for all that's around them.
import tasks
import web
import /test/built_server {
  check_that, claim_job, client, max_jobs, shut_down, start, submit, submit_many, timed,
}

const depth = 5
const pages = max_jobs - depth - 1

fn section(level: Int) -> Text { "/{"s".repeat(980)}" + "/s".repeat(level) }

// A section's pages are the leaves of a binary tree, whose forks are numbered from 1 to pages - 1.
fn node(top: Str, number: Int) -> Text {
  if number == 1 { "{top}/tree" } else { "{node(top, number / 2)}/{number % 2}" }
}

// The section has to wait, so the requests for its forks join it while its pages stay apart.
fn fill(cms: web.Client, top: Str) {
  _ = submit_many(cms, pages, number => node(top, pages + number))
  _ = submit(cms, top)
  _ = submit_many(cms, pages - 1, number => node(top, 1 + number))
}

// Rebuilds every page, and edits each one again while it's running.
fn drain(cms: web.Client, builder: web.Client) {
  _ = tasks.map_index(pages, 32, _ => {
    job = builder.post("/jobs/claim", :empty).json()
    _ = submit(cms, job.at("path").text())
    builder.post("/jobs/{job.at("id").text()}/success", :empty).status
  })
}

fn main() {
  server = start(max_wait: "0s")
  (cms, builder, root) = (client("cms"), client("builder"), client("root"))

  _ = submit(cms, "{section(depth)}/slow")
  slow_page = claim_job(builder) else panic("the slow page isn't available")
  for level in reverse 1..=depth {
    timed("filling a section", () => fill(cms, section(level)))
    if level > 1 { timed("rebuilding its pages", () => drain(cms, builder)) }
  }

  _ = timed("merging them all", () => builder.post("/jobs/{slow_page}/success", :empty))
  outermost = claim_job(builder) else panic("the outermost section isn't available")
  _ = builder.post("/jobs/{outermost}/success", :empty)

  stats = root.get("/stats").json()
  check_that(
    stats.at("requests_satisfied").int() == stats.at("requests_received").int(),
    "a request isn't counted as satisfied",
  )
  shut_down(server)
}
