// What a scene's callers do and see. Unless another is named, the application is "cms", the worker
// is "builder" and the administrator is "root".
import json
import time
import server/scenarios { Reply, TestClient, as_user, wait }

pub fn token(name: Str) -> Text { "{name}-0123456789abcdef" }

pub fn client(name: Str) -> TestClient {
  as_user(name).with_header("authorization", "Bearer {token(name)}")
}

// Returns a client who sends this idempotency key with each call.
pub fn with_key(name: Str, key: Str) -> TestClient {
  client(name).with_header("idempotency-key", key)
}

pub fn time_in(reply: Reply, field: Str) -> Moment {
  time.parse(reply.text_at(field)) else panic("it's a time")
}

// Returns none if there was no response, as there may not be after a fault.
fn status_if_any(reply: Reply) -> Int? {
  if reply.end is :status(status) { status } else { none }
}

pub fn post_path(sender: TestClient, path: Str) -> Reply {
  sender.post("/requests", json.object().put("path", path).finish())
}

// Returns the new request's id.
pub fn submit(path: Str) -> Text { post_path(client("cms"), path).text_at("id") }

pub fn look_up(id: Str) -> Reply { client("cms").get("/requests/{id}") }

pub fn status_of(id: Str) -> Text { look_up(id).text_at("status") }

pub fn claim_job(by: TestClient = client("builder")) -> Reply { by.post("/jobs/claim", "") }

// Returns the id of the next job, which has to be for this path.
pub fn claim_now(path: Str) -> Text {
  reply = claim_job()
  expect reply.text_at("path") == path
  reply.text_at("id")
}

// Like `claim_now`, but first waits out the usual quiet spell.
pub fn claim_when_quiet(path: Str) -> Text {
  wait(5s)
  claim_now(path)
}

pub fn renew(job: Str, by: TestClient = client("builder")) -> Reply {
  by.post("/jobs/{job}/renew", "")
}

pub fn report_success(job: Str, by: TestClient = client("builder")) -> Int? {
  status_if_any(by.post("/jobs/{job}/success", ""))
}

pub fn report_failure(
  job: Str,
  error: Str = "bad template",
  by: TestClient = client("builder"),
) -> Int? {
  status_if_any(by.post("/jobs/{job}/failure", json.object().put("error", error).finish()))
}

pub fn set_cost(path: Str, cost: Int, by: TestClient = client("root")) -> Int? {
  status_if_any(by.put("/costs", json.object().put("path", path).put("cost", cost).finish()))
}

// This and the next two put the path in a query just as it's given.
pub fn forget_cost(path: Str, by: TestClient = client("root")) -> Int? {
  status_if_any(by.delete("/costs?path={path}"))
}

pub fn end_hold(path: Str, by: TestClient = client("root")) -> Int? {
  status_if_any(by.delete("/holds?path={path}"))
}

pub fn stop_job(path: Str, by: TestClient = client("root")) -> Int? {
  status_if_any(by.delete("/jobs/running?path={path}"))
}

pub const stop_error = "stopped by an administrator"

// Returns each row of one of the administrator's lists as these fields, with spaces between.
pub fn listed(
  route: Str,
  name: Str,
  fields: [Str] = ["path", "requests", "failures"],
) -> List<Text> {
  reply = client("root").get(route)
  List.filled_by(reply.int_at("{name}.size"), at => {
    fields.map(field => reply.text_at("{name}.{at}.{field}")).join(" ")
  })
}

pub fn waiting_jobs() -> List<Text> { listed("/jobs/waiting", "jobs") }

pub fn running_jobs() -> List<Text> { listed("/jobs/running", "jobs") }

pub fn held_sections() -> List<Text> { listed("/holds", "holds") }

pub fn first_error(route: Str, name: Str) -> Text {
  client("root").get(route).text_at("{name}.0.last_error")
}

pub fn expect_stats(counts: [(Str, Int)]) {
  stats = client("root").get("/stats")
  for (name, count) in counts { expect (name, stats.int_at(name)) == (name, count) }
}

// Checks that the administrator's counts are what these requests show.
pub fn expect_counts(ids: [Text], satisfied: Int) {
  expect ids.count(id => status_of(id) == "satisfied") == satisfied
  expect_stats([("requests_satisfied", satisfied), ("unmerged_cost", satisfied)])
  expect client("root").get("/jobs/waiting").int_at("jobs.0.requests")
    == ids.count(id => status_of(id) == "waiting")
}
