// These tests run the real server on a simulated network, disk and clock.
import json
import tasks
import server/scenarios { Reply, TestClient, anonymous, as_user, kill, start, wait }

with scenarios

fn token(name: Str) -> Text { "{name}-0123456789abcdef" }

fn client(name: Str) -> TestClient {
  as_user(name).with_header("authorization", "Bearer {token(name)}")
}

fn tokens(names: [Str]) -> Text { names.map(name => "{name}:{token(name)}").join(",") }

fn with_server(scene: fn()) {
  settings = [
    "APP_TOKENS={tokens(["cms", "shop"])}",
    "WORKER_TOKENS={tokens(["builder", "helper"])}",
    "ADMIN_TOKENS={tokens(["root"])}",
  ]

  scenarios.run(main, settings: settings.map(setting => setting[..]), scene)
}

fn post_path(sender: TestClient, path: Str) -> Reply {
  sender.post("/requests", json.object().put("path", path).finish())
}

// Returns the new request's id.
fn submit(path: Str) -> Text { post_path(client("cms"), path).text_at("id") }

fn look_up(id: Str) -> Reply { client("cms").get("/requests/{id}") }

fn claim_as(worker: Str) -> Reply { client(worker).post("/jobs/claim", "") }

test "a request is saved once for each idempotency key, and survives a crash" {
  with_server(() => {
    cms = client("cms").with_header("idempotency-key", "edit-1")
    first = post_path(cms, "/docs/intro/")
    expect first.status() == 201 and first.text_at("path") == "/docs/intro"

    kill()
    start([])
    expect post_path(cms, "/docs/intro/").text_at("id") == first.text_at("id")
  })
}

test "a bad path is refused" {
  with_server(() => {
    reply = post_path(client("cms"), "/docs/../secret")
    expect reply.status() == 400 and reply.text_at("field") == "path"
  })
}

test "only an application may submit" {
  with_server(() => {
    for stranger in [anonymous(), client("nobody")] {
      expect post_path(stranger, "/").status() == 401
    }

    for name in ["builder", "root"] { expect post_path(client(name), "/").status() == 403 }
  })
}

test "a request shows the job that it's waiting for" {
  with_server(() => {
    _ = submit("/docs")
    reply = look_up(submit("/docs/intro"))
    expect reply.text_at("status") == "waiting" and reply.text_at("job.path") == "/docs"
    expect reply.is_time_near("job.ready_at", 5s) and reply.is_time_near("job.deadline", 60s)
  })
}

test "an application sees only its own requests" {
  with_server(() => {
    id = submit("/docs")
    expect client("shop").get("/requests/{id}").status() == 404
    for name in ["builder", "root"] { expect client(name).get("/requests/{id}").status() == 403 }
  })
}

test "a worker claims a job once it's quiet, and only earlier requests are in it" {
  with_server(() => {
    early = submit("/docs")
    expect claim_as("builder").status() == 204
    wait(5s)
    expect claim_as("builder").text_at("path") == "/docs"
    late = submit("/docs")
    expect look_up(early).text_at("status") == "running"
    expect look_up(late).text_at("status") == "waiting"
  })
}

test "when two workers claim overlapping jobs at once, only one gets a job" {
  with_server(() => {
    for path in ["/docs/a", "/docs"] { _ = submit(path) }
    wait(5s)
    names = ["builder", "helper"]
    statuses = simulate(only: [], () => tasks.map_index(2, i => claim_as(names[i]).status()))
    expect statuses.sorted() == [200, 204]
  })
}

test "only a worker may claim" {
  with_server(() => {
    for name in ["cms", "root"] { expect claim_as(name).status() == 403 }
  })
}
