// Who may call each route, and what one application can learn of another.
import server/access_test { Customer }
import server/request_search
import server/scenarios { anonymous, wait }
import server/two_worlds
import ../main { with_server, with_settings }
import ./actions {
  claim_job, client, end_hold, forget_cost, post_path, renew, report_failure, report_success,
  set_cost, stop_job, submit,
}

with scenarios

test "only an application may submit" {
  with_server(() => {
    for stranger in [anonymous(), client("nobody")] {
      expect post_path(stranger, "/").status() == 401
    }

    for name in ["builder", "root"] { expect post_path(client(name), "/").status() == 403 }
  })
}

test "an application sees only its own requests" {
  with_server(() => {
    id = submit("/docs")
    expect client("shop").get("/requests/{id}").status() == 404
    for name in ["builder", "root"] { expect client(name).get("/requests/{id}").status() == 403 }
  })
}

test "only a worker may claim" {
  with_server(() => {
    for name in ["cms", "root"] { expect claim_job(by: client(name)).status() == 403 }
  })
}

test "only an administrator may see the savings and the queue, set costs or end holds" {
  with_server(() => {
    for other in [client("cms"), client("builder")] {
      for path in ["/stats", "/jobs/waiting", "/jobs/running", "/holds", "/costs"] {
        expect other.get(path).status() == 403
      }

      expect set_cost("/", 1, by: other) == 403
      expect forget_cost("/", by: other) == 403
      expect end_hold("/", by: other) == 403
    }
  })
}

test "a caller with no token may check the server's health, but can't see the stats" {
  with_settings(["QUIET=0s", "LEASE=10m"], () => {
    expect anonymous().get("/healthz").status() == 200 and anonymous().get("/stats").status() == 401
  })
}

// A customer is an application. This passes through each state that a job can be in, unless the
// test has left other jobs in the queue, which the builder then gets.
fn set_up_customer(name: Str) -> Customer {
  (application, builder) = (client(name), client("builder"))
  expect set_cost("/{name}", 1) == 204
  for page in ["a", "b"] { _ = post_path(application, "/{name}/{page}") }
  for _ in 0..5 {
    wait(8s)
    failed = claim_job().text_at("id")
    _ = renew(failed)
    expect report_failure(failed, "out of memory") == 204
  }

  _ = post_path(application, "/{name}")
  _ = end_hold("/{name}")
  stopped = claim_job().text_at("id")
  _ = stop_job("/{name}")
  expect report_failure(stopped) == 204
  _ = end_hold("/{name}")
  expect report_success(claim_job().text_at("id")) == 204
  expect forget_cost("/{name}") == 204
  Customer {
    people: [application],
    staff: [builder, client("root")],
    staff_only: ["/jobs/*", "/holds", "/costs", "/stats"],
  }
}

test "each route keeps applications apart" {
  set_time_limit(5m)

  // Applications share one site, so their requests merge into the same jobs and tallies.
  access_test.run(with_server, set_up_customer, [
    :shared_table("waiting"),
    :shared_table("tallies"),
  ])
}

// Asking for the same path does tell, since the two requests then share a job. NOTES.md says so.
test "an application can't read what another has asked for" {
  two_worlds.run(with_server, except: ["POST /requests"], scene: worlds => {
    (cms, shop) = (client("cms"), client("shop"))
    _ = post_path(shop, "/shop/a")
    secret = worlds.secretly_either(
      owner: cms,
      outsiders: [shop, anonymous()],
      () => post_path(cms, "/news/merger"),
      () => post_path(cms, "/news/layoffs"),
    )

    for outsider in [shop, anonymous()] {
      for report in ["renew", "success", "failure"] {
        _ = outsider.post("/jobs/{secret.text_at("id")}/{report}", `{"error":"no"}`)
      }
    }
  })
}

test "no sequence of requests breaks a rule" (seed: request_search.Seed) {
  request_search.run(with_server, seed, set_up_customer)
}
