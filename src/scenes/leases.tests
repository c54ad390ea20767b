// Who may report on a job, and how long its worker keeps it.
import server/scenarios { kill, start, wait }
import ../main { with_server, with_settings }
import ./actions {
  claim_job, claim_when_quiet, client, expect_stats, renew, report_success, status_of, submit,
  with_key,
}
import ./stopwatch { begin_rebuild }

with scenarios

test "only the worker that holds a job can report on it, and only once" {
  with_server(() => {
    _ = submit("/docs")
    job = claim_when_quiet("/docs")
    expect report_success(job, by: client("cms")) == 403
      and report_success(job, by: client("helper")) == 404
    expect report_success(job) == 204
    expect report_success(job) == 404
  })
}

test "a claim ignores its idempotency key, and a success that's repeated with one counts once" {
  with_settings(["QUIET=0s", "LEASE=10m"], () => {
    for path in ["/a", "/b"] { _ = submit(path) }
    claims = List.filled_by(3, _ => claim_job(by: with_key("builder", "c")))
    expect claims[0].text_at("path") == "/a" and claims[1].text_at("path") == "/b"
    expect claims[2].status() == 204

    job = claims[0].text_at("id")
    for _ in 0..2 {
      expect report_success(job, by: with_key("builder", "s")) == 204
    }

    expect report_success(job) == 404
    expect_stats([("jobs_succeeded", 1)])
  })
}

test "a silent worker loses its job, even across a restart, and its late report counts for nothing" {
  with_server(() => {
    id = submit("/docs")
    lost = claim_when_quiet("/docs")
    kill()
    start([])
    wait(55s)
    expect claim_job(by: client("helper")).status() == 204
    wait(10s)
    job = claim_job(by: client("helper")).text_at("id")
    expect renew(lost).status() == 404
    expect report_success(lost) == 404 and status_of(id) == "running"
    expect report_success(job, by: client("helper")) == 204 and status_of(id) == "satisfied"
  })
}

test "a worker keeps its job by renewing the lease" {
  with_server(() => {
    _ = submit("/docs")
    job = claim_when_quiet("/docs")
    builder = with_key("builder", "the same each time")
    for _ in 0..3 {
      wait(45s)
      expect renew(job, by: builder).is_time_near("lease_ends_at", 60s)
      expect renew(job, by: client("helper")).status() == 404
      expect claim_job(by: client("helper")).status() == 204
    }

    expect report_success(job) == 204
  })
}

test "a hung page holds up the site only until its time limit, though its worker renews" {
  with_settings(["QUIET=0s", "LEASE=10s", "MAX_RUN=25s"], () => {
    _ = submit("/docs/hung")
    (hung, watch) = begin_rebuild()
    watch.wait_until(1)
    for path in ["/", "/shop/a"] { _ = submit(path) }
    for (second, lease_end) in [(8, 18), (16, 25), (24, 25)] {
      watch.wait_until(second)
      expect watch.lease_end(renew(hung)) == lease_end
    }

    expect claim_job(by: client("helper")).status() == 204

    watch.wait_until(26)
    expect report_success(hung) == 404
    expect_stats([("jobs_failed", 1)])
    waiting = client("root").get("/jobs/waiting")
    expect waiting.int_at("jobs.size") == 1 and waiting.text_at("jobs.0.path") == "/"
    expect waiting.int_at("jobs.0.requests") == 3 and waiting.int_at("jobs.0.failures") == 1
    expect waiting.text_at("jobs.0.last_error") == "the rebuild reached its time limit"

    watch.wait_until(27)
    expect claim_job(by: client("helper")).text_at("path") == "/"
  })
}

test "each claim has the whole time again" {
  with_settings(["QUIET=0s", "LEASE=10s", "MAX_RUN=25s"], () => {
    id = submit("/a")
    (_, watch) = begin_rebuild()
    watch.wait_until(11)
    expect client("root").get("/jobs/waiting").text_at("jobs.0.last_error")
      == "the worker's lease ended"

    watch.wait_until(12)
    job = claim_job().text_at("id")
    for (second, lease_end) in [(20, 30), (28, 37)] {
      watch.wait_until(second)
      expect watch.lease_end(renew(job)) == lease_end
    }

    watch.wait_until(36)
    expect report_success(job) == 204 and status_of(id) == "satisfied"
  })
}

test "a lower time limit shortens no lease that was given, and applies to the next claim" {
  with_settings(["QUIET=0s"], () => {
    _ = submit("/a")
    (job, watch) = begin_rebuild()
    watch.wait_until(5)
    start(["MAX_RUN=10s"])
    watch.wait_until(20)
    expect watch.lease_end(renew(job)) == 60
    watch.wait_until(50)
    expect report_success(job) == 204

    _ = submit("/b")
    watch.wait_until(55)
    expect watch.lease_end(claim_job()) == 65
  })
}

test "the time limit is an hour unless it's set, and may be as short as a second" {
  with_settings(["QUIET=0s", "LEASE=2h"], () => {
    for path in ["/a", "/b"] { _ = submit(path) }
    expect claim_job().is_time_near("lease_ends_at", 1h)
    start(["MAX_RUN=1s"])
    expect claim_job().is_time_near("lease_ends_at", 1s)
  })
}
