// An administrator stops a job that has hung.
import random
import tasks
import server/scenarios { anonymous, kill, move_clock, power_loss, start, wait }
import ../main { with_settings }
import ./actions {
  claim_job, claim_now, claim_when_quiet, client, expect_stats, first_error, held_sections, look_up,
  renew, report_failure, report_success, running_jobs, status_of, stop_error, stop_job, submit,
  time_in, waiting_jobs, with_key,
}
import ./stopwatch { begin_rebuild }

with scenarios

// Lets 4 s pass, in which the builder tries to renew each of these jobs every half second.
fn renew_until_later(stopped: [Text], others: [Text] = []) {
  for _ in 0..8 {
    wait(500ms)
    for job in stopped { expect renew(job).status() == 404 }
    for job in others { expect renew(job).status() == 200 }
  }
}

// Returns each running job's path, and whether it's listed as stopped.
fn listed_stops() -> List<Text> {
  reply = client("root").get("/jobs/running")
  List.filled_by(reply.int_at("jobs.size"), at => {
    "{reply.text_at("jobs.{at}.path")} {reply.json_at("jobs.{at}.stopped")}"
  })
}

test "a stopped page is retried, and neither another job nor its next claim is stopped" {
  with_settings(["QUIET=0s", "LEASE=2s"], () => {
    id = submit("/docs/slow")
    hung = claim_now("/docs/slow")
    _ = submit("/shop")
    shop = claim_now("/shop")
    expect stop_job("/docs/slow") == 204
    renew_until_later([hung], others: [shop])
    expect waiting_jobs() == ["/docs/slow 1 1"] and running_jobs() == ["/shop 1 0"]
    expect first_error("/jobs/waiting", "jobs") == stop_error
    expect status_of(id) == "waiting" and look_up(id).text_at("job.last_error") == stop_error
    expect report_success(shop) == 204
    expect_stats([("jobs_failed", 1), ("jobs_succeeded", 1)])

    expect stop_job("/docs/slow") == 404
    retried = claim_job()
    job = retried.text_at("id")
    expect retried.text_at("path") == "/docs/slow" and job != hung
    expect report_success(hung) == 404
    var lease_end = time_in(retried, "lease_ends_at")
    for _ in 0..10 {
      wait(500ms)
      renewal = renew(job)
      expect renewal.status() == 200 and time_in(renewal, "lease_ends_at") > lease_end
      lease_end = time_in(renewal, "lease_ends_at")
    }

    expect report_success(job) == 204
    expect status_of(id) == "satisfied"
    expect_stats([("jobs_failed", 1), ("jobs_succeeded", 2)])
  })
}

test "a section is stopped only by its own path, and is split at that first failure" {
  with_settings(["QUIET=0s", "LEASE=2s"], () => {
    for path in ["/docs", "/docs/a", "/docs/slow"] { _ = submit(path) }
    hung = claim_now("/docs")
    expect stop_job("/docs/slow") == 404 and stop_job("/") == 404 and stop_job("/docs") == 204
    renew_until_later([hung])
    expect held_sections() == ["/docs 1 1"] and first_error("/holds", "holds") == stop_error
    expect waiting_jobs() == ["/docs/a 1 0", "/docs/slow 1 0"]
  })
}

test "a stopped page joins the section that it was holding up" {
  with_settings(["QUIET=0s", "LEASE=2s"], () => {
    page = submit("/docs/slow")
    hung = claim_now("/docs/slow")
    section = submit("/docs")
    expect claim_job(by: client("helper")).status() == 204
    expect stop_job("/docs/slow") == 204
    renew_until_later([hung])
    expect waiting_jobs() == ["/docs 2 1"] and running_jobs().is_empty()
    expect report_success(claim_now("/docs")) == 204
    expect [page, section].all(id => status_of(id) == "satisfied")
  })
}

test "only an administrator may stop a job, and its query is read as it is for a hold" {
  with_settings(["QUIET=0s", "LEASE=2s"], () => {
    _ = submit("/café")
    hung = claim_now("/café")
    for name in ["cms", "builder"] { expect stop_job("/caf%C3%A9", by: client(name)) == 403 }
    expect stop_job("/caf%C3%A9", by: anonymous()) == 401
    expect client("root").delete("/jobs/running").status() == 400 and stop_job("/a/../b") == 400
    renew_until_later([], others: [hung])
    expect running_jobs() == ["/café 1 0"]

    expect stop_job("/caf%25C3%25A9/") == 204
    renew_until_later([hung])
    expect waiting_jobs() == ["/café 1 1"]
  })
}

test "a stop survives a crash" {
  with_settings(["QUIET=0s", "LEASE=2s"], () => {
    _ = submit("/docs/slow")
    hung = claim_now("/docs/slow")
    expect stop_job("/docs/slow") == 204
    power_loss()
    start([])
    expect running_jobs() == ["/docs/slow 1 0"]
    renew_until_later([hung])
    expect waiting_jobs() == ["/docs/slow 1 1"]
    expect first_error("/jobs/waiting", "jobs") == stop_error
    expect_stats([("jobs_failed", 1)])
  })
}

test "a stopped job is listed as stopped, even after a crash, but its next claim isn't" {
  with_settings(["QUIET=0s"], () => {
    for path in ["/a", "/b"] { _ = submit(path) }
    jobs = ["/a", "/b"].map(path => claim_now(path))
    expect stop_job("/a") == 204 and listed_stops() == ["/a true", "/b false"]
    kill()
    start([])
    expect listed_stops() == ["/a true", "/b false"]

    expect report_failure(jobs[0]) == 204
    _ = claim_when_quiet("/a")
    expect listed_stops() == ["/a false", "/b false"]
  })
}

test "a job is listed as stopped exactly when its worker is told to stop" (seed: u64) {
  set_time_limit(120s)
  with_settings(["QUIET=0s"], () => {
    var rng = random.new(seed), jobs = Map<Text, Text>()
    for _ in 0..10 {
      path = "/{rng.below(3)}"
      if not jobs.has(path) {
        _ = submit(path)
        jobs[path] = claim_when_quiet(path)
      } else if rng.below(2) == 0 {
        expect stop_job(path) == 204
      } else {
        expect report_success(jobs[path]) is 204 | 404
        _ = submit(path)
        jobs[path] = claim_when_quiet(path)
      }

      expect listed_stops() == jobs.map((own, job) => "{own} {renew(job).status() == 404}").sorted()
    }
  })
}

test "nothing that overlaps a stopped job starts while its worker may still be rebuilding" {
  with_settings(["QUIET=0s"], () => {
    for path in ["/docs", "/docs/a"] { _ = submit(path) }
    (hung, watch) = begin_rebuild()
    next = each("/", "/docs/a")
    _ = submit(next)
    watch.wait_until(10)
    expect watch.lease_end(renew(hung)) == 70

    // The worker may never hear of a refusal, so that frees nothing either.
    for second in [11, 40, 69] {
      watch.wait_until(second)
      expect stop_job("/docs") == 204 and renew(hung).status() == 404
      expect claim_job(by: client("helper")).status() == 204
    }

    watch.wait_until(72)
    expect claim_job(by: client("helper")).text_at("path") == next
    expect_stats([("jobs_failed", 1)])
  })
}

test "a stopped job fails as soon as its own worker reports, whatever the report says" {
  with_settings(["QUIET=0s"], () => {
    ids = ["/docs", "/docs/a"].map(path => submit(path))
    job = claim_now("/docs")
    expect stop_job("/docs") == 204
    expect report_success(job, by: client("helper")) == 404
      and report_failure(job, by: client("helper")) == 404
    expect running_jobs() == ["/docs 2 0"]

    if each(true, false) {
      expect report_success(job) == 404
    } else {
      expect report_failure(job) == 204
    }

    expect held_sections() == ["/docs 1 1"] and first_error("/holds", "holds") == stop_error
    _ = claim_now("/docs/a")
    expect report_success(job) == 404 and report_failure(job) == 404
    expect ids.map(id => status_of(id)) == ["held", "running"]
    expect_stats([("jobs_failed", 1), ("jobs_succeeded", 0)])
  })
}

test "a stop that's repeated with its idempotency key doesn't stop the next claim" {
  with_settings(["QUIET=0s", "LEASE=2s"], () => {
    root = with_key("root", "stop-1")
    _ = submit("/a")
    hung = claim_now("/a")
    expect stop_job("/a", by: root) == 204
    renew_until_later([hung])
    job = claim_now("/a")
    expect stop_job("/a", by: root) == 204
    expect report_success(job) == 204
  })
}

test "if a stop races with a renewal and a success, either the stop or the success is refused" {
  with_settings(["QUIET=0s"], () => {
    id = submit("/a")
    job = claim_now("/a")
    (stop, _, success) = simulate(
      only: [],
      () => tasks.all(() => stop_job("/a"), () => renew(job), () => report_success(job)),
    )

    expect (stop, success) is (204, 404) | (404, 204) and running_jobs().is_empty()
    expect status_of(id) == if stop == 204 { "waiting" } else { "satisfied" }
    expect_stats([("jobs_failed", if stop == 204 { 1 } else { 0 })])
  })
}

test "whatever fails, a stop that was accepted takes effect once, and loses no request" {
  set_time_limit(120s)
  with_settings(["QUIET=0s", "SPLIT_AFTER=1"], () => {
    ids = ["/docs", "/docs/a"].map(path => submit(path))
    job = claim_now("/docs")
    stop = simulate(() => {
      status = stop_job("/docs")
      if status == 204 { _ = report_success(job) }
      status
    })

    // If the stop was lost, the lease's end splits the job.
    move_clock(60s)
    wait(65s)
    expect held_sections() == ["/docs 1 1"] and waiting_jobs() == ["/docs/a 1 0"]
    if stop == 204 { expect first_error("/holds", "holds") == stop_error }
    for path in ["/docs/a", "/docs"] { expect report_success(claim_now(path)) == 204 }
    expect ids.all(id => status_of(id) == "satisfied")
    expect_stats([("requests_satisfied", 2), ("jobs_failed", 1)])
  })
}
