// A section that keeps failing is split, and then held.
import tasks
import server/scenarios { kill, move_clock, start, wait }
import ../main { with_settings }
import ./actions {
  claim_job, claim_now, claim_when_quiet, client, end_hold, expect_stats, held_sections, listed,
  look_up, report_failure, report_success, set_cost, status_of, submit, waiting_jobs,
}
import ./old_servers { run_on_data, with_version }

with scenarios

test "good pages get past a broken one, and their section's hold outlasts a crash" {
  with_settings(["QUIET=0s", "SPLIT_AFTER=2"], () => {
    ids = ["/docs/bad", "/docs", "/docs/a", "/docs/a"].map(path => submit(path))
    expect report_failure(claim_now("/docs")) == 204
    for id in ids {
      reply = look_up(id)
      expect reply.text_at("status") == "waiting" and reply.text_at("job.path") == "/docs"
      expect reply.int_at("job.failures") == 1 and reply.text_at("job.last_error") == "bad template"
    }

    expect report_failure(claim_when_quiet("/docs")) == 204
    expect waiting_jobs() == ["/docs/a 2 0", "/docs/bad 1 0"]
    expect not client("root").get("/jobs/waiting").contains("last_error")
    expect status_of(ids[1]) == "held"
    expect look_up(ids[1]).json_at("job")
      == `{"path":"/docs","failures":2,"last_error":"bad template"}`
    expect client("root").get("/holds").json_at("holds")
      == `[{"path":"/docs","requests":1,"failures":2,"last_error":"bad template"}]`

    expect report_success(claim_now("/docs/a")) == 204
    expect ids[2..].all(id => status_of(id) == "satisfied")
    for _ in 0..2 { expect report_failure(claim_when_quiet("/docs/bad")) == 204 }
    expect waiting_jobs() == ["/docs/bad 1 2"] and held_sections() == ["/docs 1 2"]
    expect_stats([
      ("requests_satisfied", 2),
      ("jobs_waiting", 1),
      ("jobs_failed", 4),
      ("jobs_saved", 1),
      ("sections_held", 1),
    ])

    kill()
    start([])
    expect status_of(submit("/docs")) == "held" and held_sections() == ["/docs 2 2"]
    wait(2s)
    _ = submit("/docs/new")
    (bad, new) = (claim_now("/docs/bad"), claim_now("/docs/new"))
    expect report_success(bad) == 204
    expect held_sections().is_empty() and waiting_jobs() == ["/docs 2 2"]
    expect claim_job().status() == 204
    expect report_success(new) == 204
    expect report_success(claim_now("/docs")) == 204
    expect_stats([("requests_satisfied", 6), ("jobs_succeeded", 4), ("jobs_saved", 2)])
  })
}

test "a job is split as soon as it reaches its time limit" {
  with_settings(["QUIET=0s", "MAX_RUN=2s"], () => {
    for path in ["/docs", "/docs/a"] { _ = submit(path) }
    _ = claim_now("/docs")
    wait(2100ms)
    expect held_sections() == ["/docs 1 1"]
    expect client("root").get("/holds").text_at("holds.0.last_error")
      == "the rebuild reached its time limit"
    _ = claim_now("/docs/a")
  })
}

test "a job within its time limit is split at its fifth failure, whatever its worker says" {
  with_settings(["QUIET=0s", "LEASE=2s"], () => {
    for path in ["/docs", "/docs/a"] { _ = submit(path) }
    _ = claim_now("/docs")
    wait(2100ms)
    for failures in 1..5 {
      expect waiting_jobs() == ["/docs 2 {failures}"] and held_sections().is_empty()
      wait(8s)
      expect report_failure(claim_now("/docs"), "the rebuild reached its time limit") == 204
    }

    expect held_sections() == ["/docs 1 5"]
  })
}

test "a job isn't split while one is waiting above it" {
  with_settings(["QUIET=0s", "SPLIT_AFTER=1"], () => {
    for path in ["/docs", "/docs/a"] { _ = submit(path) }
    job = claim_now("/docs")
    _ = submit("/")
    expect report_failure(job) == 204
    expect waiting_jobs() == ["/ 3 1"] and held_sections().is_empty()
  })
}

test "a split takes in what came during the rebuild, and a section above takes over its hold" {
  with_settings(["QUIET=0s", "SPLIT_AFTER=1"], () => {
    var ids = ["/docs", "/docs/a"].map(path => submit(path))
    job = claim_now("/docs")
    for path in ["/docs", "/docs/b"] { ids.push(submit(path)) }
    expect report_failure(job) == 204
    expect held_sections() == ["/docs 2 1"] and waiting_jobs() == ["/docs/a 1 0", "/docs/b 1 0"]
    ids.push(submit("/"))
    expect held_sections() == ["/docs 2 1"] and waiting_jobs() == ["/ 3 0"]

    site = claim_job()
    expect site.text_at("path") == "/" and site.int_at("requests") == 5
    expect ids.all(id => status_of(id) == "running") and held_sections().is_empty()
    expect report_success(site.text_at("id")) == 204
    expect ids.all(id => status_of(id) == "satisfied")
  })
}

test "a released section is split in turn, and both holds end with its last page" {
  with_settings(["QUIET=0s", "SPLIT_AFTER=1"], () => {
    expect set_cost("/docs", 2) == 204
    for path in ["/", "/docs/a", "/docs/b", "/docs/bad", "/shop", "/shop/x"] { _ = submit(path) }
    expect report_failure(claim_now("/")) == 204
    expect held_sections() == ["/ 1 1"] and waiting_jobs() == ["/docs 3 0", "/shop 2 0"]
    docs = claim_now("/docs")
    expect report_success(claim_now("/shop")) == 204
    expect report_failure(docs) == 204
    expect waiting_jobs() == ["/docs/a 1 0", "/docs/b 1 0", "/docs/bad 1 0"]
    for path in ["/docs/a", "/docs/b", "/docs/bad"] {
      expect held_sections() == ["/ 1 1", "/docs 0 1"]
      expect report_success(claim_now(path)) == 204
    }

    expect held_sections().is_empty() and waiting_jobs() == ["/ 1 1"]
  })
}

test "a hold keeps promotions back until an administrator ends it" {
  with_settings(["QUIET=0s", "SPLIT_AFTER=1"], () => {
    expect set_cost("/docs", 2) == 204 and set_cost("/", 3) == 204
    for path in ["/docs/a", "/docs/b", "/docs/c"] { _ = submit(path) }
    expect report_failure(claim_now("/docs")) == 204
    expect waiting_jobs().size == 3 and held_sections() == ["/docs 0 1"]
    for path in ["/w", "/x", "/y", "/z"] { _ = submit(path) }
    expect waiting_jobs().size == 7
    for other in [client("cms"), client("builder")] {
      expect other.get("/holds").status() == 403 and end_hold("/docs", by: other) == 403
    }

    expect end_hold("/docs") == 204 and waiting_jobs() == ["/ 7 0"]
    expect end_hold("/docs") == 404
  })
}

test "holds are listed in pages, and the query that ends one is read as it is for a cost" {
  with_settings(["QUIET=0s", "SPLIT_AFTER=1"], () => {
    for section in ["/café", "/a+b", "/a b"] {
      for path in [section, "{section}/page"] { _ = submit(path) }
    }

    for job in ["/café", "/a+b", "/a b"].map(section => claim_when_quiet(section)) {
      expect report_failure(job) == 204
    }

    expect listed("/holds?limit=2", "holds") == ["/a b 1 1", "/a+b 1 1"]
    next = client("root").get("/holds?limit=2").text_at("next")
    expect listed("/holds?from={next}", "holds") == ["/café 1 1"]

    expect end_hold("/a%252Fb") == 400 and end_hold("/") == 404 and end_hold("/a+b/page") == 404
    expect end_hold("/a+b") == 204 and end_hold("/caf%25C3%25A9/") == 204
    expect held_sections() == ["/a+b 1 1"]
  })
}

test "a large job's tallies are all swept away after its success, and later ones stay" {
  set_time_limit(120s)
  with_version(:latest, [], () => {
    _ = submit("/docs")
    _ = tasks.map_index(1_100, 32, number => submit("/docs/{number}"))
    job = claim_when_quiet("/docs")
    _ = submit("/docs/999")
    expect report_success(job) == 204
    wait(1s)
    kill()
    expect run_on_data(:count_tallies) == "1\n"
  })
}

test "requests that race with a split, or with the end of its hold, are each counted once" {
  with_settings(["QUIET=0s", "SPLIT_AFTER=1"], () => {
    var ids = ["/docs", "/docs/a"].map(path => submit(path))
    job = claim_now("/docs")
    during = simulate(
      only: [],
      () => tasks.all(
        () => ["/docs", "/docs/b"].map(path => submit(path)),
        () => report_failure(job),
      ),
    )
    ids.extend(during.0)
    expect during.1 == 204
    expect held_sections() == ["/docs 2 1"] and waiting_jobs() == ["/docs/a 1 0", "/docs/b 1 0"]

    pages = [claim_now("/docs/a"), claim_now("/docs/b")]
    (id, ended, reports) = tasks.all(
      () => submit("/docs"),
      () => end_hold("/docs"),
      () => tasks.map_index(2, at => report_success(pages[at])),
    )
    expect ended is 204 | 404 and reports.all(status => status == 204)
    expect held_sections().is_empty() and waiting_jobs() == ["/docs 3 1"]
    expect report_success(claim_now("/docs")) == 204
    expect (ids + [id]).all(each_id => status_of(each_id) == "satisfied")
    expect_stats([("requests_satisfied", 5), ("jobs_saved", 2)])
  })
}

test "whatever fails, a split is made once and loses no request" {
  set_time_limit(120s)
  with_settings(["QUIET=0s", "SPLIT_AFTER=1"], () => {
    ids = ["/docs", "/docs/a"].map(path => submit(path))
    job = claim_now("/docs")
    report = simulate(() => report_failure(job))
    if report == 204 { expect status_of(ids[0]) == "held" }

    // If the report was lost, the lease's end splits the job.
    move_clock(60s)
    wait(65s)
    expect held_sections() == ["/docs 1 1"] and waiting_jobs() == ["/docs/a 1 0"]
    for path in ["/docs/a", "/docs"] { expect report_success(claim_now(path)) == 204 }
    expect ids.all(id => status_of(id) == "satisfied")
    expect_stats([("requests_satisfied", 2), ("jobs_failed", 1)])
  })
}
