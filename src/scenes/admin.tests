// An administrator sets costs, lists the queue and reads the stats.
import server/scenarios { kill, start, wait }
import ../main { with_server, with_settings }
import ./actions {
  claim_now, claim_when_quiet, client, expect_counts, expect_stats, forget_cost, listed, look_up,
  renew, report_failure, report_success, set_cost, submit,
}

with scenarios

test "an administrator's costs decide when siblings are promoted" {
  with_server(() => {
    expect set_cost("/docs", 0) == 400 and set_cost("docs", 2) == 400
    expect set_cost("/docs", 2) == 204 and set_cost("/blog", 2) == 204
    expect forget_cost("/blog") == 204
    expect client("root").get("/costs").json_at("costs") == `[{"path":"/docs","cost":2}]`
    for page in ["a", "b", "c"] {
      expect look_up(submit("/blog/{page}")).text_at("job.path") == "/blog/{page}"
      expect look_up(submit("/docs/{page}")).text_at("job.path")
        == if page == "c" { "/docs" } else { "/docs/{page}" }
    }
  })
}

test "a cost is a whole number up to 1,000,000,000, and forgetting one that isn't set does nothing" {
  with_settings(["QUIET=0s", "LEASE=10m"], () => {
    root = client("root")
    expect set_cost("/a", 1_000_000_000) == 204 and set_cost("/a", 1_000_000_001) == 400
    expect root.put("/costs", `{"path":"/a","cost":1.5}`).status() == 400
    expect forget_cost("/b") == 204
    expect root.get("/costs").json_at("costs") == `[{"path":"/a","cost":1000000000}]`
  })
}

test "the queue is listed in pages" {
  with_server(() => {
    for path in ["/a", "/b", "/c"] { _ = submit(path) }
    first = client("root").get("/jobs/waiting?limit=2")
    rest = client("root").get("/jobs/waiting?from={first.text_at("next")}")
    expect first.int_at("jobs.size") == 2
    expect rest.int_at("jobs.size") == 1 and rest.text_at("jobs.0.path") == "/c"
  })
}

test "the costs and the running jobs are listed 50 at a time, or up to 200" {
  with_settings(["QUIET=0s", "LEASE=10m"], () => {
    root = client("root")
    paths = List.filled_by(51, number => "/p{number.zero_pad(2)}")
    for path in paths {
      expect set_cost(path, 2) == 204
      _ = submit(path)
      _ = claim_now(path)
    }

    for (route, name) in [("/costs", "costs"), ("/jobs/running", "jobs")] {
      expect listed(route, name, ["path"]) == paths[..50]
      rest = "{route}?from={root.get(route).text_at("next")}"
      expect listed(rest, name, ["path"]) == ["/p50"] and not root.get(rest).contains(`"next"`)
      expect listed("{route}?limit=200", name, ["path"]) == paths
      for limit in [0, 201] { expect root.get("{route}?limit={limit}").status() == 400 }
    }
  })
}

test "an administrator sees the queue, and the work that was saved" {
  with_server(() => {
    root = client("root")
    expect set_cost("/docs", 2) == 204
    for path in ["/docs/a", "/docs/a", "/docs/b", "/docs/c", "/docs"] { _ = submit(path) }
    failed = claim_when_quiet("/docs")
    expect root.get("/jobs/running").text_at("jobs.0.worker") == "builder"
    expect report_failure(failed, "out of memory") == 204
    expect root.get("/jobs/waiting").text_at("jobs.0.last_error") == "out of memory"
    expect report_success(claim_when_quiet("/docs")) == 204
    _ = submit("/blog")

    expect_stats([
      ("requests_received", 6),
      ("requests_satisfied", 5),
      ("jobs_waiting", 1),
      ("jobs_running", 0),
      ("jobs_succeeded", 1),
      ("jobs_failed", 1),
      ("jobs_saved", 4),
      ("unmerged_cost", 6),
      ("merged_cost", 2),
      ("cost_saved", 4),
    ])
  })
}

test "the savings take a request's cost when it arrived, and a job's when it ended" {
  with_settings(["QUIET=0s", "LEASE=10m"], () => {
    expect set_cost("/a", 2) == 204
    for _ in 0..2 { _ = submit("/a") }
    job = claim_now("/a")
    expect set_cost("/a", 9) == 204 and report_success(job) == 204
    expect_stats([("jobs_saved", 1), ("unmerged_cost", 4), ("merged_cost", 9), ("cost_saved", -5)])
  })
}

test "the counts are right when a job fails inside a busy section, with a page waiting inside it" {
  with_server(() => {
    var ids = ["/a/x", "/a", "/slow"].map(path => submit(path))
    failed = claim_when_quiet("/a")
    _ = claim_when_quiet("/slow")
    for path in ["/a/x", "/", "/a/y", "/b"] { ids.push(submit(path)) }
    expect report_failure(failed) == 204
    expect report_success(claim_when_quiet("/a")) == 204
    expect_counts(ids, satisfied: 4)
  })
}

test "the counts are right when pages are promoted inside a busy section, across a restart" {
  with_server(() => {
    var ids: List<Text> = [submit("/slow")]
    slow = claim_when_quiet("/slow")
    for path in ["/a/x", "/a/y", "/", "/a/z", "/b"] { ids.push(submit(path)) }
    expect client("root").get("/jobs/waiting").int_at("jobs.0.requests") == 3

    kill()
    start([])
    expect set_cost("/a", 1) == 204
    wait(30s)
    _ = renew(slow)
    wait(25s)
    expect report_success(claim_when_quiet("/a")) == 204
    expect_counts(ids, satisfied: 3)
  })
}
