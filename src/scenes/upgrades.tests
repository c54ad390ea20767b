// Opening the data of old versions. upgrade.stet says what each of those lacks.
import server/scenarios { kill, start, wait }
import ../old_versions { Version }
import ./actions {
  claim_now, claim_when_quiet, client, expect_counts, expect_stats, first_error, held_sections,
  look_up, report_failure, report_success, running_jobs, set_cost, status_of, stop_error, stop_job,
  submit, waiting_jobs,
}
import ./old_servers { kill_before_tallies, run_on_data, start_version, with_version }

with scenarios

test "paths that were stored undecoded keep their spelling, and their requests are satisfied" {
  with_version(:before_decoding, [], () => {
    asked = ["/caf%C3%A9", "/100%"].map(path => (path, submit(path)))
    kill_before_tallies()
    start_version(:latest)
    for (path, id) in asked {
      expect look_up(id).text_at("path") == path and status_of(id) == "waiting"
      expect report_success(claim_when_quiet(path)) == 204
      expect status_of(id) == "satisfied"
    }

    expect_stats([("requests_satisfied", 2)])
  })
}

test "requests from before tallies are split like any others, and tallied once" {
  set_time_limit(120s)
  with_version(:latest, ["QUIET=0s"], () => {
    _ = submit("/docs/done")
    expect report_success(claim_now("/docs/done")) == 204
    for path in ["/docs", "/docs/a", "/docs/bad"] { _ = submit(path) }
    for _ in 0..2 { expect report_failure(claim_when_quiet("/docs")) == 204 }
    kill_before_tallies()

    simulate(() => start(["SPLIT_AFTER=3"]))
    start([])
    expect report_failure(claim_when_quiet("/docs")) == 204
    expect held_sections() == ["/docs 1 3"] and waiting_jobs() == ["/docs/a 1 0", "/docs/bad 1 0"]
    expect report_success(claim_now("/docs/a")) == 204
    expect_stats([("requests_satisfied", 2), ("unmerged_cost", 2)])
  })
}

test "a split keeps the savings of requests from before tallies, though their costs have changed since" {
  with_version(:latest, ["QUIET=0s", "SPLIT_AFTER=1"], () => {
    expect set_cost("/docs/b", 10) == 204
    for path in ["/docs", "/docs/b", "/docs/c"] { _ = submit(path) }
    for (path, cost) in [("/docs/a", 7), ("/docs/b", 1), ("/docs/c", 1_000_000_000)] {
      expect set_cost(path, cost) == 204
    }

    kill_before_tallies()

    start([])
    _ = submit("/docs/a")
    expect report_failure(claim_now("/docs")) == 204
    expect report_success(claim_now("/docs/a")) == 204
    expect_stats([("unmerged_cost", 7)])
    for path in ["/docs/b", "/docs/c", "/docs"] { expect report_success(claim_now(path)) == 204 }
    expect_stats([("unmerged_cost", 7 + 1 + 10 + 1)])
  })
}

fn with_first_release(scene: fn()) {
  with_version(:first_release, ["QUIET=0s", "MAX_WAIT=2s", "LEASE=10s"], scene)
}

fn upgrade_first_release(to: Version) {
  kill_before_tallies()
  _ = run_on_data(:drop_shares)
  start_version(to)
}

// Leaves "/" waiting, and counting a request that a job inside it has satisfied.
fn miscount_on_first_release() -> List<Text> {
  var ids = ["/a/x", "/a", "/slow"].map(path => submit(path))
  (section, slow) = (claim_now("/a"), claim_now("/slow"))
  for path in ["/a/x", "/"] { ids.push(submit(path)) }
  expect client("builder").post("/first-release/{section}/failure", "").status() == 204
  wait(2s)
  for job in [claim_now("/a/x"), slow] { expect report_success(job) == 204 }
  expect_stats([("requests_satisfied", 2)])
  ids
}

test "a job that the first release miscounted is put right, and is split as usual" {
  with_first_release(() => {
    ids = miscount_on_first_release()
    upgrade_first_release(to: :latest)
    expect_counts(ids, satisfied: 3)
    expect waiting_jobs() == ["/ 2 1"]
    for _ in 0..4 { expect report_failure(claim_when_quiet("/")) == 204 }
    expect held_sections() == ["/ 1 5"] and waiting_jobs() == ["/a 1 0"]

    for path in ["/a", "/"] { expect report_success(claim_now(path)) == 204 }
    expect ids.all(id => status_of(id) == "satisfied")
    expect_stats([("requests_satisfied", 5), ("unmerged_cost", 5)])
  })
}

test "requests that joined a busy section on the first release go to the job that serves them" {
  with_first_release(() => {
    var ids: List<Text> = [submit("/slow")]
    slow = claim_now("/slow")
    ids.push(submit("/a"))
    section = claim_now("/a")
    for path in ["/a/x", "/", "/a/y", "/b"] { ids.push(submit(path)) }
    upgrade_first_release(to: :latest)
    expect report_failure(section) == 204
    wait(2s)
    for job in [claim_now("/a"), slow] { expect report_success(job) == 204 }
    expect_counts(ids, satisfied: 4)

    _ = claim_now("/")
    expect stop_job("/") == 204
    wait(11s)
    expect held_sections() == ["/ 1 1"] and waiting_jobs() == ["/b 1 0"]
  })
}

test "a job that's stuck on the first release's count ends once the latest version starts" {
  with_first_release(() => {
    ids = miscount_on_first_release()
    upgrade_first_release(to: :before_recount)
    _ = claim_now("/")
    expect stop_job("/") == 204
    wait(12s)
    expect running_jobs() == ["/ 3 1"]

    start_version(:latest)
    wait(5s)
    expect running_jobs().is_empty()
    expect held_sections() == ["/ 1 2"] and first_error("/holds", "holds") == stop_error
    expect_counts(ids, satisfied: 3)
    _ = claim_now("/a")

    stats = client("root").get("/stats").body
    start([])
    expect client("root").get("/stats").body == stats and running_jobs() == ["/a 1 0"]
  })
}

test "whatever fails during the upgrade, the counts are put right once" {
  set_time_limit(120s)
  with_first_release(() => {
    ids = miscount_on_first_release()
    kill_before_tallies()
    simulate(() => start_version(:latest))
    start([])
    expect_counts(ids, satisfied: 3)
  })
}

test "a miscounted job's cost is divided by the costs at the upgrade, and its total stays" {
  with_first_release(() => {
    _ = miscount_on_first_release()
    expect set_cost("/b", 10) == 204
    _ = submit("/b")

    // "/" has 13 for four requests, and one of those is satisfied.
    (cost, unnoticed) = each((10, 1), (4, 7), (1_000_000_000, 1))
    expect set_cost("/b", cost) == 204
    upgrade_first_release(to: :latest)
    expect_stats([("unmerged_cost", 2 + unnoticed)])
    expect report_success(claim_now("/")) == 204
    expect_stats([("unmerged_cost", 2 + 13)])
  })
}

test "an upgrade passes up the shares that were stranded before passing up" {
  with_first_release(() => {
    ids = ["/", "/a"].map(path => submit(path))
    kill_before_tallies()
    _ = run_on_data(:strand_share)
    start_version(:latest)
    expect_counts(ids, satisfied: 0)
    kill()
    expect run_on_data(:count_shares) == "0\n"
  })
}
