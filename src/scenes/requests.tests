// A request waits in a job, which a worker claims and which then satisfies it.
import server/scenarios { kill, move_clock, start, wait }
import ../main { with_server, with_settings }
import ./actions {
  claim_job, claim_when_quiet, expect_stats, look_up, post_path, report_success, running_jobs,
  status_of, submit, waiting_jobs, with_key,
}

with scenarios

test "a request is saved once for each idempotency key, and survives a crash" {
  with_server(() => {
    cms = with_key("cms", "edit-1")
    first = post_path(cms, "/docs/intro/")
    expect first.status() == 201 and first.text_at("path") == "/docs/intro"

    kill()
    start([])
    expect post_path(cms, "/docs/intro/").text_at("id") == first.text_at("id")
  })
}

test "an idempotency key is for one request of one application" {
  with_settings(["QUIET=0s", "LEASE=10m"], () => {
    (cms, shop) = (with_key("cms", "k"), with_key("shop", "k"))
    (first, again) = (post_path(cms, "/a"), post_path(cms, "/a"))
    expect first.status() == 201 and again.status() == 201
    expect again.text_at("id") == first.text_at("id")
    expect post_path(cms, "/b").status() == 409

    other = post_path(shop, "/a")
    expect other.status() == 201 and other.text_at("id") != first.text_at("id")
    expect_stats([("requests_received", 2)])
    expect waiting_jobs() == ["/a 2 0"] and running_jobs().is_empty()
  })
}

test "a request shows the job that it's waiting for" {
  with_server(() => {
    _ = submit("/docs")
    reply = look_up(submit("/docs/intro"))
    expect reply.text_at("status") == "waiting" and reply.text_at("job.path") == "/docs"
    expect reply.is_time_near("job.ready_at", 5s) and reply.is_time_near("job.deadline", 60s)
  })
}

test "a worker claims a job once it's quiet, and only earlier requests are in it" {
  with_server(() => {
    early = submit("/docs")
    expect claim_job().status() == 204
    wait(5s)
    expect claim_job().text_at("path") == "/docs"
    late = submit("/docs")
    expect status_of(early) == "running"
    expect status_of(late) == "waiting"
  })
}

test "a job is still offered after the clock is set back, by a little or a lot" {
  with_server(() => {
    _ = submit("/docs")
    move_clock(each(-30s, -1h))
    wait(60s)
    expect claim_job().text_at("path") == "/docs"
  })
}

test "a job satisfies the requests that it covers and that came before its start" {
  with_server(() => {
    (section, page) = (submit("/docs"), submit("/docs/intro"))
    wait(1s)
    neighbor = submit("/docs2")
    job = claim_when_quiet("/docs")
    move_clock(-30s)  // The order of events counts, and not their times.
    late = submit("/docs/intro")
    expect report_success(job) == 204
    expect [section, page].all(id => status_of(id) == "satisfied")
    expect [neighbor, late].all(id => status_of(id) == "waiting")
  })
}

test "a request goes on showing the first job that satisfied it" {
  with_server(() => {
    id = submit("/docs/a")
    expect report_success(claim_when_quiet("/docs/a")) == 204
    first = look_up(id).body
    for path in ["/", "/docs/a"] {
      _ = submit(path)
      expect report_success(claim_when_quiet(path)) == 204
      expect look_up(id).body == first
    }
  })
}
