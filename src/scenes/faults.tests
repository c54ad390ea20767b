// Crashes, disk faults and lost replies. Those that meet a split, a stop or an upgrade are with
// those subjects.
import tasks
import server/scenarios { Reply, checkpoint, move_clock, set_disk_fault, wait }
import ../main { with_server }
import ./actions {
  claim_job, claim_when_quiet, client, expect_stats, post_path, report_success, set_cost, status_of,
  submit, with_key,
}

with scenarios

fn post_page(number: Int) -> Reply {
  post_path(with_key("cms", "edit-{number}"), "/docs/{number}")
}

// `simulate` runs this with a crash, a power loss, a full disk or a failed sync at each write.
test "whatever fails, an accepted request is kept, and a retry doesn't count it twice" {
  set_time_limit(120s)
  with_server(() => {
    expect set_cost("/docs", 2) == 204
    replies = simulate(() => tasks.map_index(3, i => post_page(i)))
    for reply in replies {
      if reply.end is :status(201) { expect status_of(reply.text_at("id")) == "waiting" }
    }

    ids = tasks.map_index(3, i => post_page(i).text_at("id"))
    wait(55s)  // A fault may set the clock back, which stretches the quiet spell.
    expect report_success(claim_when_quiet("/docs")) == 204
    expect ids.all(id => status_of(id) == "satisfied")
    expect_stats([("requests_satisfied", 3)])
  })
}

test "whatever fails, a job that was handed out isn't handed out again while its lease lasts" {
  set_time_limit(120s)
  with_server(() => {
    _ = submit("/docs")
    wait(5s)
    began = checkpoint().at
    first = simulate(() => claim_job())
    second = claim_job(by: client("helper"))
    if first.end is :status(200) and checkpoint().at - began < 60_000 {
      expect second.status() == 204
    }
  })
}

// Checks a job for "/docs" whose report of success met with faults.
fn expect_satisfied_once(id: Str, report: Int?) {
  if report == 204 { expect status_of(id) == "satisfied" }

  // A report that was cut off may still be on its way to the disk, so this waits before it looks.
  move_clock(60s)
  wait(5s)
  if status_of(id) != "satisfied" {
    retried = claim_job()
    expect retried.text_at("path") == "/docs"
    expect report_success(retried.text_at("id")) == 204
  }

  expect status_of(id) == "satisfied"
  expect_stats([("jobs_succeeded", 1)])
}

test "whatever fails, a reported job either satisfies its request or is tried again" {
  set_time_limit(120s)
  with_server(() => {
    id = submit("/docs")
    job = claim_when_quiet("/docs")
    expect_satisfied_once(id, simulate(() => report_success(job)))
  })
}

test "a report counts once if its connection is lost while it's being saved" {
  with_server(() => {
    id = submit("/docs")
    job = claim_when_quiet("/docs")
    set_disk_fault(:slow(2s))
    report = report_success(job, by: client("builder").with_timeout(500ms))
    expect report is none and status_of(id) == "running"

    set_disk_fault(:ok)
    expect_satisfied_once(id, report)
    expect_stats([("jobs_failed", 0)])
  })
}
