// A worker reports that its job failed.
import server/scenarios
import ../main { with_server, with_settings }
import ./actions {
  claim_now, claim_when_quiet, client, expect_stats, look_up, report_failure, report_success,
  running_jobs, status_of, submit,
}

with scenarios

test "a failed job satisfies nothing, and is tried again under a new id" {
  with_server(() => {
    id = submit("/docs")
    first = claim_when_quiet("/docs")
    expect report_failure(first, by: client("helper")) == 404
    expect report_failure(first) == 204
    expect status_of(id) == "waiting" and look_up(id).int_at("job.failures") == 1

    second = claim_when_quiet("/docs")
    expect report_success(first) == 404
    expect report_success(second) == 204
    expect status_of(id) == "satisfied"
  })
}

test "a request shows its job's last error while it's waiting or running, if there is one" {
  with_server(() => {
    id = submit("/docs")
    job = claim_when_quiet("/docs")
    expect not look_up(id).contains("last_error")
    expect report_failure(job) == 204
    expect status_of(id) == "waiting" and look_up(id).text_at("job.last_error") == "bad template"
    retried = claim_when_quiet("/docs")
    expect status_of(id) == "running" and look_up(id).text_at("job.last_error") == "bad template"
    expect report_success(retried) == 204
    expect not look_up(id).contains("last_error")
  })
}

test "a failure is recorded however long its error is, or if that's empty" {
  with_server(() => {
    ids = ["/a", "/b", "/c", "/d"].map(path => submit(path))
    jobs = ["/a", "/b", "/c", "/d"].map(path => claim_when_quiet(path))
    expect client("builder").post("/jobs/{jobs[0]}/failure", `{}`).status() == 400
    for at, (given, kept) in [
      ("x".repeat(1_000), "x".repeat(1_000)),
      ("x".repeat(15_000), "x".repeat(1_000)),
      ("x".repeat(999) + "é!", "x".repeat(999)),
      ("", "the worker gave no reason"),
    ] {
      expect report_failure(jobs[at], given) == 204
      expect look_up(ids[at]).text_at("job.last_error") == kept
    }

    expect_stats([("jobs_failed", 4)])
  })
}

test "an error has to be valid Unicode, and keeps its line breaks and tabs" {
  with_settings(["QUIET=0s", "LEASE=10m"], () => {
    id = submit("/a")
    job = claim_now("/a")
    expect client("builder").post("/jobs/{job}/failure", `{"error":"\ud83d"}`).status() == 400
    expect status_of(id) == "running"
    expect_stats([("jobs_failed", 0)])

    expect report_failure(job, "one\n\ttwo") == 204
    expect look_up(id).text_at("job.last_error") == "one\n\ttwo"
  })
}

// Even if it's all escaped, this fits in a body.
type ShortText = Text where it.size <= 2_000

// The padding puts the limit at each place in the text's first characters.
test "a failure ends its job whatever its error is, and as much of that is kept as fits" (
  text: ShortText,
) {
  set_time_limit(120s)
  with_settings(["QUIET=0s"], () => {
    for padding in [0, 995, 996, 997, 998, 999, 1_000] {
      id = submit("/{padding}")
      error = "x".repeat(padding) + text
      expect report_failure(claim_now("/{padding}"), error) == 204 and running_jobs().is_empty()

      var kept = ""
      for char in error.chars {
        if kept.size + char.utf8_size() > 1_000 { break }
        kept.push_char(char)
      }

      expect look_up(id).text_at("job.last_error")
        == if error == "" { "the worker gave no reason" } else { kept }
    }
  })
}

test "a failure's body may have 16,384 bytes, and no more" {
  with_server(() => {
    _ = submit("/a")
    job = claim_when_quiet("/a")
    longest = "x".repeat(16_384 - `{"error":""}`.size)
    expect report_failure(job, "{longest}x") == 413 and report_failure(job, longest) == 204
  })
}
