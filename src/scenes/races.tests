// Several callers act at once. The races with a split or a stop are with those subjects.
import random
import tasks
import server/scenarios { Reply, move_clock, start, wait }
import ../main { with_server }
import ../days/plain_queue { contains, overlap }
import ./actions {
  claim_job, client, look_up, renew, report_failure, report_success, status_of, submit, time_in,
}

with scenarios

test "when two workers claim overlapping jobs at once, only one gets a job" {
  with_server(() => {
    for path in ["/docs/a", "/docs"] { _ = submit(path) }
    wait(5s)
    names = ["builder", "helper"]
    statuses =
      simulate(only: [], () => tasks.map_index(2, i => claim_job(by: client(names[i])).status()))
    expect statuses.sorted() == [200, 204]
  })
}

test "a request that races with a claim is satisfied only if that job has it" {
  with_server(() => {
    _ = submit("/docs")
    move_clock(60s)
    (id, job) = simulate(only: [], () => tasks.all(() => submit("/docs/a"), () => claim_job()))
    expect report_success(job.text_at("id")) == 204
    expect status_of(id) == if job.int_at("requests") == 2 { "satisfied" } else { "waiting" }
  })
}

// A stretch of time in which a worker had been told that a job was its own.
data Shift { path: Text, from: Moment, until: Moment, has_succeeded: Bool = false }

// Works on a job for a while, perhaps past its lease, and then reports or falls silent.
fn work_on(job: Reply, worker: Str, edit rng: random.Rng) -> Shift {
  (id, from) = (job.text_at("id"), Clock.now())
  var lease_end = time_in(job, "lease_ends_at")
  for _ in 0..rng.below(3) {
    wait([3s, 41s, 67s][rng.below(3)])
    is_in_time = Clock.now() < lease_end
    renewal = renew(id, by: client(worker))
    expect renewal.status() == if is_in_time { 200 } else { 404 }
    if is_in_time { lease_end = time_in(renewal, "lease_ends_at") }
  }

  wait([3s, 67s][rng.below(2)])
  shift = Shift { path: job.text_at("path"), from, until: min(Clock.now(), lease_end) }
  has_lease = Clock.now() < lease_end
  if rng.below(4) == 0 { return Shift { ..shift, until: lease_end } }

  has_succeeded = rng.below(3) > 0
  status = if has_succeeded {
    report_success(id, by: client(worker))
  } else {
    report_failure(id, by: client(worker))
  }

  expect status == if has_lease { 204 } else { 404 }
  Shift { ..shift, has_succeeded: has_succeeded and has_lease }
}

fn work(worker: Str, seed: u64) -> List<Shift> {
  var rng = random.new(seed), shifts = List<Shift>()
  for _ in 0..6 {
    wait(7s)
    job = claim_job(by: client(worker))
    if job.status() == 200 { shifts.push(work_on(job, worker, edit rng)) }
  }

  shifts
}

// Returns the requests' ids.
fn edit_site(seed: u64) -> List<Text> {
  var rng = random.new(seed), ids = List<Text>()
  for _ in 0..12 {
    ids.push(submit(["/a", "/a/x", "/a/x/1", "/a/y", "/b", "/b/x"][rng.below(6)]))
    wait([1s, 20s][rng.below(2)])
  }

  ids
}

// This judges by what the callers are told, and not by what the server saves. Two of the workers
// share a token, as two processes on one machine would.
test "workers who act at once never hold overlapping jobs, and only their successes count" (
  seed: u64,
) {
  set_time_limit(120s)
  with_server(() => {
    max_run = each(1h, 65s)
    start(["MAX_RUN={max_run}", "SPLIT_AFTER={each(1, 5)}"])
    names = ["builder", "builder", "helper"]
    (ids, by_worker) = tasks.all(
      () => edit_site(seed),
      () => tasks.map_index(3, i => work(names[i], seed +% u64(i + 1))),
    )

    shifts = by_worker.flat_map(own => own)
    expect not shifts.is_empty()
    for at, one in shifts {
      expect one.until - one.from <= max_run
      for other in shifts[..at] {
        expect not overlap(one.path, other.path)
          or one.until <= other.from
          or other.until <= one.from
      }
    }

    successes = shifts.filter(shift => shift.has_succeeded)
    requests = ids.map(id => look_up(id))
    satisfied = requests.filter(request => request.text_at("status") == "satisfied")
    for request in satisfied {
      expect successes.any(shift => {
        contains(shift.path, request.text_at("path"))
          and time_in(request, "arrived_at") <= shift.from
      })
    }

    stats = client("root").get("/stats")
    expect stats.int_at("requests_satisfied") == satisfied.size
    expect stats.int_at("jobs_succeeded") == successes.size
  })
}
