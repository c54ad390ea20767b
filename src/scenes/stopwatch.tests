// The tests of leases count whole seconds from their first claim.
import server/scenarios { Reply, wait }
import ./actions { claim_job, client, time_in }

pub data Stopwatch { began: Moment }

// Claims the only job. Returns its id, and a stopwatch that began with it.
pub fn begin_rebuild() -> (Text, Stopwatch) {
  job = claim_job().text_at("id")
  (job, Stopwatch { began: time_in(client("root").get("/jobs/running"), "jobs.0.started_at") })
}

// `wait` drops any part of a millisecond, so this adds one.
pub fn Stopwatch.wait_until(self, seconds: Int) { wait(@began + 1s * seconds + 1ms - Clock.now()) }

pub fn Stopwatch.lease_end(self, reply: Reply) -> Int {
  expect reply.status() == 200
  (time_in(reply, "lease_ends_at") - @began).seconds()
}
