// How long jobs wait, how long a worker may hold one, how soon one that fails is split, and how
// many there may be.
import settings

pub data Timing {
  quiet: Duration = 5s,
  max_wait: Duration = 60s,
  lease: Duration = 60s,
  max_run: Duration = 1h,
  split_after: Int = 5,
  // One change may have to merge every job, and other writers wait for it. Only tests change these.
  max_jobs: Int = 10_000,
  spare_jobs: Int = 100,
}

pub fn Timing.from_settings() -> Timing {
  usual = Timing {}
  lease = settings.duration("LEASE") else usual.lease
  if lease < 1s { fail settings.invalid("LEASE", "must be at least 1s") }
  max_run = settings.duration("MAX_RUN") else usual.max_run
  if max_run < 1s { fail settings.invalid("MAX_RUN", "must be at least 1s") }
  Timing {
    quiet: settings.duration("QUIET") else usual.quiet,
    max_wait: settings.duration("MAX_WAIT") else usual.max_wait,
    lease,
    max_run,
    split_after: settings.int("SPLIT_AFTER", min: 1) else usual.split_after,
  }
}

// However often its worker renews, a rebuild that started then has to end by this time.
pub fn Timing.time_limit(self, started_at: Moment) -> Moment { started_at + @max_run }

// Returns the end of a lease that's given now, for a rebuild that started then.
pub fn Timing.lease_end(self, started_at: Moment, now: Moment) -> Moment {
  min(now + @lease, @time_limit(started_at))
}

// A job is ready at the end of its quiet spell, which edits can put off until its deadline.
pub data Schedule { ready_at: Moment, deadline: Moment } where ready_at <= deadline

pub fn Timing.for_request(self, now: Moment) -> Schedule {
  claim result.deadline == now + @max_wait

  deadline = now + @max_wait
  Schedule { ready_at: min(now + @quiet, deadline), deadline }
}

// The wait doubles with each failure. The job has had its quiet spell, so edits can't put it off.
pub fn Timing.for_retry(self, failures: Int, now: Moment) -> Schedule {
  claim result.deadline <= now + @max_wait

  var delay = 1s
  for _ in 1..failures {
    if delay >= @max_wait { break }
    delay = delay * 2
  }

  retry_at = now + min(delay, @max_wait)
  Schedule { ready_at: retry_at, deadline: retry_at }
}

// The job is ready now, and edits can't put it off.
pub fn Schedule.at_once(now: Moment) -> Schedule { Schedule { ready_at: now, deadline: now } }

// One job that does the work of two waits until both are quiet, but misses neither's deadline.
pub fn Schedule.merged_with(self, other: Schedule) -> Schedule {
  claim result.ready_at <= @deadline and result.ready_at <= other.deadline

  deadline = min(@deadline, other.deadline)
  Schedule { ready_at: min(max(@ready_at, other.ready_at), deadline), deadline }
}
