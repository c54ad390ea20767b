// A slow, plain version of the waiting jobs and holds, written from NOTES.md and README.md. It
// shares no code with the queue, and after each event it looks over the whole site for merges that
// are due.

pub const quiet = 5s
pub const max_wait = 60s

fn names(path: Str) -> List<Str> { path.split('/').filter(name => name != "") }

pub fn contains(section: Str, path: Str) -> Bool {
  (outer, inner) = (names(section), names(path))
  outer.size <= inner.size and outer[..] == inner[..outer.size]
}

pub fn is_inside(section: Str, path: Str) -> Bool { section != path and contains(section, path) }

pub fn overlap(one: Str, other: Str) -> Bool { contains(one, other) or contains(other, one) }

pub data Job { path: Text, ready_at: Moment, deadline: Moment, failures: Int }

// The job is quiet when its last part is, and is due when its first part is.
fn merged(path: Str, parts: [Job]) -> Job {
  var job = Job { ..parts[0], path }
  for part in parts {
    job.ready_at = max(job.ready_at, part.ready_at)
    job.deadline = min(job.deadline, part.deadline)
    job.failures = max(job.failures, part.failures)
  }

  Job { ..job, ready_at: min(job.ready_at, job.deadline) }
}

type Status = queued | running | satisfied
data Request { path: Text, status: Status = :queued }

// `released` has the numbers of the requests that its split released.
pub data Hold { path: Text, failures: Int, released: List<Int> }

pub type PlainQueue {
  pub max_jobs: Int = 10_000,
  pub spare_jobs: Int = 100,
  pub readonly waiting: List<Job> = [],
  pub readonly costs: Map<Text, Int> = Map(),
  pub readonly holds: List<Hold> = [],
  running: List<Job> = [],
  stopped: List<Text> = [],
  requests: List<Request> = [],
}

pub fn PlainQueue.new() -> PlainQueue { PlainQueue {} }

pub fn PlainQueue.cost(self, path: Str) -> Int { @costs.get(path) else 1 }

fn PlainQueue.should_be_one_job(self, section: Str) -> Bool {
  if @waiting.any(job => job.path == section) { return true }
  if @holds.any(hold => contains(section, hold.path)) { return false }
  cost = @costs.get(section) else return false
  siblings = @waiting.filter(job => {
    contains(section, job.path) and names(job.path).size == names(section).size + 1
  })

  siblings.size >= 2 and cost < siblings.sum(job => @cost(job.path))
}

fn PlainQueue.take_all(edit self, section: Str) -> Job {
  job = merged(section, @waiting.filter(job => contains(section, job.path)))
  @waiting.retain(other => not contains(section, other.path))
  job
}

fn PlainQueue.make_due_merges(edit self) {
  sections = @costs.keys() + @waiting.map(job => job.path)
  for section in sections.sorted_by(section => -section.size) {
    if @should_be_one_job(section) and not @running.any(job => is_inside(section, job.path)) {
      job = @take_all(section)
      @waiting.push(job)
    }
  }
}

fn PlainQueue.add(edit self, job: Job) {
  nearest = @waiting.find_max_by(other => {
    if contains(other.path, job.path) { other.path.size } else { 0 }
  })

  if nearest is some(at) and contains(@waiting[at].path, job.path) {
    @waiting[at] = merged(@waiting[at].path, [@waiting[at], job])
  } else {
    @waiting.push(job)
  }

  @make_due_merges()
}

pub fn PlainQueue.ask(edit self, path: Str, now: Moment) {
  @requests.push(Request { path })
  if @holds.any(hold => hold.path == path) { return }
  @add(Job { path, ready_at: now + quiet, deadline: now + max_wait, failures: 0 })
}

fn PlainQueue.size(self) -> Int { @waiting.size + @running.size + @holds.size }

pub fn PlainQueue.accepts(self, path: Str, now: Moment) -> Bool {
  var after = copy self
  after.ask(path, now)
  if after.size() <= @size() or after.size() <= @max_jobs { return true }
  @waiting.any(job => is_inside(path, job.path)) and after.size() <= @max_jobs + @spare_jobs
}

pub fn PlainQueue.set_cost(edit self, path: Str, cost: Int?) {
  if cost is some(known) { @costs[path] = known } else { _ = @costs.swap_remove(path) }
  @make_due_merges()
}

// Returns the paths that a worker may be given. There are several only if they tie.
pub fn PlainQueue.next_choices(self, now: Moment) -> List<Text> {
  sections = @costs.keys() + @waiting.map(job => job.path)
  available = @waiting.filter(job => {
    is_kept_back =
      sections.any(section => is_inside(section, job.path) and @should_be_one_job(section))
    now >= (if is_kept_back { job.deadline } else { job.ready_at })
      and not @running.any(other => overlap(other.path, job.path))
  })

  available
    .filter(job => available.all(other => job.ready_at <= other.ready_at))
    .map(job => job.path)
}

pub fn PlainQueue.start(edit self, path: Str) {
  job = @take_all(path)
  @running.push(job)
  @holds.retain(hold => not contains(path, hold.path))
  @move_requests(path, from: :queued, to: :running)
}

fn PlainQueue.move_requests(edit self, section: Str, from: Status, to: Status) {
  for edit request in @requests {
    if request.status == from and contains(section, request.path) { request.status = to }
  }
}

pub fn PlainQueue.succeed(edit self, path: Str, now: Moment) {
  @running.retain(job => job.path != path)
  @move_requests(path, from: :running, to: :satisfied)
  for hold in @holds.sorted_by(hold => -hold.path.size) {
    if hold.released.all(number => @requests[number].status is :satisfied) {
      @end_hold(hold.path, now)
    }
  }

  @make_due_merges()
}

pub fn PlainQueue.end_hold(edit self, path: Str, now: Moment) {
  hold = @holds.remove(@holds.find_where(hold => hold.path == path) else panic("it's held"))
  if @requests.any(request => request.path == path and request.status is :queued) {
    @add(Job { path, ready_at: now, deadline: now, failures: hold.failures })
  }

  @make_due_merges()
}

// Returns false if the section can't be split.
fn PlainQueue.split(edit self, section: Str, failures: Int, now: Moment) -> Bool {
  var released = List<Int>()
  for number, request in @requests {
    if request.status is :queued and is_inside(section, request.path) { released.push(number) }
  }

  if released.is_empty() or @waiting.any(job => is_inside(job.path, section)) { return false }
  others = @size() - @waiting.count(job => contains(section, job.path))
  if others + 1 + Set.of(released.map(number => @requests[number].path)).size > @max_jobs {
    return false
  }

  @waiting.retain(job => not contains(section, job.path))
  @holds.push(Hold { path: section, failures, released })
  for number in released {
    @add(Job { path: @requests[number].path, ready_at: now, deadline: now, failures: 0 })
  }

  true
}

pub fn PlainQueue.stop(edit self, path: Str) { @stopped.push(path) }

pub fn PlainQueue.record_failure(
  edit self,
  path: Str,
  now: Moment,
  split_after: Int,
  is_out_of_time: Bool,
  is_first_release: Bool,
) {
  failed = @running.remove(@running.find_where(job => job.path == path) else panic("it's running"))
  @move_requests(path, from: :running, to: :queued)
  was_stopped = @stopped.has(path)
  @stopped.retain(other => other != path)
  if (failed.failures + 1 >= split_after or is_out_of_time or was_stopped)
      and @split(path, failed.failures + 1, now) {
    return
  }

  retry_at = now + min(1s * 2.pow(min(failed.failures, 10)), max_wait)
  job = Job { path, ready_at: retry_at, deadline: retry_at, failures: failed.failures + 1 }
  if is_first_release or not @waiting.any(other => is_inside(path, other.path)) { return @add(job) }
  @waiting.push(job)
  @make_due_merges()
}
