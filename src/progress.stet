// What has become of a request. A request doesn't name its job, since a merge would then have to
// rewrite every request in it. Its progress is looked up along its path instead.
import ./paths { SitePath }
import ./state { Rebuild, RebuildRequest, RunningJob, State, Tick, WaitingJob }

// Each case has the path of the job, which may be a section above the request's.
pub type Progress =
  | waiting(SitePath, WaitingJob)
  | running(SitePath, RunningJob)
  | satisfied(SitePath, Rebuild)

pub fn of(state: State, request: RebuildRequest) -> Progress {
  if first_rebuild_for(state, request) is some(((path, _), rebuild)) {
    return :satisfied(path, rebuild)
  }

  if state.running_job_for(request.path) is some((path, job)) and job.started > request.arrived {
    return :running(path, job)
  }

  (path, job) = state.waiting_job_for(request.path) else panic("a job covers every request")
  :waiting(path, job)
}

// Returns the earliest rebuild that covers the request and started after it arrived. Such rebuilds
// overlap, so they ran one at a time, and a later one never changes the answer.
fn first_rebuild_for(state: State, request: RebuildRequest) -> ((SitePath, Tick), Rebuild)? {
  var first: ((SitePath, Tick), Rebuild)? = none
  for section in paths.lineage(request.path) {
    later = state.rebuilds.all().under(section).after((section, request.arrived)).limit(1).to_list()
    (key, rebuild) = later.first() else continue
    if first is some(((_, started), _)) and started < key.1 { continue }
    first = (key, rebuild)
  }

  first
}
