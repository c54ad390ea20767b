// What has become of a request. A request doesn't name its job, since a merge would then have to
// rewrite every request in it. Its progress is looked up along its path instead.
import ./paths { SitePath }
import ./state { RebuildRequest, RunningJob, State, WaitingJob }

// Each case has the path of the job, which may be a section above the request's.
pub type Progress = waiting(SitePath, WaitingJob) | running(SitePath, RunningJob)

pub fn of(state: State, request: RebuildRequest) -> Progress {
  if state.running_job_for(request.path) is some((path, job)) and job.started > request.arrived {
    return :running(path, job)
  }

  (path, job) = state.waiting_job_for(request.path) else panic("a job covers every request")
  :waiting(path, job)
}
