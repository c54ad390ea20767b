// What the tests of the queue's parts share. days/ judges the queue as a whole.

// Times here are seconds. A job is quiet after 5, and waits 60 at most.
fn at(seconds: u16) -> Moment { Moment.epoch() + 1s * seconds }

fn State.ask(edit self, path: SitePath, seconds: u16) {
  submit(edit self, ("cms", "{@last_tick}"), path, Timing {}, at(seconds))
}

fn State.waiting_paths(self) -> List<SitePath> { @waiting.all().keys() }

fn State.schedule(self, path: SitePath) -> Schedule? { @waiting.get(path)?.schedule }

// Claims a job as a worker would, and returns its path, which is also its id.
fn State.claim_at(edit self, seconds: u16) -> SitePath? {
  path = try next_available(self, Timing {}, at(seconds))
  _ = start(edit self, path, id: path, worker: "builder", timing: Timing {}, now: at(seconds))
  path
}

fn State.fail_at(edit self, path: SitePath, seconds: u16) {
  record_failure(edit self, path, "out of memory", Timing {}, at(seconds))
}
