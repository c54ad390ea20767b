# Notes

## Open questions about the spec
None.

## Rules that must always hold
1. My request is satisfied only by a rebuild of my path, or of a section above it, that started after
   my request arrived and then succeeded.
2. A path and its ancestor are never being rebuilt at the same time, and nor is one path twice. So a
   job is taken from its worker only by that worker's report, or by the end of its lease.
3. Constant edits can't keep my job unavailable beyond the maximum wait. Only an overlapping rebuild
   can, and no more of those start ahead of my job than were waiting inside it when I joined it. The
   maximum wait doesn't apply while my request is held.
4. An accepted request is never lost, whether jobs merge or split, a hold begins or ends, a job
   is stopped, a worker fails or the server crashes.
5. Siblings are promoted to their section only when that costs less than rebuilding each of them.
6. Only I can see my request, only workers can claim and report jobs, and only administrators can
   see the savings, set costs, stop jobs, or list and end holds.
7. The administrator's counts of requests always agree with what the requests themselves show, after
   any upgrade too.
8. However often its worker renews, a rebuild can't hold up my request beyond its time limit, and
   it's never taken from the worker before the lease end that the worker was told.
9. However callers escape a path, it's one path, so it's never rebuilt at the same time as itself or
   its ancestor. README.md gives the limits of that.
10. A page that keeps failing can't keep my request unsatisfied for ever, unless my path covers it or
    the queue has no room to split.
11. A hold never waits for a request that arrived after its split to be satisfied.
12. A worker can't keep a stopped job going by renewing it.
13. A job always ends at its worker's report or the end of its lease, whichever version queued it and
    however large its split.
14. A full queue never refuses a request that adds no job, and never holds more than 10,100.

## Other rules
- These rules apply to a path once it's decoded, so an escape that stays counts as three bytes. It
  starts with a slash, and a last slash makes no difference. It has at most 1,024 bytes and 32
  segments. An empty segment, `.`, `..`, a backslash, `?`, `#` or an ASCII control character gets 400.
- All applications share one tree, so their requests merge, and each can see the path of a job that
  covers its own request. So an application may learn that a path is waiting, though not who asked.
  While that job is waiting, running or held, the request shows its `last_error` too.
- The rule against overlap comes before the maximum wait. A job that overlaps a running one stays
  unavailable until that one ends, and a new request that joins such a job waits with it. Merging
  gives way to both: waiting work is never moved to where a rebuild would newly block it.
- The job that has been ready longest is handed out first. A claim looks at each ready job that's
  held up ahead of it. With 8,000 of those, about 35 go out a second in place of 1,600, or 8 with the
  longest paths, and that's enough.
- While a rebuild is running inside a section, absorbing or promoting into that section waits for it
  to end. Meanwhile the jobs inside are kept back, each until its deadline, and then run on their own.
- A promotion takes two or more waiting jobs directly inside the section, which together cost
  strictly more than it. A promoted section can be promoted in turn. Only a split undoes a merge or
  a promotion.
- A cost is a whole number from 1 to 1,000,000,000. A path with none counts as one page, and
  nothing is promoted to it. A cost that's stored under an old spelling stays, and can't be removed.
- A failed job is ready again after 1 s, doubling with each failure up to the maximum wait. It merges
  as a new request would, except that it absorbs any jobs waiting inside it instead of joining a
  section above. Edits don't put its retry off, but a section that it joins may have to wait for
  another rebuild. A lease that ends counts as a failure.
- A job that fails is split instead if it now has `SPLIT_AFTER` failures or more, was stopped or has
  just reached its time limit, an unsatisfied request is for a path strictly inside it, no job is
  waiting above it, and the queue has room. That's room within 10,000 for a hold and a job for each
  different path among those requests, before they merge, and in place of the jobs that were running
  or waiting in the section.
- A split releases every unsatisfied request strictly inside the section, even one that came during
  the rebuild. Each is queued under its own path, and they merge as usual. Their jobs have no failures
  or error, are ready at once, aren't put off by edits, and may be split in turn.
- The section is then held, with its job's failures and last error. No job waits for that path, and
  its unsatisfied requests, old or new, show `held`. Nothing is promoted to it or to a section above
  it. Requests inside it are queued as usual, so a later one may merge with a released page.
- A hold ends once every request that its split released is satisfied, or when an administrator ends
  it. Its requests, if any, are queued as a new one would be, but with the hold's failures and error,
  ready at once and not put off by edits. Any promotion that's then due is made. Holds that end
  together do so from the innermost outward. A hold with no requests leaves no trace of its failures.
- A section above a hold can be asked for. When its job starts, it takes over the held requests inside
  it, without their failures, and those holds end.
- Each claim has a new id. Only the worker that claimed it may renew it or report on it, and only
  before its lease ends. Anything else gets 404.
- No claim or renewal sets a lease to end more than `MAX_RUN` after that claim. A renewal in time gets
  200 even if the lease's end can't move, unless the job was stopped. A lease that was given under a
  higher `MAX_RUN`, or before there was one, stands, and its job counts from its own start.
- When a lease ends, `last_error` is "the rebuild reached its time limit" if that end is at or past
  the limit then in force, and otherwise "the worker's lease ended".
- A stop is for one claim, of exactly the path that's given, while its lease lasts. Stopping that claim
  again gets 204 and changes nothing. Its renewals get 404, and it goes on running until its lease
  ends or its worker reports. A failure then gets 204, and a success gets 404 and doesn't count.
- However a stopped job ends, it fails once, and its `last_error` is "stopped by an administrator" in
  place of any other. Its wait before a retry counts from that end.
- Claims and renewals ignore `Idempotency-Key`. If a claim's response is lost, its job waits out the
  lease.
- The queue is full at 10,000 jobs, counting those waiting, those running and holds. A request that
  would raise the count past that gets 429 `queue_full`, unless a job is waiting strictly inside its
  path. Such a request may take it up to 10,100, and is treated as if there had been room.
- Requests are kept for ever, with a record of each job that succeeded, and nobody has a quota.
- The savings count only jobs that succeeded. `jobs_saved` is their requests less their number.
  `cost_saved` is each request's cost when it arrived, less each job's cost when it ended.
  README.md says how that's judged for a request whose own cost wasn't saved.
- A failure that splits counts once in `jobs_failed`. A hold is in `sections_held`, and not in
  `jobs_waiting`.
- Waits, leases and time limits go by the machine's clock, and run on while the server is down.
  Keeping the clock steady is the operator's job. Setting it back stretches them. After a step back
  of over a minute, a job that's more than the maximum wait from ready is offered at once. Setting it
  forward ends leases early, so a job may go to a second worker while the first is still at work.
  Neither changes which jobs satisfy a request.
- A name or a token can have only one role, or the server won't start.
