# Notes

## Open questions about the spec
None.

## Rules that must always hold
1. My request is satisfied only by a rebuild of my path, or of a section above it, that started after
   my request arrived and then succeeded.
2. A path and its ancestor are never being rebuilt at the same time, and nor is one path twice,
   however callers escape it. README.md says which spellings are one path.
3. Constant edits can't keep my job unavailable beyond the maximum wait. Only an overlapping rebuild
   can, and no more of those start ahead of my job than were waiting inside it when I joined it. The
   maximum wait doesn't apply while my request is held.
4. An accepted request is never lost, whether jobs merge or split, a hold begins or ends, a job
   is stopped, a worker fails or the server crashes.
5. A job ends at its worker's report, or else at the lease end that its worker was told, and never
   sooner. It always ends then, whichever version queued it and however large its split. Renewing
   can't keep it going beyond its time limit, or once it's stopped.
6. A page that keeps failing can't keep my request unsatisfied for ever, unless my path covers it or
   the queue has no room to split. A hold never waits for a request that arrived after its split.
7. Siblings are promoted to their section only when that costs less than rebuilding each of them.
8. A full queue never refuses a request that adds no job, and never holds more than 10,100.
9. Only I can see my request, only workers can claim and report jobs, and only administrators can
   see the savings, set costs, stop jobs, or list and end holds.
10. The administrator's counts of requests always agree with what the requests themselves show, after
    any upgrade too.

## Other rules

### Paths and callers
- A path starts with a slash, and a last slash makes no difference. It has at most 1,024 bytes and 32
  segments. An empty segment, `.`, `..`, a backslash, `?`, `#` or an ASCII control character gets 400.
  That's judged once it's decoded, so an escape that stays counts as three bytes.
- All applications share one tree, so their requests merge, and each can see the path of a job that
  covers its own request. So an application may learn that a path is waiting, though not who asked.
- Requests are kept for ever, with a record of each job that succeeded, and nobody has a quota.
- A name or a token can have only one role, or the server won't start.

### Waiting and merging
- The job that has been ready longest is handed out first.
- The rule against overlap comes before the maximum wait, and merging gives way to both. A job that
  overlaps a running one is unavailable until that one ends, and a new request that joins it waits
  too. But waiting work is never moved to where a rebuild would newly block it. So absorbing or
  promoting into a section waits for any rebuild inside it. Meanwhile the jobs inside are kept back,
  each until its deadline, and then run on their own.
- A promotion takes two or more waiting jobs directly inside the section, which together cost
  strictly more than it. A promoted section can be promoted in turn. Only a split undoes a merge or
  a promotion.

### Leases and stops
- Each claim has a new id. Only the worker that claimed it may renew it or report on it, and only
  before its lease ends. Anything else gets 404. Claims and renewals ignore `Idempotency-Key`, so if
  a claim's response is lost, its job waits out the lease.
- A lease that was given under a higher `MAX_RUN`, or before there was one, stands, and its time
  limit counts from its own claim. A renewal gets 200 even if the lease's end can't move.
- A stop is for one claim, while its lease lasts. Stopping that claim again gets 204 and changes
  nothing. Either report from its worker ends the job as a failure, even a success that gets 404.
- Waits, leases and time limits go by the machine's clock, and run on while the server is down.
  Setting it back stretches them. After a step back of over a minute, a job that's more than the
  maximum wait from ready is offered at once. Setting it forward ends leases early, so a job may go
  to a second worker while the first is still at work. Neither changes which jobs satisfy a request.

### Failures, splits and holds
- A job that ends without success fails once, even if it's split. However a stopped job ends, its
  `last_error` is the stop's. When another's lease ends, it's "the rebuild reached its time limit" if
  that end is at or past the limit then in force, and otherwise "the worker's lease ended".
- A failed job is ready again 1 s after its end, doubling with each failure up to the maximum wait. It
  merges as a new request would, except that it absorbs any jobs waiting inside it instead of joining
  a section above. Edits don't put its retry off, but a section that it joins may have to wait for
  another rebuild.
- A split releases every unsatisfied request strictly inside the section, even one that came during
  the rebuild. If there's none, the job is retried instead. The released jobs have no failures or
  error, are ready at once and aren't put off by edits. They merge as usual, even with later
  requests, and may be split in turn.
- A hold keeps its job's failures and last error, and no job waits for its path. When it ends, its
  requests are queued as a new one would be, but with those failures and that error, ready at once
  and not put off by edits. If it has none, its failures leave no trace. Any promotion that's then
  due is made. Holds that end together do so from the innermost outward.
- A section above a hold can be asked for. When its job starts, it takes over the held requests inside
  it, without their failures.

### Stats
- The savings count only jobs that succeeded. `jobs_saved` is their requests less their number.
  `cost_saved` is each request's cost when it arrived, less each job's cost when it ended.
- A hold is in `sections_held`, and not in `jobs_waiting`.
