# Notes

## Open questions about the spec
- **What becomes of a job that keeps failing?** It's tried for ever, and its requests stay
  unsatisfied. Nothing cancels a request. If one broken page makes its section's job fail, that job
  absorbs every later edit in the section, so none is satisfied until the page is mended. Splitting
  a failed section into its pages would let the others through, but would give up their merge.
- **Should a cost that's stored under an old spelling be removable?** It isn't, since `/caf%C3%A9` now
  names `/café` and `/100%` gets 400. Such a cost stays in the list, and affects only old jobs.
  Letting `DELETE /costs` match a stored spelling would clear it, but one path could then name two.

## Rules that must always hold
1. My request is satisfied only by a rebuild of my path, or of a section above it, that started after
   my request arrived and then succeeded.
2. A path and its ancestor are never being rebuilt at the same time, and nor is one path twice. So a
   job is taken from its worker only by that worker's report, or by the end of its lease.
3. Constant edits can't keep my job unavailable beyond the maximum wait. Only an overlapping rebuild
   can, and no more of those start ahead of my job than were waiting inside it when I joined it.
4. An accepted request is never lost, whether jobs merge, a worker fails or the server crashes.
5. Siblings are promoted to their section only when that costs less than rebuilding each of them.
6. Only I can see my request, only workers can claim and report jobs, and only administrators can
   see the savings or set costs.
7. The administrator's counts of requests always agree with what the requests themselves show.
8. However often its worker renews, a rebuild can't hold up my request beyond its time limit, and
   it's never taken from the worker before the lease end that the worker was told.
9. However callers escape a path, it's one path, so it's never rebuilt at the same time as itself or
   its ancestor. README.md gives the limits of that.

## Other rules
- These rules apply to a path once it's decoded, so an escape that stays counts as three bytes. It
  starts with a slash, and a last slash makes no difference. It has at most 1,024 bytes and 32
  segments. An empty segment, `.`, `..`, a backslash, `?`, `#` or an ASCII control character gets 400.
- All applications share one tree, so their requests merge, and each can see the path of a job that
  covers its own request. So an application may learn that a path is waiting, though not who asked.
- The rule against overlap comes before the maximum wait. A job that overlaps a running one stays
  unavailable until that one ends, and a new request that joins such a job waits with it. Merging
  gives way to both: waiting work is never moved to where a rebuild would newly block it.
- The job that has been ready longest is handed out first. A claim looks at each ready job that's
  held up ahead of it. With 8,000 of those, about 35 go out a second in place of 1,600, or 8 with the
  longest paths, and that's enough.
- While a rebuild is running inside a section, absorbing or promoting into that section waits for it
  to end. Meanwhile the jobs inside are kept back, each until its deadline, and then run on their own.
- A promotion takes two or more waiting jobs directly inside the section, which together cost
  strictly more than it. A promoted section can be promoted in turn. A promotion is never undone.
- A cost is a whole number from 1 to 1,000,000,000. A path with none counts as one page, and
  nothing is promoted to it.
- A failed job is ready again after 1 s, doubling with each failure up to the maximum wait. It merges
  as a new request would, except that it absorbs any jobs waiting inside it instead of joining a
  section above. Edits don't put its retry off, but a section that it joins may have to wait for
  another rebuild. A lease that ends counts as a failure.
- Each claim has a new id. Only the worker that claimed it may renew it or report on it, and only
  before its lease ends. Anything else gets 404. A failure's `error` has 1 to 1,000 bytes.
- No claim or renewal sets a lease to end more than `MAX_RUN` after that claim. A renewal in time gets
  200 even if the lease's end can't move. A lease that was given under a higher `MAX_RUN`, or before
  there was one, stands, and its job counts from its own start.
- When a lease ends, `last_error` is "the rebuild reached its time limit" if that end is at or past
  the limit then in force, and otherwise "the worker's lease ended".
- Claims and renewals ignore `Idempotency-Key`. If a claim's response is lost, its job waits out the
  lease.
- There are at most 10,000 jobs, waiting and running. A request that would make one more gets 429
  `queue_full`, and one that joins or merges jobs is still accepted.
- Requests are kept for ever, with a record of each job that succeeded, and nobody has a quota.
- The savings count only jobs that succeeded. `jobs_saved` is their requests less their number.
  `cost_saved` is each request's cost when it arrived, less each job's cost when it ended.
- Waits, leases and time limits go by the machine's clock, and run on while the server is down.
  Keeping the clock steady is the operator's job. Setting it back stretches them. After a step back
  of over a minute, a job that's more than the maximum wait from ready is offered at once. Setting it
  forward ends leases early, so a job may go to a second worker while the first is still at work.
  Neither changes which jobs satisfy a request.
- A name or a token can have only one role, or the server won't start.
