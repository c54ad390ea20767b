# Notes

## Open questions about the spec
- **Which gives way, the maximum wait or the rule against overlapping rebuilds?** The maximum wait
  does. A job that overlaps a running one stays unavailable until that one ends, however late. A new
  request that joins such a job waits with it, or else edits to its pages could starve a section.
  Merging gives way to both: waiting work is never moved to where a rebuild would newly block it.
- **Where do costs come from?** The service can't see the site, so an administrator sets them. It
  never promotes to a section whose cost it wasn't told, since a guess could rebuild a whole site.
- **What becomes of a job that keeps failing?** It's tried for ever, and its requests stay
  unsatisfied. Nothing cancels a request.
- **How long are requests kept?** For ever, on disk, with a record of each job that succeeded. No
  application has a quota, since the operator issues every token.
- **May one application learn that another has asked for a path?** It can, by asking for that path
  or one inside it, since the job that they then share shows its path and an earlier deadline. It
  doesn't learn who asked, and can't read the request.

## Rules that must always hold
1. My request is satisfied only by a rebuild of my path, or of a section above it, that started after
   my request arrived and then succeeded.
2. A path and its ancestor are never being rebuilt at the same time, and nor is one path twice. So a
   job is taken from its worker only by that worker's report, or by the end of its lease.
3. Constant edits can't keep my job unavailable beyond the maximum wait. Only an overlapping rebuild
   can, and no more of those start ahead of my job than were waiting inside it when I joined it.
4. An accepted request is never lost, whether jobs merge, a worker fails or the server crashes.
5. Siblings are promoted to their section only when that costs less than rebuilding each of them.
6. Only I can see my request, only workers can claim and report jobs, and only administrators can
   see the savings or set costs.
7. The administrator's counts of requests always agree with what the requests themselves show.

## Other rules
- A path starts with a slash, and a last slash makes no difference. It has at most 1,024 bytes and 32
  segments. An empty segment, `.`, `..`, a backslash, `?`, `#` or an ASCII control character gets 400.
- Paths are compared byte for byte, so applications have to agree on case and percent-encoding.
- All applications share one tree, so their requests merge, and each can see the path of a job that
  covers its own request.
- The job that has been ready longest is handed out first.
- While a rebuild is running inside a section, absorbing or promoting into that section waits for it
  to end. Meanwhile the jobs inside are kept back, each until its deadline, and then run on their own.
- A promotion takes two or more waiting jobs directly inside the section, which together cost
  strictly more than it. A promoted section can be promoted in turn. A promotion is never undone.
- A cost is a whole number from 1 to 1,000,000,000. A path with none counts as 1.
- A failed job is ready again after 1 s, doubling with each failure up to the maximum wait. It merges
  as a new request would, except that it absorbs any jobs waiting inside it instead of joining a
  section above. Edits don't put its retry off. A lease that ends counts as a failure.
- Each claim has a new id. Only the worker that claimed it may renew it or report on it, and only
  before its lease ends. Anything else gets 404. A failure's `error` has 1 to 1,000 bytes.
- Claims and renewals ignore `Idempotency-Key`. If a claim's response is lost, its job waits out the
  lease.
- There are at most 10,000 jobs, waiting and running. A request that would make one more gets 429
  `queue_full`, and one that joins or merges jobs is still accepted.
- The savings count only jobs that succeeded. `jobs_saved` is their requests less their number.
  `cost_saved` is each request's cost when it arrived, less each job's cost when it ended.
- Waits and leases go by the machine's clock, and run on while the server is down. Setting it back
  stretches them, but a job that's then more than the maximum wait from ready is offered at once.
  Setting it forward ends leases early. Neither changes which jobs satisfy a request.
- A name or a token can have only one role, or the server won't start.
