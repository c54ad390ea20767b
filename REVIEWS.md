# Reviews

## 2027-01-07, at 0116989
One bug, and it takes extreme input. No request was lost or wrongly satisfied, and no jobs overlapped.

### Tried, through the built server
- Odd and longest paths in bodies, queries and paged lists, every route with every role and none,
  repeated idempotency keys, and settings at their limits.
- 548 random days of 500 steps on trees up to five deep, with costs, failures, stops, holds and kills.
  A separate diary checked the jobs, holds, counts and savings after each step. Another 205 days began
  on the build from before paths were decoded (dc3bf61), and were upgraded while busy.
- Four applications, six workers and an administrator at once, for 10,277 requests and 15 kills.
- Data that was cut short, reached through a link, or opened by a second server.
- 9,999 leases that ended while the server was down, and full splits in several shapes, with costs.
- Not tried: changing the clock, a full disk, or less than 512 MB of memory.

### Bug: a failure is refused if its split is very large and its sections have costs
Start with `SPLIT_AFTER=1`. Let S be a slash, 950 `s`s, and then `/s` 29 times.
1. Set the cost of each of `S/0000` to `S/4964` to 1.
2. Ask for S, and claim it.
3. For each of the 30 sections above S, including `/`, ask for its pages `a` and `b`. Then set those
   sections' costs to 1, and the cost of S to 1,000,000,000.
4. Ask for the pages `0` and `1` in each of `S/0000` to `S/4964`.
5. Renew the job, and report its failure.

**Right answer:** 204, with S held. The paths are within the limits, and the queue has room. README.md
says that such a split holds up other writes for about 3 s.

**What it did,** in all three runs: after 10 s the report got 422 `over_cpu`, "ask for less at once",
which a worker can't do. The job stayed running until its lease ended. The server's own first try at
ending it then took too long as well, and was thrown away ("lease_ends_at is stuck" in the log). Each
try held up other writes for up to 10 s, and S was split over 20 s after the lease's end. A split
that never fits in the time, as it might not on a slower machine, wasn't seen.

It's slow well before that. With 9,999 of the scripts' longest pages, the split takes 2.8 s with no
costs, and 6.2 s with a cost on each section above them. With 9,900 pages of depth 9 and 117 bytes,
and those costs, it takes 0.9 s.

### For the owner to decide
README.md or NOTES.md names each of these gaps. Each was seen, and could hurt a user.
1. **A stop may free nothing for a whole lease.** With `LEASE=1h`, `/docs/slow` was stopped and its
   renewal got 404. `/docs` stayed blocked, and the job was listed as running for the rest of the hour,
   with no sign of the stop. The ticket says "straight away".
2. **A request for a section makes unrelated pages wait for a slow one.** With `MAX_WAIT=1s`,
   `/docs/slow` was running and `/` was asked for. Another application's request for `/shop/x` joined
   `/`, and an idle worker still got 204 after 3 s. That can last until `MAX_RUN`.
3. **One broken page holds up a large burst for ever.** 10,000 pages were promoted to `/docs`. It failed
   seven times with `SPLIT_AFTER=1`, and was never split. No route lets an administrator divide it.
4. **A page that always fails, such as a deleted one, keeps its section held.** Requests for `/docs`
   stayed `held` behind `/docs/gone`, and `/a`, `/b` and `/c` weren't promoted to `/`, which cost 1.
   That lasts until an administrator ends the hold or a section above starts. No route drops a request.
5. **Applications aren't protected from each other.** One filled the queue, and another got 429. One
   read a worker's error about a page that only the other had asked for.
6. **Two spellings of a page can be rebuilt at once.** `/Docs` ran beside `/docs/a`, and the two Unicode
   forms of `/café` ran together. After an upgrade, so did an old `/caf%C3%A9` and a new `/café`.
7. **An old spelling can't be named.** Stopping that old job got 404. Once it was split, ending its
   hold got 404 too, which README.md doesn't mention. Deleting its cost got 204, and left it listed.

## 2027-01-07, a second review, at 71b00a7
One new bug. It can halt every rebuild, but takes data from the first release. The bug above is still
open, since no code has changed.

### Tried
- Upgrades with jobs in the queue, from the first release (2e0812f) and from the builds before time
  limits (cc23ef7) and stops (112b97f). One had 150,000 requests, and was killed three times as it began.
- 450,000 requests in jobs of 150,000 paths, with a split straight after each success, once past a kill.
- Full queues of the longest paths in 64 to 512 MB. At 512 MB, also with the longest errors, with 4,999
  holds, and with 9,999 jobs waiting inside the section that's split.
- 20 to 600 idle workers polling past 9,900 jobs that were held up, and claims that race with requests.
- Odd errors, ids, cursors, queries and token names, and settings in microseconds.
- In simulated scenes only: a full or failing disk for five minutes, and the clock set back or forward by
  up to an hour during a rebuild, with and without a kill. Every accepted request was then satisfied.

### Bug: after an upgrade from the first release, a job that's due to split can't end
Use `QUIET=0s`, `MAX_WAIT=2s` and `LEASE=10s` throughout, and start on the build of 2e0812f.
1. Ask for `/a/x`, `/a` and `/slow`, and claim `/a` and `/slow`.
2. Ask for `/a/x` and then `/`. Report that `/a` failed.
3. After 2 s, claim `/a/x`. Report its success, and that of `/slow`. Only `/` is now waiting.
4. Shut down, and start today's build on that data. Three requests show `satisfied`, and
   `requests_satisfied` is 2.
5. Claim `/` and report its failure, until it has failed five times in all, counting the failure of
   `/a`. Or claim it once, and stop it with `DELETE /jobs/running?path=/`.

**Right answer:** the report gets 204, or the stopped job ends with its lease. `/` is then held, and `/a`
is waiting. README.md allows an upgrade with a queue, and its ticket said that "requests that the old
program accepted are split like any others". By rule 8, no rebuild holds up a request past its limit.

**What it did:** the report got 500 `internal`. The stop got 204. Either way, the job stayed running
after its lease ended, and the log repeated "lease_ends_at is stuck" and "each request is counted in one
job or hold, or as satisfied". New requests got 201, but every claim got 204, so nothing on the site was
rebuilt. Its worker's reports and another stop got 404. It was the same 70 s after the lease's end,
and after a restart. The first release then refused to open the data.

- A restart with `SPLIT_AFTER=1000` freed a job that hadn't been stopped, and a request for `/` freed a
  stopped `/docs`. Neither freed a stopped `/`.
- It also happens if the data goes through cc23ef7 and 112b97f on the way.
- The counts needn't be wrong yet at the upgrade. On the first release, ask for and claim `/slow` and
  then `/a`, and ask for `/a/x`, `/`, `/a/y` and `/b`. Upgrade, fail `/a`, and after 2 s let `/a` and
  `/slow` succeed. Four requests show `satisfied`, and the stats say 3, against rule 7. Claim `/` and
  stop it, and it's stuck as above. Data that began on cc23ef7, 112b97f or today's build was fine.

### For the owner to decide
These go with the seven above. README.md or NOTES.md names the limit behind each.

8. **A full queue can refuse the section that it tells callers to ask for.** `/docs/slow` was running,
   and 9,999 pages in `/docs` were asked for, which cost 100. The next page got 429, "ask for a whole
   section", and so did `/docs` and `/`. So one slow page turns a burst that would merge into refusals.
9. **A failure with a long error isn't recorded.** An `error` of 1,001 bytes, as a stack trace may be,
   got 400, and so did an empty one. Unless the worker tries again with another, its job waits out the
   lease, and the reason is lost.
10. **With too little memory, the server starts and a job later sticks.** At 128 MB and at 64 MB, the
    success that called for a merge of a queue of the longest paths was refused, and its job outlasted
    its lease. A restart with 1 GB freed it, and lost no request. At 256 MB that merge went through.
11. **Idle workers can overload the server while the queue is blocked.** With 9,900 pages waiting behind
    `/docs`, 600 workers each polled once a second. A third of their claims got 504, and a renewal took
    up to 1.3 s. With 200 workers, none was refused.
