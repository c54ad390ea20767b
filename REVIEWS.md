# Reviews

## 2027-01-07, at 0116989
One bug, and it takes extreme input. No request was lost or wrongly satisfied, and no jobs overlapped.

### Tried, through the built server
- Odd and longest paths in bodies, queries and paged lists, every route with every role and none,
  repeated idempotency keys, and settings at their limits.
- 548 random days of 500 steps on trees up to five deep, with costs, failures, stops, holds and kills.
  A separate diary checked the jobs, holds, counts and savings after each step. Another 205 days began
  on the build from before paths were decoded (dc3bf61), and were upgraded while busy.
- Four applications, six workers and an administrator at once, for 10,277 requests and 15 kills.
- Data that was cut short, reached through a link, or opened by a second server.
- 9,999 leases that ended while the server was down, and full splits in several shapes, with costs.
- Not tried: changing the clock, a full disk, or less than 512 MB of memory.

### Bug: a failure is refused if its split is very large and its sections have costs
Start with `SPLIT_AFTER=1`. Let S be a slash, 950 `s`s, and then `/s` 29 times.
1. Set the cost of each of `S/0000` to `S/4964` to 1.
2. Ask for S, and claim it.
3. For each of the 30 sections above S, including `/`, ask for its pages `a` and `b`. Then set those
   sections' costs to 1, and the cost of S to 1,000,000,000.
4. Ask for the pages `0` and `1` in each of `S/0000` to `S/4964`.
5. Renew the job, and report its failure.

**Right answer:** 204, with S held. The paths are within the limits, and the queue has room. README.md
says that such a split holds up other writes for about 3 s.

**What it did,** in all three runs: after 10 s the report got 422 `over_cpu`, "ask for less at once",
which a worker can't do. The job stayed running until its lease ended. The server's own first try at
ending it then took too long as well, and was thrown away ("lease_ends_at is stuck" in the log). Each
try held up other writes for up to 10 s, and S was split over 20 s after the lease's end. A split
that never fits in the time, as it might not on a slower machine, wasn't seen.

It's slow well before that. With 9,999 of the scripts' longest pages, the split takes 2.8 s with no
costs, and 6.2 s with a cost on each section above them. With 9,900 pages of depth 9 and 117 bytes,
and those costs, it takes 0.9 s.

### For the owner to decide
README.md or NOTES.md names each of these gaps. Each was seen, and could hurt a user.
1. **A stop may free nothing for a whole lease.** With `LEASE=1h`, `/docs/slow` was stopped and its
   renewal got 404. `/docs` stayed blocked, and the job was listed as running for the rest of the hour,
   with no sign of the stop. The ticket says "straight away".
2. **A request for a section makes unrelated pages wait for a slow one.** With `MAX_WAIT=1s`,
   `/docs/slow` was running and `/` was asked for. Another application's request for `/shop/x` joined
   `/`, and an idle worker still got 204 after 3 s. That can last until `MAX_RUN`.
3. **One broken page holds up a large burst for ever.** 10,000 pages were promoted to `/docs`. It failed
   seven times with `SPLIT_AFTER=1`, and was never split. No route lets an administrator divide it.
4. **A page that always fails, such as a deleted one, keeps its section held.** Requests for `/docs`
   stayed `held` behind `/docs/gone`, and `/a`, `/b` and `/c` weren't promoted to `/`, which cost 1.
   That lasts until an administrator ends the hold or a section above starts. No route drops a request.
5. **Applications aren't protected from each other.** One filled the queue, and another got 429. One
   read a worker's error about a page that only the other had asked for.
6. **Two spellings of a page can be rebuilt at once.** `/Docs` ran beside `/docs/a`, and the two Unicode
   forms of `/café` ran together. After an upgrade, so did an old `/caf%C3%A9` and a new `/café`.
7. **An old spelling can't be named.** Stopping that old job got 404. Once it was split, ending its
   hold got 404 too, which README.md doesn't mention. Deleting its cost got 204, and left it listed.
