# Merging rebuild requests

This is an HTTP queue for a large site, where every edit asks for a page or a section to be rebuilt
and most of those requests overlap. It folds them into fewer jobs.

Applications submit paths. Each job waits for a quiet spell, and absorbs the pages inside its
section. When a section costs less to rebuild than the pages that are waiting in it, they're promoted
to one job for that section. Workers claim the jobs and report back. Applications can check each of
their requests, and administrators can see how much work was saved.

## Trying it

Build the server, and start it with one token for each kind of caller. It listens on port 8080, and
keeps its data in the folder `data`.

    stet build
    APP_TOKENS=cms:[REDACTED] \
      WORKER_TOKENS=builder:[REDACTED] \
      ADMIN_TOKENS=root:[REDACTED] \
      tmp/main

In another terminal, say that /docs costs as much as two pages, edit three, and rebuild them as one:

    app='Authorization: Bearer [REDACTED]'
    worker='Authorization: Bearer [REDACTED]'
    admin='Authorization: Bearer [REDACTED]'
    call() { curl -s -w '\n' "127.0.0.1:8080$@"; }
    id() { cut -d '"' -f 4; }

    call /costs -X PUT -H "$admin" --json '{"path": "/docs", "cost": 2}'
    for page in a b c; do
      request=$(call /requests -H "$app" --json '{"path": "/docs/'$page'"}' | id)
    done
    sleep 6
    job=$(call /jobs/claim -X POST -H "$worker" | id)
    call /jobs/$job/success -X POST -H "$worker"
    call /requests/$request -H "$app"
    call /stats -H "$admin"

The pause lets the quiet spell of 5 s pass. The request for /docs/c then shows `"status":"satisfied"`,
and its job is the one for /docs. The stats show `"jobs_saved":2` and `"cost_saved":1`.

## Routes

| Who | Route | What it does |
|-|-|-|
| Application | `POST /requests` `{"path"}` | Asks for a rebuild, and returns the request with 201. Send an `Idempotency-Key` to retry safely for a day |
| Application | `GET /requests/:id` | Shows the request's `status`, which is `waiting`, `running`, `held` or `satisfied`, and the `job` that covers it |
| Worker | `POST /jobs/claim` | Returns a job's `id`, `path`, `requests` and `lease_ends_at`, or 204 if none is available |
| Worker | `POST /jobs/:id/renew` | Extends the lease as far as `MAX_RUN` allows, and returns the same job. A stopped job gets 404 |
| Worker | `POST /jobs/:id/success` | Satisfies the job's requests, and returns 204. A stopped job gets 404 |
| Worker | `POST /jobs/:id/failure` `{"error"}` | Queues the job again or splits it, and returns 204 |
| Admin | `GET /stats` | Counts the requests and jobs, with `sections_held`, `jobs_saved` and `cost_saved` |
| Admin | `GET /jobs/waiting`, `GET /jobs/running` | Lists the jobs, with each one's failures and last error, and whether a running one was `stopped` |
| Admin | `DELETE /jobs/running?path=` | Stops the job, and returns 204, or 404 if none is running for just that path |
| Admin | `GET /holds` | Lists the `holds`, each with its `path`, `requests`, `failures` and `last_error` |
| Admin | `DELETE /holds?path=` | Ends the hold at once, and returns 204, or 404 if that path isn't held |
| Admin | `PUT /costs` `{"path", "cost"}` | Sets what a path costs to rebuild, counted in ordinary pages, from 1 to 1,000,000,000 |
| Admin | `GET /costs`, `DELETE /costs?path=` | Lists the costs, or forgets one |
| Anyone | `GET /healthz` | Says whether the server is up |

A list has 50 rows unless you set `limit`, which can be up to 200. To get the next page, pass this
one's `next` as `from`. A body of over 16,384 bytes gets 413.

- **A worker rebuilds its path and everything inside it.** It has to stop by the last
  `lease_ends_at` that it was given, which a renewal may not have moved, and at once if it gets a
  404, since the job may then go to another worker.
- **Siblings are promoted only to a section whose cost has been set.** A path with no cost counts as
  one page, so `cost_saved` is too high once such a section has been rebuilt.
- **The queue is full at 10,000 jobs,** counting those that are waiting, running or held. A request
  that would add one more gets 429 `queue_full`. Ask instead for a section that has a job waiting
  strictly inside it. That's treated as if there were room, until the queue has 10,100.
- **A failure's `error` can be any text that fits in the body.** Its first 1,000 bytes are kept, less any
  character that the cut would divide. An empty one is recorded as "the worker gave no reason". An
  `error` that isn't valid Unicode gets 400, and its job goes on running.
- **Applications can read what workers report.** Until it's satisfied, a request shows its job's
  `last_error`, whoever asked for the page that failed. So keep secrets out of a failure's `error`.

NOTES.md has the finer rules.

## How a path is spelled

In a request or a cost, each escape is decoded once, so `/caf%C3%A9` is `/café`. Only `%23`, `%25` and
`%3F` stay, in capitals, and stand for a `#`, `%` or `?` in a page's name. A worker turns just those
three back, once, to get the name. A `+` is just a `+`. A `%` that begins no escape, an escaped slash
and a result that isn't UTF-8 get 400. Answers show the result, and sending it back names the same
path.

- **Letter case and Unicode's different forms of a letter make different paths.** If your site takes
  `/Docs` for `/docs`, applications have to agree on one, or both may be rebuilt at once.
- **A query has its own escapes, which come off first,** and there a `+` is a space. So encode the
  path in `DELETE /costs`, `DELETE /holds` or `DELETE /jobs/running` like any query's value. Write
  `/a%2Bb` for `/a+b`, and `/100%2525` for `/100%25`.

## When a section keeps failing

A job is split once it has `SPLIT_AFTER` failures, reaches its time limit or is stopped, so that its
good pages get through. Each unsatisfied request inside the section is queued again under its own
path, and the section is held. Requests for just that path, old or new, show `held` and have no
maximum wait, and nothing is promoted to it or above it. The hold ends once the requests that its
split released are satisfied, or when a job for a section above starts.

- **A split needs room in the queue,** within 10,000 jobs. The hold counts as one, and so does each
  different path that's released, before any merge. They take the place of the section's own jobs. So
  a job with requests for 10,000 or more paths inside it is never split, and nor is a smaller one
  while the queue is too full. It's retried whole, and one broken page then holds up all its requests.
- **A job isn't split while one is waiting above it.** It merges into that one, which may be split.
- **If a page fails by itself but its section would succeed,** end the hold with `DELETE /holds`.

## When a rebuild hangs

Stop it with `DELETE /jobs/running?path=`. The job fails with "stopped by an administrator", and is
split if it can be, or else retried. Its worker's next renewal gets 404, which tells it to stop.

**The work behind it may still wait for up to one `LEASE`.** The server can't know that the worker has
stopped, and a path is never rebuilt at the same time as its ancestor. So the job stays in
`GET /jobs/running`, with `"stopped": true`, until the `lease_ends_at` that's shown there, or until its
worker reports, and only then counts as failed. A worker can end that wait by reporting a failure once
it has stopped.

## Settings

| Variable | Default | Meaning |
|-|-|-|
| `APP_TOKENS`, `WORKER_TOKENS`, `ADMIN_TOKENS` | required | `name:token` pairs with commas between. Use random tokens of 16 bytes or more |
| `QUIET` | `5s` | How long a job has to go without an edit before it's ready |
| `MAX_WAIT` | `60s` | How long edits can put a job off, counted from its oldest request |
| `LEASE` | `60s` | How long a worker has a job after claiming or renewing it, which is at least `1s` |
| `MAX_RUN` | `1h` | How long after its claim a job's lease can last, however often it's renewed, which is at least `1s` |
| `SPLIT_AFTER` | `5` | How many failures it takes to split a section's job, which is at least `1` |
| `HOST`, `PORT`, `DATA` | `127.0.0.1`, `8080`, `data` | Where the server listens, and the folder for its data |

Set `MAX_RUN` above your longest honest rebuild. A job that reaches it fails, and is split or queued
again. It has the whole time for each new claim, so one that always needs longer never succeeds.

## Memory and speed

Give the server 512 MB of memory or more. With less, merging a full queue of the longest paths may be
refused, and the job that the merge was waiting for then can't end.

The slowest split takes about 3 s, and other writes wait for it. That's for a full queue of the
longest paths, whatever their costs and however the job ended. Just after a very large job has
succeeded in the same section, add up to 0.4 s for each 100,000 paths that it had. The server allows
a split 30 s.

A claim looks at each ready job that's held up ahead of the one that it gets. With 8,000 of those,
about 35 jobs go out a second in place of 1,600, or 8 with the longest paths.

## Upgrading

Data from any earlier version opens, even with jobs in the queue. If it's from before jobs were
recounted, the first start counts the unsatisfied requests again, and corrects each job's count and
the stats before it serves anything. On data from before there were splits, it also reads every stored
request, unless the queue is empty. Each of those takes 1 or 2 s for each 100,000 requests, or up to
20 s with the longest paths. If the queue is full of those, give that run 1 GB of memory. The version
that wrote such data can't open it afterward.

Data from before there were splits has each job's total cost, but not each request's. So **where such
a total has to be divided, its requests share it in proportion to their paths' costs at the upgrade,**
meaning the first upgrade to a version with splits. It's divided at a split, and once among the jobs
whose counts were wrong. If those had counted requests that were already satisfied, the others take no
more than their paths' costs, and the satisfied ones get the rest, which is at least 1 each. The total
never changes.

**Paths that were stored before escapes were decoded keep their old spelling,** and their requests are
still satisfied. So an old job for `/caf%C3%A9` may run beside a new one for `/café`. No call can name
the old spelling, so such a job can't be stopped, and a hold under it can't be ended by
`DELETE /holds`. To avoid all that, let the queue empty before you upgrade. An old cost for
`/caf%C3%A9` stays listed, but doesn't apply to `/café` and can't be removed. Delete such costs before
you upgrade, and set them again afterward.

## What's proved, and what's only tested

`stet prove` checks the proofs, and `stet test --scripts` runs the tests.

### Proved

The proofs take the store library's word for how its tables work. They also rest on three things that
are only tested:
- The code can tell which paths are inside which.
- A valid call is accepted, and finishes in time. One that's refused or cut off saves nothing.
- A split queues or holds every request in its section. It finds them in a saved tally of the paths
  that were asked for, and no proof says that the tally is right.

Given those, these rules are proved, except where one says that a part is only tested:
- Two spellings that decode to the same text are never read as two different paths. Which spellings
  are accepted, that different pages stay apart, and that each route reads its path so are only tested.
- A request shows as satisfied exactly when a covering job that started after it arrived has been
  recorded as a success. Only a running job can be recorded so, and the record never changes. That a
  worker's success makes that record, and that its failure doesn't, are only tested.
- No route starts a job while its path, an ancestor or a descendant is running, or ends such a job
  to make room. That's about the jobs that the queue has handed out: it can't stop a worker who goes
  on past the lease.
- A lease is never shortened. While it lasts, only its worker can end or change the job, except that
  it can be marked as stopped. Once it's over, no report, renewal or stop takes effect, and the
  server can only queue the job again or split it. At either time, an upgrade may change the job's
  count of requests and their cost. Workers that share a name are told apart by the job's id. The
  look-up of that id is proved, but that each route uses it is only tested.
- Once a job is marked as stopped, it stays so until it ends, its lease never grows, and it's never
  recorded as a success. No claim begins as stopped. That the route marks the job, what its worker is
  then told, and its error, count and split are only tested.
- No route sets a lease to end more than `MAX_RUN` after its claim. When the server checks a job whose
  lease is over, that job ends. That it checks each job on time, that a renewal extends a lease as far
  as it may, and that the worker is told the saved end are only tested.
- Unless its path is held, a new request is put in a covering job whose deadline is at most the
  maximum wait away.
- No edit or merge drops a waiting job's work, gives it a later deadline, or moves it into a section
  that has a rebuild running inside. Nor does a split, for jobs outside its section. But a new request,
  a failed job or a hold's requests can join a section that's waiting for such a rebuild. They then
  wait with it, even past their own deadline.
- The search for a job to hand out never comes up empty while one is past its deadline, unless that
  job overlaps a running one. Which job goes first, and that the route hands out what the search
  finds, are only tested.
- Edits can't keep a waiting section busy. Unless it or a section above is split, the jobs waiting
  inside it never grow in number, and each rebuild that starts there uses one up. Each of those may
  take up to `MAX_RUN`.
- A job that ends without success leaves a waiting job that covers its path, or a hold on that path.
- A hold begins only in place of a failed job that has none waiting above it, and no job waits for its
  path while it lasts. The number of paths that it waits for never rises. If it has requests, it ends
  only by leaving a job that covers them, waiting or just started. That it counts its requests and
  those paths correctly, and that it ends when those paths are satisfied, are only tested.
- A job is queued only for a path that was asked for, or was running or held just before, or for a
  section whose cost has been set and that covers no hold.
- The function that merges jobs never raises what they cost in all, at the current costs, and promotes
  only if that lowers it. That no route promotes in any other way, and that a merge or a promotion is
  made whenever it's due, are only tested.
- A request is refused as `queue_full` only if it would have raised the number of jobs. That's checked
  on every call, by counting them. Which of those requests are refused is only tested.
- A request is saved under its sender's name. A look-up finds just the requests under the name that
  it's given, and its refusal says nothing of anyone else's. That the route passes it the caller's
  name is only tested. Jobs are shared, so their paths, times and errors aren't private (see
  NOTES.md), and one application can fill the queue for all.

### Checked on every change

The server refuses to save a change that breaks any of these:
- The count of requests received is the sum of those in jobs, those held and those satisfied.
- The queue never grows past 10,100 jobs.
- Only applications add requests, only workers claim and report, and only administrators set costs or
  stop jobs.
- A hold ends only when an administrator ends it, a job inside it succeeds, or one above it starts.

It checks the proved rules about saved rows then too.

### Only tested

- Generated days of edits, changing costs and time limits, failures, stops and lapsed leases are
  compared, after each step, with a diary and a plain version of the queue. That covers the quiet
  spell, when merges and splits are made, when holds end, the order in which jobs go out, the waits
  before retries, and that the administrator's counts and savings agree with what the requests show.
  It also checks that no merge outgrows the job limit. Some days fill a tiny queue, and some begin on
  the first release and are upgraded.
- On generated days with broken pages and constant edits, each request that covers no broken page is
  satisfied.
- Generated names, escaped at random, come back in one spelling that names them again, and cover each
  other just as their pages do.
- Tests of the whole server cover how a path is read, who may read what, the routes' JSON, paged lists,
  idempotency keys and long errors. They also check that it notices a lapsed lease, serves several
  workers at once, upgrades old data, and survives crashes and disk faults.
- Scripts run a full queue of the longest paths through the built server, the largest split with and
  without costs, a stop that causes it, requests for busy sections in a full queue, and a day of
  101,000 edits with idempotency keys.
- slow/nested_sections.stet builds up the largest merge, and takes about 135 s. slow/split_shapes.stet
  times the largest splits, with drawn trees, costs and endings, and takes about 200 s. It allows each
  split 4 s, which a slow or busy machine may miss. After `stet build`, run either like this:

      DATA=$(mktemp -d) PROGRAM=$PWD/tmp/main PORT=8120 URL=http://127.0.0.1:8120 \
        stet run slow/nested_sections.stet
