// Draws splits of nearly a full queue of the longest paths, with every kind of tree, cost and
// ending. Each has to go through at the first try, with time to spare.
import random
import tasks
import web
import /test/built_server {
  check_that, claim_job, client, patient, report_failure, set_cost, shut_down, start, stat,
  submit_many,
}

const rounds = 16
const pages = 9_900
const time_allowed = 4s

type Tree = siblings | pairs | binary | chains
type Costs = unset | low | high
type Ending = failure | stop | lapse

// `depth` is the split section's. It may be asked for along with a section between it and its
// pages, which then takes them all in. Pages that come during the rebuild are jobs for the split to
// replace.
data Shape {
  tree: Tree,
  depth: Int,
  trunk_costs: Costs,
  branch_costs: Costs,
  has_inner_section: Bool,
  comes_during: Bool,
  ending: Ending,
}

// This is test/costly_split.stet's tree, with every section weighed for a promotion.
const costliest = Shape {
  tree: :pairs,
  depth: 0,
  trunk_costs: :high,
  branch_costs: :low,
  has_inner_section: false,
  comes_during: true,
  ending: :failure,
}

fn draw(edit rng: random.Rng) -> Shape {
  Shape {
    tree: Tree.all[rng.below(4)],
    depth: [0, 0, 1, 15][rng.below(4)],
    trunk_costs: [Costs.unset, :low, :high, :high][rng.below(4)],
    branch_costs: Costs.all[rng.below(3)],
    has_inner_section: rng.below(3) == 0,
    comes_during: rng.below(3) > 0,
    ending: Ending.all[rng.below(3)],
  }
}

// Each round has its own trunk, since costs are kept. The root is "".
fn trunk(round: Int, depth: Int) -> Text {
  if depth == 0 { "" } else { "/{round.zero_pad(950)}" + "/s".repeat(depth - 1) }
}

table trunk_depth(tree: Tree) -> Int {
  :siblings => 31
  :pairs    => 30
  :binary   => 18
  :chains   => 16
}

// Returns a page's path below the trunk.
fn branch(tree: Tree, number: Int) -> Text {
  match tree {
    :siblings => "/{number}"
    :pairs => "/{number / 2}/{number % 2}"
    :binary => number.to_radix(2, 14).char_list().map(digit => "/{digit}").join("")
    :chains => "/{number}" + "/s".repeat(15)
  }
}

fn set_costs(root: web.Client, sections: [Text], costs: Costs) {
  if costs is :unset { return }
  cost = if costs is :low { 1 } else { 1_000_000_000 }
  _ = tasks.map_index(sections.size, 32, at => set_cost(root, "{sections[at]}/", cost))
}

fn submit_all(paths: [Text], renewing: Str?) {
  (cms, builder) = (client("cms"), client("builder"))
  for batch in paths.chunks(500) {
    _ = submit_many(cms, batch.size, at => "{batch[at]}/")
    if renewing is some(job) { _ = builder.post("/jobs/{job}/renew", :empty) }
  }
}

// Returns how long the job took to end, once it was due to.
fn end_job(job: Str, section: Str, ending: Ending) -> Duration {
  (builder, root) = (client("builder"), client("root"))
  _ = builder.post("/jobs/{job}/renew", :empty)
  due = Clock.monotonic() + if ending is :lapse { 5s } else { 0s }
  match ending {
    :failure => report_failure(patient(builder), job)
    :stop => {
      _ = root.request("/jobs/running?path={section}/", web.Request { method: "DELETE" })
      _ = patient(builder).send("/jobs/{job}/success", web.Request { method: "POST" })
    }
    :lapse => while stat(root, "jobs_running") > 0 and Clock.monotonic() - due < time_allowed {
      _ = tasks.sleep(20ms)
    }
  }

  Clock.monotonic() - due
}

fn play(round: Int, shape: Shape) {
  (builder, root) = (client("builder"), client("root"))
  (section, depth) = (trunk(round, shape.depth), trunk_depth(shape.tree))
  leaves = List.filled_by(pages, number => trunk(round, depth) + branch(shape.tree, number))
  sections = List.filled_by(depth + 1, at => trunk(round, at))
  set_costs(root, Set.of(leaves.map(leaf => "{leaf.cut_last('/').0}")).keys(), shape.branch_costs)
  set_costs(root, sections, shape.trunk_costs)

  // Each section inside has two more pages, so that it's always weighed for a promotion.
  inside = sections[shape.depth..].flat_map(each => ["{each}/a", "{each}/b"]) + leaves
  submit_all([section], renewing: none)
  if shape.has_inner_section { submit_all([trunk(round, shape.depth + 1)], renewing: none) }
  if not shape.comes_during { submit_all(inside, renewing: none) }
  job = claim_job(builder) else panic("the section isn't available")
  if shape.comes_during { submit_all(inside, renewing: job) }

  time = end_job(job, section, shape.ending)
  Console.print("{time.ms()} ms: {shape}")
  check_that(stat(root, "sections_held") == 1, "it wasn't split")
  check_that(time < time_allowed, "the split had no time to spare")

  submit_all([""], renewing: none)
  _ = root.request("/holds?path={section}/", web.Request { method: "DELETE" })
  last = claim_job(builder) else panic("the site isn't available")
  _ = builder.post("/jobs/{last}/success", :empty)
}

fn main() {
  seed = Random.below(1_000_000)
  Console.print("seed {seed}")
  var rng = random.new(u64(seed))
  server = start(max_wait: "0s", split_after: "1", lease: "5s")
  play(0, costliest)
  for round in 1..rounds { play(round, draw(edit rng)) }
  shut_down(server)
}
