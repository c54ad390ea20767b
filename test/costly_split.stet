// Splits a deep section into nearly a full queue, when it and every section around it have costs.
// Other scripts run beside this one, so its time is judged by slow/split_shapes.stet.
import tasks
import ./built_server {
  check_that, claim_job, client, patient, report_failure, set_cost, shut_down, start, stat, submit,
  submit_many, timed,
}

const pairs = 4_965

fn section_at(depth: Int) -> Text {
  if depth == 0 { "" } else { "/{"s".repeat(950)}" + "/s".repeat(depth - 1) }
}

fn main() {
  server = start(max_wait: "60s", split_after: "1")
  (cms, builder, root) = (client("cms"), client("builder"), client("root"))
  section = section_at(30)

  _ = tasks.map_index(pairs, 32, number => set_cost(root, "{section}/{number.zero_pad(4)}", 1))
  _ = submit(cms, section)
  job = claim_job(builder) else panic("the section isn't available")
  for depth in 0..30 {
    for name in ["a", "b"] { _ = submit(cms, "{section_at(depth)}/{name}") }
  }

  for depth in 0..30 { set_cost(root, "{section_at(depth)}/", 1) }
  set_cost(root, section, 1_000_000_000)
  _ = submit_many(cms, 2 * pairs, at => "{section}/{(at / 2).zero_pad(4)}/{at % 2}")

  timed("splitting", () => report_failure(patient(builder), job))
  hold = root.get("/holds").json()
  check_that(
    hold.at("holds").item(0).at("path").text() == section
      and hold.at("holds").item(0).at("requests").int() == 1,
    "the section isn't held",
  )
  check_that(
    stat(root, "jobs_running") == 0 and stat(root, "jobs_waiting") == 5_025,
    "the wrong jobs are queued",
  )
  shut_down(server)
}
