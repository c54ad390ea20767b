// How the routes read a path.
import server/scenarios
import ../main { with_server, with_settings }
import ./actions {
  claim_job, client, expect_stats, forget_cost, listed, post_path, report_success, set_cost,
  status_of, submit,
}

with scenarios

test "a bad path is refused" {
  with_server(() => {
    reply = post_path(client("cms"), "/docs/../secret")
    expect reply.status() == 400 and reply.text_at("field") == "path"
  })
}

test "a bad escape is refused, in a request and in a cost" {
  with_server(() => {
    for path in ["/docs/%2e%2e", "/docs%2Fa", "/a%5Cb", "/a%00", "/a%FF", "/100%", "/a%4"] {
      expect post_path(client("cms"), path).status() == 400
      expect set_cost(path, 2) == 400
      expect forget_cost(path.percent_encode()) == 400
    }

    expect_stats([("requests_received", 0)])
  })
}

test "a path is shown in its one spelling, and its other spellings join its job" {
  with_server(() => {
    for (given, shown) in [
      ("/what%3f", "/what%3F"),
      ("/100%25", "/100%25"),
      ("/%2541", "/%2541"),
      ("/a%20b", "/a b"),
      ("/a b", "/a b"),
      ("/a+b", "/a+b"),
    ] {
      expect post_path(client("cms"), given).text_at("path") == shown
    }

    expect listed("/jobs/waiting", "jobs", ["path", "requests"])
      == ["/%2541 1", "/100%25 1", "/a b 2", "/a+b 1", "/what%3F 1"]
    expect post_path(client("cms"), "/" + "%61".repeat(1_023)).status() == 201
    expect post_path(client("cms"), "/" + "%61".repeat(1_024)).status() == 400
  })
}

test "a page waits for its section's rebuild, though the two were spelled differently" {
  with_settings(["QUIET=0s"], () => {
    _ = submit("/café")
    section = claim_job().text_at("id")
    page = post_path(client("cms"), "/caf%C3%A9/menu")
    expect claim_job(by: client("helper")).status() == 204
    expect page.status() == 201 and page.text_at("path") == "/café/menu"

    expect report_success(section) == 204
    expect status_of(page.text_at("id")) == "waiting"
    expect claim_job(by: client("helper")).text_at("path") == "/café/menu"
  })
}

test "a cost belongs to its section, however either is spelled" {
  with_server(() => {
    root = client("root")
    expect set_cost("/caf%C3%A9", 2) == 204
    expect root.get("/costs").json_at("costs") == `[{"path":"/café","cost":2}]`
    for path in ["/café/a", "/caf%c3%a9/b", "/caf%C3%A9/%63"] { _ = submit(path) }
    waiting = root.get("/jobs/waiting")
    expect waiting.int_at("jobs.size") == 1 and waiting.text_at("jobs.0.path") == "/café"
    expect waiting.int_at("jobs.0.requests") == 3
    expect forget_cost("/caf%25C3%25A9") == 204
    expect root.get("/costs").int_at("costs.size") == 0
  })
}

test "the query that names a cost to forget has its own escapes, in which + is a space" {
  with_server(() => {
    root = client("root")
    for path in ["/a b", "/a+b", "/100%25"] { expect set_cost(path, 2) == 204 }
    for query in ["/a+b", "/100%2525"] { expect forget_cost(query) == 204 }
    expect root.get("/costs").json_at("costs") == `[{"path":"/a+b","cost":2}]`
    expect forget_cost("/a%2Bb") == 204
    expect root.get("/costs").int_at("costs.size") == 0
  })
}
