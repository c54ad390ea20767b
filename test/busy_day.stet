// Sends the built server more requests, each with its own idempotency key, than the library would
// take from one caller in a day by default.
import json
import tasks
import web
import ./built_server { check_that, client, shut_down, start, timed }

const edits = 101_000

// Returns the request's id.
fn submit_edit(cms: web.Client, number: Int) -> Text {
  key = "edit-{number}"
  response = cms.request("/requests", web.Request {
    method: "POST",
    headers: [("idempotency-key", key[..])],
    body: :json(json.object().put("path", "/{number % 50}").finish()),
  })

  response.json().at("id").text()
}

fn main() {
  server = start(max_wait: "1h")
  cms = client("cms")

  ids = timed("submitting", () => tasks.map_index(edits, 32, number => submit_edit(cms, number)))
  for number in [0, edits - 1] {
    check_that(submit_edit(cms, number) == ids[number], "a retry made a new request")
  }

  shut_down(server)
}
