// The six requests that need no input, and refuse any.
import server/scenarios { Reply, TestClient, wait }
import /src/main { with_quick_server, with_server }
import ./helpers/bodies { NameParts, name_from, passes, three_regions, upgoing }
import ./helpers/lab { act, open_lab, open_stepped_lab, write_plan }
import ./helpers/replies { looks_of, permit_statuses }

with scenarios

test "an unblinding or a look that's sent a body or a query is refused, and records nothing" {
  with_quick_server(() => {
    (lab, paths) = open_stepped_lab()
    path = "{paths.version}/unblind"
    for body in [`{"step":2,"dry_run":true}`, `{"step":1}`, "[]", "yes"] {
      expect lab.ann.post(path, body).status() == 400
    }

    expect lab.ann.post("{path}?dry_run=true", "").status() == 400
    expect permit_statuses(lab, paths) == "unused unused waiting"
    expect looks_of(lab, "ann").is_empty()
    released = lab.ann.post(path, `{}`)
    expect released.status() == 201 and released.int_at("total") == 5

    expect act(lab.rae, paths, "look", `{"step":1}`).status() == 400
    expect looks_of(lab, "rae").is_empty()
    expect act(lab.rae, paths, "look").status() == 200
  })
}

// Takes a plan through the six requests that need no input, each of which is made by `send`.
fn make_bare_requests(send: fn(TestClient, Str) -> Reply) {
  lab = open_lab()
  paths = write_plan(lab.ann, upgoing, [1, 2], three_regions)
  expect lab.ann.put("{paths.plan}/invitations/bo", "").status() == 200
  expect send(lab.bo, "{paths.plan}/authors").status() == 200
  expect send(lab.ann, "{paths.version}/submit").status() == 200
  expect act(lab.rae, paths, "review", passes).status() == 200
  wait(1m)
  expect send(lab.rae, "{paths.version}/approve").status() == 200
  expect send(lab.ann, "{paths.version}/unblind").status() == 201
  expect send(lab.rae, "{paths.version}/look").status() == 200
  expect send(lab.rae, "{paths.version}/steps/2/clear").status() == 200
}

test "a request that needs no input refuses a dry run, and then succeeds with no body" {
  with_quick_server(() => make_bare_requests((client, path) => {
    expect client.post(path, `{"dry_run":true}`).status() == 400
    client.post(path, "")
  }))
}

const json_parts: List<Text> = [`{}`, `{`, `}`, " ", `"step":1`, "[]", "null", "a=b"]

type JsonPart = Int where 0 <= it < 8

type JsonParts = List<JsonPart> where it.size <= 4

test "a request that needs no input takes just no body or an empty object, and no query" (
  parts: JsonParts,
  parameter: NameParts,
  has_value: Bool,
  is_form: Bool,
) {
  body = parts.map(part => json_parts[part]).join("")
  query = name_from(parameter).percent_encode() + if has_value { "=true" } else { "" }
  body_type: scenarios.BodyType = if is_form { :form } else { :json }
  is_bare = body.is_empty() or body.replace(" ", "") == `{}`
  with_quick_server(() => make_bare_requests((client, path) => {
    rows = scenarios.stored_rows()
    expect client.post("{path}?{query}", if is_bare { body } else { "" }).status() == 400
    if not is_bare { expect client.post(path, body, body_type).status() == 400 }
    expect scenarios.stored_rows() == rows
    client.post(path, if is_bare { body } else { " \{\n} " }, body_type)
  }))
}

// This asks the server for its routes, so it covers one that's added later.
test "no POST about a plan ignores a field that it doesn't know" {
  with_server(() => {
    ann = open_lab().ann
    for (method, pattern) in scenarios.served_routes() {
      if method != "POST" or not pattern.starts_with("/plans") { continue }
      for path in scenarios.fill_in_path(pattern, ["1"]) {
        expect ann.post(path, `{"dry_run":true}`).status() == 400
      }
    }
  })
}
