// What the service does, as its users see it.
import json
import tasks
import server/access_test { Customer }
import server/request_search
import server/scenarios { Reply, TestClient, anonymous, kill, start, wait }
import server/two_worlds
import ./model { Analyst, Window }
import ./paging { Listing }
import ./plan { Stage }
import ./selection { Value }
import ./scenes/helpers/bodies {
  NameParts, at_least, below, between, bins, name_from, objection, passes, rejects, remark, run_1,
  run_2, three_regions, trial, twin_runs, upgoing, upload,
}
import ./scenes/helpers/lab {
  Lab, Paths, act, add_author, admitted, log_in, open_lab, open_stepped_lab, revise, unblind,
  with_renewed_password, write_plan,
}
import ./scenes/helpers/replies {
  is_labeled, listed_counts, looks_of, outcome, permit_statuses, shows_label, three_lists,
}

with scenarios

const admin_settings: List<Str> = ["ADMIN_NAME=keeper", "ADMIN_PASSWORD=keeper password"]

// For scenes that would otherwise outlast their sessions.
pub const quick_settings: List<Str> = admin_settings + ["COMMENT_PERIOD=1m"]

pub fn with_server(scene: fn()) { scenarios.run(main, settings: admin_settings, scene) }

pub fn with_quick_server(scene: fn()) { scenarios.run(main, settings: quick_settings, scene) }

test "the record has exactly the runs that were approved, by plan and by run" {
  with_quick_server(() => {
    lab = open_lab()
    first = write_plan(lab.ann, between(15, 35), [2, 1])
    expect lab.bo.get("{first.plan}/permits").json_at("items") == "[]"
    lab.approve(lab.ann, first)
    second = revise(lab.ann, first, between(15, 35), [2, 3])
    expect lab.bo.get("/runs/3/permits").json_at("items") == "[]"
    lab.approve(lab.ann, second)

    by_plan = lab.bo.get("{first.plan}/permits")
    expect by_plan.int_at("items.size") == 2 and by_plan.text_at("items.0.approved_by") == "rae"
    expect by_plan.json_at("items.0.runs") == "[1,2]"
      and by_plan.text_at("items.0.status") == "lapsed"
    expect by_plan.json_at("items.1.runs") == "[2,3]"
      and by_plan.text_at("items.1.status") == "unused"
    expect [1, 2, 3].map(run => lab.bo.get("/runs/{run}/permits").int_at("items.size")) == [1, 2, 1]
    expect lab.bo.get("/runs/3/permits").int_at("items.0.version") == 2
    expect lab.bo.get("/runs/4/permits").status() == 404
  })
}

test "a draft's label says nothing about the energy of an event that was counted" {
  highest: Value = each(2537.1234, 1500)
  with_quick_server(() => {
    lab = open_lab(twin_runs(highest))
    first = write_plan(lab.ann, at_least("1000"))
    released = lab.approve_and_unblind(lab.ann, first)
    expect released.int_at("total") == 1 and not is_labeled(released)

    second = revise(lab.ann, first, at_least("2000"))
    for reader in [lab.ann, lab.bo] {
      expect is_labeled(reader.get(second.version)) and is_labeled(reader.get(first.plan))
      expect not is_labeled(reader.get(first.version))
    }

    expect lab.ann.get("{first.version}/result").body == released.body
  })
}

test "a permit says who cleared each step, and when it was opened" {
  with_quick_server(() => {
    (lab, paths) = open_stepped_lab()
    expect permit_statuses(lab, paths) == "unused unused waiting"
    _ = unblind(lab.ann, paths)
    expect permit_statuses(lab, paths) == "opened opened waiting"
    expect lab.bo.get("{paths.plan}/permits").json_at("items.0.steps.1")
      == `{"step":2,"status":"waiting","cleared_by":null,"cleared_at":null,"opened_at":null}`

    expect lab.admin.put("/people/sam", `{"reviews":["diffuse"]}`).status() == 200
    for action in ["look", "steps/2/clear"] { expect act(lab.sam, paths, action).status() == 200 }
    lab.dismiss("sam")
    expect permit_statuses(lab, paths) == "opened opened unused"
    _ = unblind(lab.ann, paths)
    expect permit_statuses(lab, paths) == "opened opened opened"

    listed = lab.bo.get("{paths.plan}/permits")
    expect [0, 1].map(i => listed.text_at("items.0.steps.{i}.cleared_by")) == ["rae", "sam"]
    times = ["0.cleared", "0.opened", "1.cleared", "1.opened"].map(
      what => listed.text_at("items.0.steps.{what}_at")
    )
    expect times[0] == listed.text_at("items.0.approved_at")
    expect times[1] == listed.text_at("items.0.opened_at")
    expect times[0] < times[1] < times[2] < times[3]
  })
}

test "a revision lapses the steps that aren't open, whether or not they were cleared" {
  progress = each(0..3)
  with_quick_server(() => {
    (lab, paths) = open_stepped_lab()
    if progress >= 1 { _ = unblind(lab.ann, paths) }
    if progress >= 2 { lab.look_and_clear(paths, 2) }
    _ = revise(lab.ann, paths, "{upgoing},{at_least("2000")}", [1, 2])
    expect permit_statuses(lab, paths)
      == if progress == 0 { "lapsed lapsed lapsed" } else { "opened opened lapsed" }
  })
}

test "an opened permit has the total in its plan's list, and the run's count in a run's" {
  (lowest, expected) =
    each(("1000", "5 false | 4 false | 1 false"), ("10000", "1 false | 1 false | 0 false"))
  with_quick_server(() => {
    lab = open_lab([run_1(), run_2()])
    paths = lab.approved_plan(lab.ann, at_least(lowest), [1, 2])
    expect lab.ann.get("{paths.plan}/permits").text_at("items.0.status") == "unused"
    expect three_lists(lab.ann, paths) == "- | - | -"
    _ = unblind(lab.ann, paths)
    expect three_lists(lab.ann, paths) == expected
    kill()
    start([])
    expect three_lists(lab.ann, paths) == expected
  })
}

test "each permit has its own result's count and label, and a lapsed one has neither" {
  with_quick_server(() => {
    lab = open_lab([run_1(), run_2()])
    first = lab.approved_plan(lab.ann, at_least("1000"), [1, 2])
    _ = unblind(lab.ann, first)
    lab.approve(lab.ann, revise(lab.ann, first, at_least("2000"), [1, 2]))
    _ = lab.approve_and_unblind(lab.ann, revise(lab.ann, first, at_least("3000"), [1, 2]))
    expect lab.ann.get("{first.plan}/permits").text_at("items.1.status") == "lapsed"
    expect three_lists(lab.ann, first)
      == "5 false, -, 3 true | 4 false, -, 2 true | 1 false, -, 1 true"
  })
}

test "a run's list has counts on each of its pages" {
  with_quick_server(() => {
    lab = open_lab([run_1(), run_2()])
    paths = lab.approved_plan(lab.ann, at_least("1000"), [1, 2])
    _ = unblind(lab.ann, paths)
    _ = lab.approve_and_unblind(lab.ann, write_plan(lab.ann, below("500"), [2]))
    first = lab.ann.get("/runs/2/permits?limit=1")
    last = lab.ann.get("/runs/2/permits?limit=1&from={first.text_at("next")}")
    expect listed_counts(first) == ["1 false"] and listed_counts(last) == ["3 false"]
    expect last.json_at("next") == "null"
    expect listed_counts(lab.ann.get("/runs/1/permits")) == ["4 false"]
  })
}

test "a permit's count grows as its steps open, and its steps gain nothing" {
  with_quick_server(() => {
    (lab, paths) = open_stepped_lab()
    _ = unblind(lab.ann, paths)
    expect three_lists(lab.ann, paths) == "5 false | 1 false | 4 false"
    lab.look_and_clear(paths, 2)
    expect three_lists(lab.ann, paths) == "5 false | 1 false | 4 false"
    _ = unblind(lab.ann, paths)
    expect three_lists(lab.ann, paths) == "9 false | 4 false | 5 false"
    steps = lab.ann.get("{paths.plan}/permits").json_at("items.0.steps")
    expect not (steps.contains("count") or steps.contains("changed_after_looking"))
  })
}

test "a permit keeps its count if a revision ends its other steps" {
  with_quick_server(() => {
    (lab, paths) = open_stepped_lab()
    _ = unblind(lab.ann, paths)
    expect shows_label(lab, revise(lab.ann, paths, upgoing, [1, 2]))
    expect permit_statuses(lab, paths) == "opened opened lapsed"
    expect three_lists(lab.ann, paths) == "5 false | 1 false | 4 false"
  })
}

test "a permit's count and label cover just the steps that its reader is on record for" {
  with_quick_server(() => {
    (lab, paths) = open_stepped_lab()
    _ = unblind(lab.ann, paths)
    lab.look_and_clear(paths, 2)
    _ = lab.approve_and_unblind(lab.ann, write_plan(lab.ann, at_least("10000")))
    _ = unblind(lab.ann, paths)
    expect three_lists(lab.ann, paths) == "9 true | 4 true, 1 false | 5 true"
    expect three_lists(lab.rae, paths) == "5 false | 1 false, - | 4 false"
    expect act(lab.rae, paths, "look").status() == 200
    expect three_lists(lab.rae, paths) == "9 true | 4 true, - | 5 true"
  })
}

test "a list gives no count to a reader who isn't on record, and saves nothing" {
  with_quick_server(() => {
    lab = open_lab([run_1(), run_2()])
    paths = lab.approved_plan(lab.ann, at_least("1000"), [1, 2])
    _ = unblind(lab.ann, paths)
    add_author(lab.ann, lab.bo, revise(lab.ann, paths, below("1000")))
    rows = scenarios.stored_rows()
    for reader in [lab.bo, lab.rae, lab.sam, lab.admin] {
      expect three_lists(reader, paths) == "- | - | -"
    }

    for path in ["{paths.plan}/permits", "/runs/2/permits"] {
      without_count = lab.sam.get(path).body
      added = `,"count":N,"changed_after_looking":false}]`.replace(
        "N",
        if path.starts_with("/runs") { "1" } else { "5" },
      )
      expect lab.ann.get(path).body == without_count.replace("}]", added)
    }

    expect scenarios.stored_rows() == rows
    expect act(lab.sam, paths, "look").status() == 200
    expect three_lists(lab.sam, paths) == "5 false | 4 false | 1 false"
  })
}

test "an unblinding or a look that's sent a body or a query is refused, and records nothing" {
  with_quick_server(() => {
    (lab, paths) = open_stepped_lab()
    path = "{paths.version}/unblind"
    for body in [`{"step":2,"dry_run":true}`, `{"step":1}`, "[]", "yes"] {
      expect lab.ann.post(path, body).status() == 400
    }

    expect lab.ann.post("{path}?dry_run=true", "").status() == 400
    expect permit_statuses(lab, paths) == "unused unused waiting"
    expect looks_of(lab, "ann").is_empty()
    released = lab.ann.post(path, `{}`)
    expect released.status() == 201 and released.int_at("total") == 5

    expect act(lab.rae, paths, "look", `{"step":1}`).status() == 400
    expect looks_of(lab, "rae").is_empty()
    expect act(lab.rae, paths, "look").status() == 200
  })
}

// Takes a plan through the six requests that need no input, each of which is made by `send`.
fn take_bare_steps(send: fn(TestClient, Str) -> Reply) {
  lab = open_lab()
  paths = write_plan(lab.ann, upgoing, [1, 2], three_regions)
  expect lab.ann.put("{paths.plan}/invitations/bo", "").status() == 200
  expect send(lab.bo, "{paths.plan}/authors").status() == 200
  expect send(lab.ann, "{paths.version}/submit").status() == 200
  expect act(lab.rae, paths, "review", passes).status() == 200
  wait(1m)
  expect send(lab.rae, "{paths.version}/approve").status() == 200
  expect send(lab.ann, "{paths.version}/unblind").status() == 201
  expect send(lab.rae, "{paths.version}/look").status() == 200
  expect send(lab.rae, "{paths.version}/steps/2/clear").status() == 200
}

test "a request that needs no input refuses a dry run, and then succeeds with no body" {
  with_quick_server(() => take_bare_steps((client, path) => {
    expect client.post(path, `{"dry_run":true}`).status() == 400
    client.post(path, "")
  }))
}

const json_parts: List<Text> = [`{}`, `{`, `}`, " ", `"step":1`, "[]", "null", "a=b"]
type JsonPart = Int where 0 <= it < 8
type JsonParts = List<JsonPart> where it.size <= 4

test "a request that needs no input takes just no body or an empty object, and no query" (
  parts: JsonParts,
  parameter: NameParts,
  has_value: Bool,
  is_form: Bool,
) {
  body = parts.map(part => json_parts[part]).join("")
  query = name_from(parameter).percent_encode() + if has_value { "=true" } else { "" }
  body_type: scenarios.BodyType = if is_form { :form } else { :json }
  is_bare = body.is_empty() or body.replace(" ", "") == `{}`
  with_quick_server(() => take_bare_steps((client, path) => {
    rows = scenarios.stored_rows()
    expect client.post("{path}?{query}", if is_bare { body } else { "" }).status() == 400
    if not is_bare { expect client.post(path, body, body_type).status() == 400 }
    expect scenarios.stored_rows() == rows
    client.post(path, if is_bare { body } else { " \{\n} " }, body_type)
  }))
}

// This asks the server for its routes, so it covers one that's added later.
test "no POST about a plan ignores a field that it doesn't know" {
  with_server(() => {
    ann = open_lab().ann
    for (method, pattern) in scenarios.served_routes() {
      if method != "POST" or not pattern.starts_with("/plans") { continue }
      for path in scenarios.fill_in_path(pattern, ["1"]) {
        expect ann.post(path, `{"dry_run":true}`).status() == 400
      }
    }
  })
}

// Takes Ann's plan through both steps. Returns everyone's replies until step 2 is opened, and Bo's
// after that too.
fn replies_before_the_signal(lab: Lab, paths: Paths) -> List<Reply> {
  var replies = List<Reply>()
  for i, (actor, action) in [
    (lab.ann, "unblind"),
    (lab.ann, "unblind"),
    (lab.bo, "look"),
    (lab.rae, "look"),
    (lab.rae, "steps/2/clear"),
    (lab.ann, "unblind"),
  ] {
    (reply, is_last) = (act(actor, paths, action), i == 5)
    if is_last { expect reply.status() == 201 } else { replies.push(reply) }
    for reader in [lab.bo, lab.ann, lab.rae].first_items(if is_last { 1 } else { 3 }) {
      for path in [
        paths.plan,
        paths.version,
        "{paths.version}/result",
        "{paths.plan}/permits",
        "/runs/1/permits",
        "/people/{reader.name}/looks",
      ] {
        replies.push(reader.get(path))
      }
    }
  }

  replies + [lab.bo.get(write_plan(lab.bo, at_least("1000")).version)]
}

fn without_ids_and_times(reply: Reply) -> Text {
  parts = reply.body.split('"').filter(part => part.size < 20 or not part[0].is_digit())
  "{reply.status()} {parts.join(" ")}"
}

test "a step's events make no difference to anyone who isn't on record for it" {
  var worlds = List<List<Text>>()
  scenarios.run(main, autostart: false, () => {
    for i, first_run in [run_1(), upload("detector", [900])] {
      start(quick_settings.map(setting => copy setting) + ["DATA=world-{i}"])
      (lab, paths) = open_stepped_lab(first_run)
      worlds.push(replies_before_the_signal(lab, paths).map(without_ids_and_times))
      expect act(lab.bo, paths, "look").int_at("total") == [9, 6][i]
    }
  })

  expect worlds[0] == worlds[1]
}

test "a list that races an opening has the counts of just the steps that it shows as opened" {
  with_quick_server(() => {
    (lab, paths) = open_stepped_lab()
    _ = unblind(lab.ann, paths)
    lab.look_and_clear(paths, 2)
    replies = simulate(only: [], () => tasks.map_index(3, i => match i {
      0 => act(lab.ann, paths, "unblind")
      1 => lab.ann.get("/runs/1/permits")
      else => lab.rae.get("/runs/1/permits")
    }))

    is_opened = replies[1].text_at("items.0.steps.1.status") == "opened"
    expect listed_counts(replies[1]) == [if is_opened { "4 false" } else { "1 false" }]
    expect replies[0].status() == 201 and listed_counts(replies[2]) == ["1 false"]
  })
}

// This runs in two worlds, whose run 4 has nothing in common but the count that Ann's first version
// gets. Everyone then tries every route, and nobody may be sent anything different.
test "no answer depends on hidden events, apart from an approved version's counts" {
  set_time_limit(5m)
  two_worlds.run(
    with_quick_server,
    worlds => {
      var lab = open_lab()
      lab.ann = with_renewed_password(lab.ann)

      // The test needs someone who can tell the worlds apart, so Zoe's plan counts the whole run.
      zoe = admitted(lab.admin, "zoe")
      other_events =
        upload("detector", [10, 24, 30, 30], `"zenith_deg":60,"charge_pe":0.5,"track_score":0.1`)
      _ = worlds.secretly_either(
        owner: zoe,
        outsiders: [lab.ann, lab.rae, lab.admin, anonymous()],
        () => lab.admin.put("/runs/4", upload("detector", [20])),
        () => lab.admin.put("/runs/4", other_events),
      )
      by_zoe = write_plan(zoe, between(0, 99), [4])
      _ = lab.approve_and_unblind(zoe, by_zoe)

      first = write_plan(lab.ann, between(15, 25), [4])
      _ = lab.approve_and_unblind(lab.ann, first)
      second = revise(lab.ann, first, between(25, 35), [4])
      lab.pass_review(lab.ann, second)
      expect act(lab.rae, second, "comments", objection).status() == 201
      add_author(lab.ann, lab.rae, write_plan(lab.ann, between(0, 15), [4]))

      // A first look, a repeated one, and two that are refused.
      for _ in 0..2 { expect act(lab.rae, first, "look").status() == 200 }

      expect outcome(act(lab.rae, second, "look")) == "409 still_blind"
      expect outcome(act(lab.admin, by_zoe, "look")) == "403 not_admitted"

      // Each of these drafts selects the counted event in just one of the worlds.
      for cut in [
        at_least("22"),
        at_least("90", of: "zenith_deg"),
        at_least("0.8", of: "charge_pe"),
        at_least("0.3", of: "track_score"),
      ] {
        _ = write_plan(lab.ann, cut, [4])
      }
    },
    // A made-up look could get Zoe's result, so the scene has its own. No plan here has steps to
    // clear, which is left to the next test.
    except: [
      "POST /plans/:id/versions/:number/look",
      "POST /plans/:id/versions/:number/steps/:step/clear",
    ],
  )
}

// The worlds differ only in step 2. Rae has cleared that, and hasn't looked since Ann opened it.
test "no route tells a step's counts to a reviewer who has seen only the steps before it" {
  set_time_limit(5m)
  two_worlds.run(
    with_quick_server,
    worlds => {
      var lab = open_lab([])
      lab.rae = with_renewed_password(lab.rae)
      _ = worlds.secretly_either(
        owner: lab.ann,
        outsiders: [lab.rae],
        () => lab.admin.put("/runs/1", upload("detector", [50])),
        () => lab.admin.put("/runs/1", upload("detector", [50, 150])),
      )
      paths = write_plan(lab.ann, "", [1], bins(3))
      _ = lab.approve_and_unblind(lab.ann, paths)
      lab.look_and_clear(paths, 2)
      _ = unblind(lab.ann, paths)
      expect outcome(act(lab.rae, paths, "steps/3/clear")) == "403 not_looked"
      expect outcome(act(lab.rae, paths, "comments", remark)) == "409 wrong_stage"
    },
    // A look would put her on record. The scene has its own clearances, since making them up takes
    // more requests than the test runner allows.
    except: [
      "POST /plans/:id/versions/:number/look",
      "POST /plans/:id/versions/:number/steps/:step/clear",
    ],
  )
}

test "a look gets the same status, headers and body, whatever else the run holds" {
  run = each(upload("detector", [50, 900, 2537.1234]), upload("detector", [1500]))
  with_quick_server(() => {
    lab = open_lab([run, upload("detector", [50, 900, 2537.1234])])
    paths = write_plan(lab.ann, at_least("1000"))
    id = lab.approve_and_unblind(lab.ann, paths).text_at("plan")
    for _ in 0..2 {
      looked = act(lab.bo, paths, "look")
      expect looked.header_text.lines().filter(line => not line.starts_with("date:")).sorted() == [
        "HTTP/1.1 200 OK",
        "cache-control: no-store",
        "connection: close",
        "content-length: 124",
        "content-type: application/json",
        "x-content-type-options: nosniff",
      ]

      expect looked.body.replace(id, "ID")
        == `{"plan":"ID","version":1,`
          + `"changed_after_looking":false,"total":1,"runs":[{"run":1,"count":1}]}`
    }
  })
}

fn with_loaded_server(scene: fn()) {
  with_quick_server(() => {
    admin = log_in("keeper")
    expect admin.put("/practice", upload("simulation", [10, 20])).status() == 204
    expect admin.put("/runs/1", upload("detector", [10, 20, 30])).status() == 201
    scene()
  })
}

// Takes a plan through every step, so that the next two tests have a working request for each
// route.
fn set_up_team(name: Str) -> Customer {
  admin = log_in("keeper")
  lab = Lab {
    admin,
    ann: admitted(admin, name),
    bo: admitted(admin, "{name}bo"),
    rae: admitted(admin, "{name}rae", `["diffuse"]`),
    sam: with_renewed_password(admitted(admin, "{name}sam")),
  }

  run = 1 + admin.get("/runs").int_at("items.size")
  expect admin.put("/runs/{run}", upload("detector", [20])).status() == 201
  first = write_plan(lab.ann, between(15, 25), [1, run])
  add_author(lab.ann, lab.bo, first)
  lab.pass_review(lab.ann, first)
  expect act(lab.sam, first, "comments", objection).status() == 201
  expect act(lab.rae, first, "comments/1/settle", remark).status() == 201
  wait(1m)
  expect act(lab.rae, first, "approve").status() == 200
  expect act(lab.ann, first, "unblind").status() == 201
  expect act(lab.sam, first, "look").status() == 200
  _ = revise(lab.ann, first, between(15, 35), [1, run])
  expect lab.ann.put("{first.plan}/invitations/{name}sam", "").status() == 200

  expect lab.ann.post("/practice/trials", trial("", bins(2))).status() == 200
  stepped = revise(lab.ann, write_plan(lab.ann, "", [1], bins(2)), "", [run], bins(2))
  _ = lab.approve_and_unblind(lab.ann, stepped)
  lab.look_and_clear(stepped, 2)

  expect admin.delete("/people/{admitted(admin, "{name}gone").name}").status() == 204
  Customer {
    people: [lab.ann, lab.bo, lab.rae, lab.sam],
    staff: [admin],
    staff_only: ["PUT DELETE /people/:name", "PUT /practice", "PUT /runs/:run"],
    refused: [(log_in("{name}gone"), "/* except /join /login /logout /password /healthz")],
  }
}

test "every route refuses those who aren't in the collaboration" {
  set_time_limit(5m)
  access_test.run(with_loaded_server, set_up_team, [:shared("/*")])
}

// This sends thousands of generated requests, and fails on a broken rule, a panic or a 500.
test "no sequence of requests breaks a rule" (seed: request_search.Seed) {
  set_time_limit(5m)
  request_search.run(with_loaded_server, seed, set_up_team)
}

// A version of one of two plans, and the stage that it gets to.
data Attempt { by: Analyst, window: Window, reaches: Stage }
type Attempts = List<Attempt> where it.size <= 8

fn take_to(lab: Lab, author: TestClient, paths: Paths, stage: Stage) {
  match stage {
    :draft => {}
    :in_review | :rejected => {
      expect act(author, paths, "submit").status() == 200
      if stage is :rejected {
        expect act(lab.rae, paths, "review", rejects).status() == 200
      }
    }
    :in_comment => lab.pass_review(author, paths)
    :approved => lab.approve(author, paths)
    :partly_unblinded | :unblinded => { _ = lab.approve_and_unblind(author, paths) }
  }
}

data Permit is json.Json { plan: Text, version: Int, status: Text, runs: List<Int> = [] }

// Reads a list of permits a page at a time. Returns each one's version and status, and its runs if
// they're given.
fn read_permits(reader: TestClient, path: Str) -> List<Text> {
  var found = List<Text>(), from = ""
  loop {
    page = json.decode<Listing<Permit>>(reader.get("{path}/permits?limit=1&from={from}").body)
    for item in page.items {
      found.push("/plans/{item.plan}/versions/{item.version} {item.status} {item.runs}")
    }

    from = page.next else return found.sorted()
  }
}

test "both lists of permits have each approval once, and nothing else" (attempts: Attempts) {
  with_quick_server(() => {
    lab = open_lab()
    var latest = Map<Analyst, Paths>(), approved = List<(Paths, Attempt)>()
    for attempt in attempts {
      (author, runs) = ([lab.ann, lab.bo][Int(attempt.by)], attempt.window.runs())
      has_steps = attempt.reaches is :partly_unblinded
      cuts: Text = if has_steps { "" } else { between(15, 35) }
      regions: List<Text>? = if has_steps { bins(2) } else { none }
      paths = match latest.get(attempt.by) {
        some(earlier) => revise(author, earlier, cuts, runs, regions)
        none => write_plan(author, cuts, runs, regions)
      }

      latest[attempt.by] = paths
      take_to(lab, author, paths, attempt.reaches)
      if attempt.reaches is :approved | :partly_unblinded | :unblinded {
        approved.push((paths, attempt))
      }
    }

    var expected = Map<Text, List<Text>>()
    for (paths, attempt) in approved {
      is_latest = latest.get(attempt.by) == paths
      status = if attempt.reaches is :partly_unblinded | :unblinded {
        "opened"
      } else if is_latest {
        "unused"
      } else {
        "lapsed"
      }

      on = attempt.window.runs()
      expected.get_or_insert(paths.plan, []).push("{paths.version} {status} {on}")
      for run in on {
        expected.get_or_insert("/runs/{run}", []).push("{paths.version} {status} []")
      }
    }

    for path in latest.map((_, paths) => paths.plan) + [1, 2, 3].map(run => "/runs/{run}") {
      expect read_permits(lab.sam, path) == expected.get_or_insert(path, []).sorted()
    }
  })
}
