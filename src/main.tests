// What the service does, as its users see it.
import json
import tasks
import server/access_test { Customer }
import server/request_search
import server/scenarios { Reply, TestClient, anonymous, kill, start, wait }
import server/two_worlds
import ./model { Analyst, Memory, Window }
import ./paging { Listing }
import ./plan { Stage }
import ./result_view { ResultView }
import ./selection { Value }
import ./scenes/helpers/bodies {
  NameParts, at_least, below, between, bins, name_from, named, objection, passes, rejects, remark,
  run_1, run_2, three_regions, trial, twin_runs, upgoing, upload,
}
import ./scenes/helpers/lab {
  Lab, Paths, act, add_author, admitted, log_in, open_lab, open_stepped_lab, revise, unblind,
  with_renewed_password, write_plan,
}
import ./scenes/helpers/replies {
  count_in_list, is_labeled, listed_counts, looks_of, outcome, permit_statuses, region_counts,
  shows_label, three_lists, total_and_label,
}

with scenarios

const admin_settings: List<Str> = ["ADMIN_NAME=keeper", "ADMIN_PASSWORD=keeper password"]

// For scenes that would otherwise outlast their sessions.
pub const quick_settings: List<Str> = admin_settings + ["COMMENT_PERIOD=1m"]

pub fn with_server(scene: fn()) { scenarios.run(main, settings: admin_settings, scene) }

pub fn with_quick_server(scene: fn()) { scenarios.run(main, settings: quick_settings, scene) }

test "the record has exactly the runs that were approved, by plan and by run" {
  with_quick_server(() => {
    lab = open_lab()
    first = write_plan(lab.ann, between(15, 35), [2, 1])
    expect lab.bo.get("{first.plan}/permits").json_at("items") == "[]"
    lab.approve(lab.ann, first)
    second = revise(lab.ann, first, between(15, 35), [2, 3])
    expect lab.bo.get("/runs/3/permits").json_at("items") == "[]"
    lab.approve(lab.ann, second)

    by_plan = lab.bo.get("{first.plan}/permits")
    expect by_plan.int_at("items.size") == 2 and by_plan.text_at("items.0.approved_by") == "rae"
    expect by_plan.json_at("items.0.runs") == "[1,2]"
      and by_plan.text_at("items.0.status") == "lapsed"
    expect by_plan.json_at("items.1.runs") == "[2,3]"
      and by_plan.text_at("items.1.status") == "unused"
    expect [1, 2, 3].map(run => lab.bo.get("/runs/{run}/permits").int_at("items.size")) == [1, 2, 1]
    expect lab.bo.get("/runs/3/permits").int_at("items.0.version") == 2
    expect lab.bo.get("/runs/4/permits").status() == 404
  })
}

test "a revision that selects a seen event is labeled for good, and the blind result isn't" {
  with_quick_server(() => {
    lab = open_lab()
    first = write_plan(lab.ann, between(20, 21))
    expect not is_labeled(lab.approve_and_unblind(lab.ann, first))
    second = revise(lab.ann, first, between(20, 50), [1, 2])
    expect is_labeled(lab.bo.get(second.version)) and is_labeled(lab.bo.get(first.plan))

    third = revise(lab.ann, first, between(40, 50), [2])  // This one selects nothing that was seen.
    expect is_labeled(lab.approve_and_unblind(lab.ann, third))
    expect not is_labeled(lab.ann.get("{first.version}/result"))
    expect not is_labeled(lab.bo.get(first.version))
  })
}

test "a revision that couldn't select a seen event isn't labeled" {
  with_quick_server(() => {
    lab = open_lab()
    first = write_plan(lab.ann, between(15, 25))
    expect lab.approve_and_unblind(lab.ann, first).int_at("total") == 1  // It's the one at 20 GeV.

    // These runs have events that look just like it.
    _ = revise(lab.ann, first, between(15, 25), [2, 3])
    _ = revise(lab.ann, first, between(0, 15))
    last = revise(lab.ann, first, between(25, 50), [1, 2])
    expect not is_labeled(lab.approve_and_unblind(lab.ann, last))

    // These cuts overlap the first version's, though not on its event.
    expect is_labeled(lab.bo.get(revise(lab.ann, first, between(0, 20)).version))
  })
}

test "a new plan or a new team doesn't escape the label" {
  with_quick_server(() => {
    lab = open_lab()
    _ = lab.approve_and_unblind(lab.ann, write_plan(lab.ann, between(15, 25)))
    expect is_labeled(lab.bo.get(write_plan(lab.ann, between(15, 35)).plan))

    by_bo = write_plan(lab.bo, between(15, 35))
    expect lab.bo.put("{by_bo.plan}/invitations/ann", "").status() == 200
    expect not is_labeled(lab.bo.get(by_bo.plan))
    expect is_labeled(lab.ann.post("{by_bo.plan}/authors", ""))
  })
}

test "looking at another team's result counts against a draft, a revision and a frozen plan" {
  with_quick_server(() => {
    lab = open_lab()
    draft = write_plan(lab.bo, between(15, 35))
    frozen = write_plan(lab.bo, between(15, 35))
    revised = revise(lab.bo, write_plan(lab.bo, between(0, 1)), between(15, 35))
    for paths in [frozen, revised] { lab.approve(lab.bo, paths) }

    by_ann = write_plan(lab.ann, between(15, 25))
    _ = lab.approve_and_unblind(lab.ann, by_ann)
    expect act(lab.bo, by_ann, "look").status() == 200

    expect is_labeled(act(lab.bo, draft, "submit"))
    expect is_labeled(act(lab.bo, revised, "unblind"))
    expect is_labeled(act(lab.bo, frozen, "unblind"))
  })
}

test "a draft's label says nothing about the energy of an event that was counted" {
  highest: Value = each(2537.1234, 1500)
  with_quick_server(() => {
    lab = open_lab(twin_runs(highest))
    first = write_plan(lab.ann, at_least("1000"))
    released = lab.approve_and_unblind(lab.ann, first)
    expect released.int_at("total") == 1 and not is_labeled(released)

    second = revise(lab.ann, first, at_least("2000"))
    for reader in [lab.ann, lab.bo] {
      expect is_labeled(reader.get(second.version)) and is_labeled(reader.get(first.plan))
      expect not is_labeled(reader.get(first.version))
    }

    expect lab.ann.get("{first.version}/result").body == released.body
  })
}

test "a count of zero is a look at the whole selection" {
  with_quick_server(() => {
    lab = open_lab(twin_runs())
    first = write_plan(lab.ann, at_least("5000"))
    expect lab.approve_and_unblind(lab.ann, first).int_at("total") == 0
    second = revise(lab.ann, first, at_least("2000"))
    expect shows_label(lab, second)
    released = lab.approve_and_unblind(lab.ann, second)
    expect released.int_at("total") == 1 and is_labeled(released)
  })
}

test "cuts that only touch share no event, but the least overlap earns the label for good" {
  with_quick_server(() => {
    lab = open_lab(twin_runs())
    first = write_plan(lab.ann, at_least("1000"))
    _ = lab.approve_and_unblind(lab.ann, first)
    expect not shows_label(lab, revise(lab.ann, first, below("1000")))
    expect shows_label(lab, revise(lab.ann, first, below("1000.0001")))
    expect shows_label(lab, revise(lab.ann, first, below("1000")))
  })
}

test "the label takes a shared run, even for a brand-new plan" {
  with_quick_server(() => {
    lab = open_lab(twin_runs())
    first = write_plan(lab.ann, at_least("1000"))
    _ = lab.approve_and_unblind(lab.ann, first)
    expect not shows_label(lab, revise(lab.ann, first, at_least("1000"), [2]))
    expect shows_label(lab, write_plan(lab.ann, at_least("9000"), [1, 2]))
  })
}

test "selections that are apart on one value share no event" {
  value = each("zenith_deg", "charge_pe")
  with_quick_server(() => {
    lab = open_lab(twin_runs())
    first = write_plan(lab.ann, "{at_least("1000")},{at_least("90", of: value)}")
    _ = lab.approve_and_unblind(lab.ann, first)
    second = revise(lab.ann, first, "{at_least("1000")},{below("90", of: value)}")
    expect not shows_label(lab, second)
  })
}

test "only an event that an upload would accept can be shared" {
  with_quick_server(() => {
    lab = open_lab(twin_runs())
    expect lab.approve_and_unblind(lab.ann, write_plan(lab.ann, "")).int_at("total") == 3
    for (possible, impossible) in [
      (at_least("180", of: "zenith_deg"), at_least("180.0001", of: "zenith_deg")),
      (at_least("1", of: "track_score"), at_least("1.0001", of: "track_score")),
      (below("0.0001"), below("0")),
      (`"charge_pe":{"at_least":-5,"below":0.0001}`, `"charge_pe":{"at_least":-5,"below":0}`),
    ] {
      expect shows_label(lab, write_plan(lab.ann, possible))
      expect not shows_label(lab, write_plan(lab.ann, impossible))
    }

    largest: Value = 922337203685477.5807
    expect lab.admin.put("/runs/3", upload("detector", [largest])).status() == 201
    expect shows_label(lab, write_plan(lab.ann, at_least("{largest}")))
  })
}

test "one result has to share both the run and the event" {
  with_quick_server(() => {
    lab = open_lab(twin_runs())
    _ = lab.approve_and_unblind(lab.ann, write_plan(lab.ann, at_least("1000")))
    _ = lab.approve_and_unblind(lab.ann, write_plan(lab.ann, below("100"), [2]))
    expect not shows_label(lab, write_plan(lab.ann, below("100")))
  })
}

test "a draft that selects no real event is labeled as it's submitted, if its author has looked" {
  with_quick_server(() => {
    lab = open_lab(twin_runs())
    by_ann = write_plan(lab.ann, at_least("1000"))
    _ = lab.approve_and_unblind(lab.ann, by_ann)
    draft = write_plan(lab.bo, at_least("9000"))
    expect not shows_label(lab, draft)
    expect act(lab.bo, by_ann, "look").status() == 200
    expect not shows_label(lab, draft)
    expect is_labeled(act(lab.bo, draft, "submit"))
  })
}

test "of two frozen variants, the one that's unblinded second is labeled" {
  (first, second) = each((0, 1), (1, 0))
  totals = [1, 2]
  with_quick_server(() => {
    lab = open_lab(twin_runs())
    variants = [at_least("1000"), at_least("500")].map(cut => lab.approved_plan(lab.ann, cut))
    expect total_and_label(unblind(lab.ann, variants[first])) == (totals[first], false)
    expect total_and_label(unblind(lab.ann, variants[second])) == (totals[second], true)
    for i, paths in variants {
      for path in [paths.plan, paths.version, "{paths.version}/result"] {
        expect is_labeled(lab.ann.get(path)) == (i == second)
      }
    }
  })
}

test "frozen plans that could share no event are all unblinded without the label" {
  with_quick_server(() => {
    lab = open_lab(twin_runs())
    on_run_1 = [at_least("1000"), below("1000")].map(cut => lab.approved_plan(lab.ann, cut))
    on_run_2 = lab.approved_plan(lab.ann, at_least("1000"), [2])
    expect total_and_label(unblind(lab.ann, on_run_1[0])) == (1, false)
    expect total_and_label(unblind(lab.ann, on_run_1[1])) == (2, false)
    expect total_and_label(unblind(lab.ann, on_run_2)) == (1, false)
  })
}

test "another team's result labels a frozen plan just if its author looked before unblinding" {
  looks_first = each(false, true)
  with_quick_server(() => {
    lab = open_lab(twin_runs())
    by_ann = write_plan(lab.ann, at_least("1000"))
    by_bo = lab.approved_plan(lab.bo, at_least("500"))
    _ = lab.approve_and_unblind(lab.ann, by_ann)
    if looks_first { expect act(lab.bo, by_ann, "look").status() == 200 }

    expect total_and_label(unblind(lab.bo, by_bo)) == (2, looks_first)

    expect act(lab.bo, by_ann, "look").status() == 200
    expect is_labeled(lab.bo.get("{by_bo.version}/result")) == looks_first
  })
}

test "only the regions that were opened have been seen, and a version selects just its regions" {
  with_quick_server(() => {
    (lab, paths) = open_stepped_lab()
    _ = unblind(lab.ann, paths)
    expect not shows_label(lab, write_plan(lab.ann, at_least("1000")))
    expect not shows_label(lab, write_plan(lab.ann, below("100")))
    expect shows_label(lab, write_plan(lab.ann, at_least("999.9999")))

    (under, over) = (named("under", 1, below("100")), named("over", 2, at_least("1000")))
    wider = named("over", 2, at_least("999.9999"))
    downgoing = below("90", of: "zenith_deg")
    expect not shows_label(lab, write_plan(lab.ann, "", [1, 2], [under, over]))
    expect shows_label(lab, write_plan(lab.ann, "", [1, 2], [under, wider]))
    expect not shows_label(lab, write_plan(lab.ann, downgoing, [1, 2], [under, wider]))
  })
}

test "a region is labeled just if its version is when it opens" {
  (seen, looks_first, expected) = each(
    (0, false, "low 3, mid 2, signal 4 labeled"),
    (1, false, "low 3, mid 2, signal 4"),
    (0, true, "low 3 labeled, mid 2 labeled, signal 4 labeled"),
  )
  with_quick_server(() => {
    (lab, paths) = open_stepped_lab()
    by_bo = [at_least("10000"), below("500")].map(cut => lab.approved_plan(lab.bo, cut))
    for each_plan in by_bo { _ = unblind(lab.bo, each_plan) }
    if looks_first { expect act(lab.ann, by_bo[seen], "look").status() == 200 }
    expect total_and_label(unblind(lab.ann, paths)) == (5, looks_first)
    lab.look_and_clear(paths, 2)
    expect act(lab.ann, by_bo[seen], "look").status() == 200

    released = act(lab.ann, paths, "unblind")
    expect region_counts(released) == expected and released.int_at("total") == 9
    for reply in [released, lab.ann.get(paths.version), lab.ann.get(paths.plan)] {
      expect is_labeled(reply) == expected.contains("labeled")
    }

    for_rae = lab.rae.get("{paths.version}/result")
    expect for_rae.int_at("total") == 5 and is_labeled(for_rae) == looks_first
  })
}

test "a permit says who cleared each step, and when it was opened" {
  with_quick_server(() => {
    (lab, paths) = open_stepped_lab()
    expect permit_statuses(lab, paths) == "unused unused waiting"
    _ = unblind(lab.ann, paths)
    expect permit_statuses(lab, paths) == "opened opened waiting"
    expect lab.bo.get("{paths.plan}/permits").json_at("items.0.steps.1")
      == `{"step":2,"status":"waiting","cleared_by":null,"cleared_at":null,"opened_at":null}`

    expect lab.admin.put("/people/sam", `{"reviews":["diffuse"]}`).status() == 200
    for action in ["look", "steps/2/clear"] { expect act(lab.sam, paths, action).status() == 200 }
    lab.dismiss("sam")
    expect permit_statuses(lab, paths) == "opened opened unused"
    _ = unblind(lab.ann, paths)
    expect permit_statuses(lab, paths) == "opened opened opened"

    listed = lab.bo.get("{paths.plan}/permits")
    expect [0, 1].map(i => listed.text_at("items.0.steps.{i}.cleared_by")) == ["rae", "sam"]
    times = ["0.cleared", "0.opened", "1.cleared", "1.opened"].map(
      what => listed.text_at("items.0.steps.{what}_at")
    )
    expect times[0] == listed.text_at("items.0.approved_at")
    expect times[1] == listed.text_at("items.0.opened_at")
    expect times[0] < times[1] < times[2] < times[3]
  })
}

test "a revision lapses the steps that aren't open, whether or not they were cleared" {
  progress = each(0..3)
  with_quick_server(() => {
    (lab, paths) = open_stepped_lab()
    if progress >= 1 { _ = unblind(lab.ann, paths) }
    if progress >= 2 { lab.look_and_clear(paths, 2) }
    _ = revise(lab.ann, paths, "{upgoing},{at_least("2000")}", [1, 2])
    expect permit_statuses(lab, paths)
      == if progress == 0 { "lapsed lapsed lapsed" } else { "opened opened lapsed" }
  })
}

test "an opened permit has the total in its plan's list, and the run's count in a run's" {
  (lowest, expected) =
    each(("1000", "5 false | 4 false | 1 false"), ("10000", "1 false | 1 false | 0 false"))
  with_quick_server(() => {
    lab = open_lab([run_1(), run_2()])
    paths = lab.approved_plan(lab.ann, at_least(lowest), [1, 2])
    expect lab.ann.get("{paths.plan}/permits").text_at("items.0.status") == "unused"
    expect three_lists(lab.ann, paths) == "- | - | -"
    _ = unblind(lab.ann, paths)
    expect three_lists(lab.ann, paths) == expected
    kill()
    start([])
    expect three_lists(lab.ann, paths) == expected
  })
}

test "each permit has its own result's count and label, and a lapsed one has neither" {
  with_quick_server(() => {
    lab = open_lab([run_1(), run_2()])
    first = lab.approved_plan(lab.ann, at_least("1000"), [1, 2])
    _ = unblind(lab.ann, first)
    lab.approve(lab.ann, revise(lab.ann, first, at_least("2000"), [1, 2]))
    _ = lab.approve_and_unblind(lab.ann, revise(lab.ann, first, at_least("3000"), [1, 2]))
    expect lab.ann.get("{first.plan}/permits").text_at("items.1.status") == "lapsed"
    expect three_lists(lab.ann, first)
      == "5 false, -, 3 true | 4 false, -, 2 true | 1 false, -, 1 true"
  })
}

test "a run's list has counts on each of its pages" {
  with_quick_server(() => {
    lab = open_lab([run_1(), run_2()])
    paths = lab.approved_plan(lab.ann, at_least("1000"), [1, 2])
    _ = unblind(lab.ann, paths)
    _ = lab.approve_and_unblind(lab.ann, write_plan(lab.ann, below("500"), [2]))
    first = lab.ann.get("/runs/2/permits?limit=1")
    last = lab.ann.get("/runs/2/permits?limit=1&from={first.text_at("next")}")
    expect listed_counts(first) == ["1 false"] and listed_counts(last) == ["3 false"]
    expect last.json_at("next") == "null"
    expect listed_counts(lab.ann.get("/runs/1/permits")) == ["4 false"]
  })
}

test "a permit's count grows as its steps open, and its steps gain nothing" {
  with_quick_server(() => {
    (lab, paths) = open_stepped_lab()
    _ = unblind(lab.ann, paths)
    expect three_lists(lab.ann, paths) == "5 false | 1 false | 4 false"
    lab.look_and_clear(paths, 2)
    expect three_lists(lab.ann, paths) == "5 false | 1 false | 4 false"
    _ = unblind(lab.ann, paths)
    expect three_lists(lab.ann, paths) == "9 false | 4 false | 5 false"
    steps = lab.ann.get("{paths.plan}/permits").json_at("items.0.steps")
    expect not (steps.contains("count") or steps.contains("changed_after_looking"))
  })
}

test "a permit keeps its count if a revision ends its other steps" {
  with_quick_server(() => {
    (lab, paths) = open_stepped_lab()
    _ = unblind(lab.ann, paths)
    expect shows_label(lab, revise(lab.ann, paths, upgoing, [1, 2]))
    expect permit_statuses(lab, paths) == "opened opened lapsed"
    expect three_lists(lab.ann, paths) == "5 false | 1 false | 4 false"
  })
}

test "a permit's count and label cover just the steps that its reader is on record for" {
  with_quick_server(() => {
    (lab, paths) = open_stepped_lab()
    _ = unblind(lab.ann, paths)
    lab.look_and_clear(paths, 2)
    _ = lab.approve_and_unblind(lab.ann, write_plan(lab.ann, at_least("10000")))
    _ = unblind(lab.ann, paths)
    expect three_lists(lab.ann, paths) == "9 true | 4 true, 1 false | 5 true"
    expect three_lists(lab.rae, paths) == "5 false | 1 false, - | 4 false"
    expect act(lab.rae, paths, "look").status() == 200
    expect three_lists(lab.rae, paths) == "9 true | 4 true, - | 5 true"
  })
}

test "a list gives no count to a reader who isn't on record, and saves nothing" {
  with_quick_server(() => {
    lab = open_lab([run_1(), run_2()])
    paths = lab.approved_plan(lab.ann, at_least("1000"), [1, 2])
    _ = unblind(lab.ann, paths)
    add_author(lab.ann, lab.bo, revise(lab.ann, paths, below("1000")))
    rows = scenarios.stored_rows()
    for reader in [lab.bo, lab.rae, lab.sam, lab.admin] {
      expect three_lists(reader, paths) == "- | - | -"
    }

    for path in ["{paths.plan}/permits", "/runs/2/permits"] {
      without_count = lab.sam.get(path).body
      added = `,"count":N,"changed_after_looking":false}]`.replace(
        "N",
        if path.starts_with("/runs") { "1" } else { "5" },
      )
      expect lab.ann.get(path).body == without_count.replace("}]", added)
    }

    expect scenarios.stored_rows() == rows
    expect act(lab.sam, paths, "look").status() == 200
    expect three_lists(lab.sam, paths) == "5 false | 4 false | 1 false"
  })
}

test "an unblinding or a look that's sent a body or a query is refused, and records nothing" {
  with_quick_server(() => {
    (lab, paths) = open_stepped_lab()
    path = "{paths.version}/unblind"
    for body in [`{"step":2,"dry_run":true}`, `{"step":1}`, "[]", "yes"] {
      expect lab.ann.post(path, body).status() == 400
    }

    expect lab.ann.post("{path}?dry_run=true", "").status() == 400
    expect permit_statuses(lab, paths) == "unused unused waiting"
    expect looks_of(lab, "ann").is_empty()
    released = lab.ann.post(path, `{}`)
    expect released.status() == 201 and released.int_at("total") == 5

    expect act(lab.rae, paths, "look", `{"step":1}`).status() == 400
    expect looks_of(lab, "rae").is_empty()
    expect act(lab.rae, paths, "look").status() == 200
  })
}

// Takes a plan through the six requests that need no input, each of which is made by `send`.
fn take_bare_steps(send: fn(TestClient, Str) -> Reply) {
  lab = open_lab()
  paths = write_plan(lab.ann, upgoing, [1, 2], three_regions)
  expect lab.ann.put("{paths.plan}/invitations/bo", "").status() == 200
  expect send(lab.bo, "{paths.plan}/authors").status() == 200
  expect send(lab.ann, "{paths.version}/submit").status() == 200
  expect act(lab.rae, paths, "review", passes).status() == 200
  wait(1m)
  expect send(lab.rae, "{paths.version}/approve").status() == 200
  expect send(lab.ann, "{paths.version}/unblind").status() == 201
  expect send(lab.rae, "{paths.version}/look").status() == 200
  expect send(lab.rae, "{paths.version}/steps/2/clear").status() == 200
}

test "a request that needs no input refuses a dry run, and then succeeds with no body" {
  with_quick_server(() => take_bare_steps((client, path) => {
    expect client.post(path, `{"dry_run":true}`).status() == 400
    client.post(path, "")
  }))
}

const json_parts: List<Text> = [`{}`, `{`, `}`, " ", `"step":1`, "[]", "null", "a=b"]
type JsonPart = Int where 0 <= it < 8
type JsonParts = List<JsonPart> where it.size <= 4

test "a request that needs no input takes just no body or an empty object, and no query" (
  parts: JsonParts,
  parameter: NameParts,
  has_value: Bool,
  is_form: Bool,
) {
  body = parts.map(part => json_parts[part]).join("")
  query = name_from(parameter).percent_encode() + if has_value { "=true" } else { "" }
  body_type: scenarios.BodyType = if is_form { :form } else { :json }
  is_bare = body.is_empty() or body.replace(" ", "") == `{}`
  with_quick_server(() => take_bare_steps((client, path) => {
    rows = scenarios.stored_rows()
    expect client.post("{path}?{query}", if is_bare { body } else { "" }).status() == 400
    if not is_bare { expect client.post(path, body, body_type).status() == 400 }
    expect scenarios.stored_rows() == rows
    client.post(path, if is_bare { body } else { " \{\n} " }, body_type)
  }))
}

// This asks the server for its routes, so it covers one that's added later.
test "no POST about a plan ignores a field that it doesn't know" {
  with_server(() => {
    ann = open_lab().ann
    for (method, pattern) in scenarios.served_routes() {
      if method != "POST" or not pattern.starts_with("/plans") { continue }
      for path in scenarios.fill_in_path(pattern, ["1"]) {
        expect ann.post(path, `{"dry_run":true}`).status() == 400
      }
    }
  })
}

// Takes Ann's plan through both steps. Returns everyone's replies until step 2 is opened, and Bo's
// after that too.
fn replies_before_the_signal(lab: Lab, paths: Paths) -> List<Reply> {
  var replies = List<Reply>()
  for i, (actor, action) in [
    (lab.ann, "unblind"),
    (lab.ann, "unblind"),
    (lab.bo, "look"),
    (lab.rae, "look"),
    (lab.rae, "steps/2/clear"),
    (lab.ann, "unblind"),
  ] {
    (reply, is_last) = (act(actor, paths, action), i == 5)
    if is_last { expect reply.status() == 201 } else { replies.push(reply) }
    for reader in [lab.bo, lab.ann, lab.rae].first_items(if is_last { 1 } else { 3 }) {
      for path in [
        paths.plan,
        paths.version,
        "{paths.version}/result",
        "{paths.plan}/permits",
        "/runs/1/permits",
        "/people/{reader.name}/looks",
      ] {
        replies.push(reader.get(path))
      }
    }
  }

  replies + [lab.bo.get(write_plan(lab.bo, at_least("1000")).version)]
}

fn without_ids_and_times(reply: Reply) -> Text {
  parts = reply.body.split('"').filter(part => part.size < 20 or not part[0].is_digit())
  "{reply.status()} {parts.join(" ")}"
}

test "a step's events make no difference to anyone who isn't on record for it" {
  var worlds = List<List<Text>>()
  scenarios.run(main, autostart: false, () => {
    for i, first_run in [run_1(), upload("detector", [900])] {
      start(quick_settings.map(setting => copy setting) + ["DATA=world-{i}"])
      (lab, paths) = open_stepped_lab(first_run)
      worlds.push(replies_before_the_signal(lab, paths).map(without_ids_and_times))
      expect act(lab.bo, paths, "look").int_at("total") == [9, 6][i]
    }
  })

  expect worlds[0] == worlds[1]
}

test "of two variants that are unblinded at the same time, just one is unlabeled" {
  with_quick_server(() => {
    lab = open_lab(twin_runs())
    variants = [at_least("1000"), at_least("500")].map(cut => lab.approved_plan(lab.ann, cut))
    released = simulate(
      only: [],
      () => tasks.map_index(2, i => total_and_label(unblind(lab.ann, variants[i]))),
    )
    expect released == [(1, false), (2, true)] or released == [(1, true), (2, false)]
  })
}

test "a list that races an opening has the counts of just the steps that it shows as opened" {
  with_quick_server(() => {
    (lab, paths) = open_stepped_lab()
    _ = unblind(lab.ann, paths)
    lab.look_and_clear(paths, 2)
    replies = simulate(only: [], () => tasks.map_index(3, i => match i {
      0 => act(lab.ann, paths, "unblind")
      1 => lab.ann.get("/runs/1/permits")
      else => lab.rae.get("/runs/1/permits")
    }))

    is_opened = replies[1].text_at("items.0.steps.1.status") == "opened"
    expect listed_counts(replies[1]) == [if is_opened { "4 false" } else { "1 false" }]
    expect replies[0].status() == 201 and listed_counts(replies[2]) == ["1 false"]
  })
}

// This runs in two worlds, whose run 4 has nothing in common but the count that Ann's first version
// gets. Everyone then tries every route, and nobody may be sent anything different.
test "no answer depends on hidden events, apart from an approved version's counts" {
  set_time_limit(5m)
  two_worlds.run(
    with_quick_server,
    worlds => {
      var lab = open_lab()
      lab.ann = with_renewed_password(lab.ann)

      // The test needs someone who can tell the worlds apart, so Zoe's plan counts the whole run.
      zoe = admitted(lab.admin, "zoe")
      other_events =
        upload("detector", [10, 24, 30, 30], `"zenith_deg":60,"charge_pe":0.5,"track_score":0.1`)
      _ = worlds.secretly_either(
        owner: zoe,
        outsiders: [lab.ann, lab.rae, lab.admin, anonymous()],
        () => lab.admin.put("/runs/4", upload("detector", [20])),
        () => lab.admin.put("/runs/4", other_events),
      )
      by_zoe = write_plan(zoe, between(0, 99), [4])
      _ = lab.approve_and_unblind(zoe, by_zoe)

      first = write_plan(lab.ann, between(15, 25), [4])
      _ = lab.approve_and_unblind(lab.ann, first)
      second = revise(lab.ann, first, between(25, 35), [4])
      lab.pass_review(lab.ann, second)
      expect act(lab.rae, second, "comments", objection).status() == 201
      add_author(lab.ann, lab.rae, write_plan(lab.ann, between(0, 15), [4]))

      // A first look, a repeated one, and two that are refused.
      for _ in 0..2 { expect act(lab.rae, first, "look").status() == 200 }

      expect outcome(act(lab.rae, second, "look")) == "409 still_blind"
      expect outcome(act(lab.admin, by_zoe, "look")) == "403 not_admitted"

      // Each of these drafts selects the counted event in just one of the worlds.
      for cut in [
        at_least("22"),
        at_least("90", of: "zenith_deg"),
        at_least("0.8", of: "charge_pe"),
        at_least("0.3", of: "track_score"),
      ] {
        _ = write_plan(lab.ann, cut, [4])
      }
    },
    // A made-up look could get Zoe's result, so the scene has its own. No plan here has steps to
    // clear, which is left to the next test.
    except: [
      "POST /plans/:id/versions/:number/look",
      "POST /plans/:id/versions/:number/steps/:step/clear",
    ],
  )
}

// The worlds differ only in step 2. Rae has cleared that, and hasn't looked since Ann opened it.
test "no route tells a step's counts to a reviewer who has seen only the steps before it" {
  set_time_limit(5m)
  two_worlds.run(
    with_quick_server,
    worlds => {
      var lab = open_lab([])
      lab.rae = with_renewed_password(lab.rae)
      _ = worlds.secretly_either(
        owner: lab.ann,
        outsiders: [lab.rae],
        () => lab.admin.put("/runs/1", upload("detector", [50])),
        () => lab.admin.put("/runs/1", upload("detector", [50, 150])),
      )
      paths = write_plan(lab.ann, "", [1], bins(3))
      _ = lab.approve_and_unblind(lab.ann, paths)
      lab.look_and_clear(paths, 2)
      _ = unblind(lab.ann, paths)
      expect outcome(act(lab.rae, paths, "steps/3/clear")) == "403 not_looked"
      expect outcome(act(lab.rae, paths, "comments", remark)) == "409 wrong_stage"
    },
    // A look would put her on record. The scene has its own clearances, since making them up takes
    // more requests than the test runner allows.
    except: [
      "POST /plans/:id/versions/:number/look",
      "POST /plans/:id/versions/:number/steps/:step/clear",
    ],
  )
}

test "a look gets the same status, headers and body, whatever else the run holds" {
  run = each(upload("detector", [50, 900, 2537.1234]), upload("detector", [1500]))
  with_quick_server(() => {
    lab = open_lab([run, upload("detector", [50, 900, 2537.1234])])
    paths = write_plan(lab.ann, at_least("1000"))
    id = lab.approve_and_unblind(lab.ann, paths).text_at("plan")
    for _ in 0..2 {
      looked = act(lab.bo, paths, "look")
      expect looked.header_text.lines().filter(line => not line.starts_with("date:")).sorted() == [
        "HTTP/1.1 200 OK",
        "cache-control: no-store",
        "connection: close",
        "content-length: 124",
        "content-type: application/json",
        "x-content-type-options: nosniff",
      ]

      expect looked.body.replace(id, "ID")
        == `{"plan":"ID","version":1,`
          + `"changed_after_looking":false,"total":1,"runs":[{"run":1,"count":1}]}`
    }
  })
}

fn with_loaded_server(scene: fn()) {
  with_quick_server(() => {
    admin = log_in("keeper")
    expect admin.put("/practice", upload("simulation", [10, 20])).status() == 204
    expect admin.put("/runs/1", upload("detector", [10, 20, 30])).status() == 201
    scene()
  })
}

// Takes a plan through every step, so that the next two tests have a working request for each
// route.
fn set_up_team(name: Str) -> Customer {
  admin = log_in("keeper")
  lab = Lab {
    admin,
    ann: admitted(admin, name),
    bo: admitted(admin, "{name}bo"),
    rae: admitted(admin, "{name}rae", `["diffuse"]`),
    sam: with_renewed_password(admitted(admin, "{name}sam")),
  }

  run = 1 + admin.get("/runs").int_at("items.size")
  expect admin.put("/runs/{run}", upload("detector", [20])).status() == 201
  first = write_plan(lab.ann, between(15, 25), [1, run])
  add_author(lab.ann, lab.bo, first)
  lab.pass_review(lab.ann, first)
  expect act(lab.sam, first, "comments", objection).status() == 201
  expect act(lab.rae, first, "comments/1/settle", remark).status() == 201
  wait(1m)
  expect act(lab.rae, first, "approve").status() == 200
  expect act(lab.ann, first, "unblind").status() == 201
  expect act(lab.sam, first, "look").status() == 200
  _ = revise(lab.ann, first, between(15, 35), [1, run])
  expect lab.ann.put("{first.plan}/invitations/{name}sam", "").status() == 200

  expect lab.ann.post("/practice/trials", trial("", bins(2))).status() == 200
  stepped = revise(lab.ann, write_plan(lab.ann, "", [1], bins(2)), "", [run], bins(2))
  _ = lab.approve_and_unblind(lab.ann, stepped)
  lab.look_and_clear(stepped, 2)

  expect admin.delete("/people/{admitted(admin, "{name}gone").name}").status() == 204
  Customer {
    people: [lab.ann, lab.bo, lab.rae, lab.sam],
    staff: [admin],
    staff_only: ["PUT DELETE /people/:name", "PUT /practice", "PUT /runs/:run"],
    refused: [(log_in("{name}gone"), "/* except /join /login /logout /password /healthz")],
  }
}

test "every route refuses those who aren't in the collaboration" {
  set_time_limit(5m)
  access_test.run(with_loaded_server, set_up_team, [:shared("/*")])
}

// This sends thousands of generated requests, and fails on a broken rule, a panic or a 500.
test "no sequence of requests breaks a rule" (seed: request_search.Seed) {
  set_time_limit(5m)
  request_search.run(with_loaded_server, seed, set_up_team)
}

// One round of work on a plan. It's a new plan, unless the analyst has one and `revises` it.
data Round {
  by: Analyst,
  window: Window,
  revises: Bool,
  adds_other: Bool,
  unblinds: Bool,
  other_looks: Bool,
  then_crashes: Bool,
}

type Rounds = List<Round> where it.size <= 8

// The hidden events are drawn too, so a label that depended on them would differ from the model's.
test "counts and labels agree with a plain model" (hidden: model.Runs, rounds: Rounds) {
  with_quick_server(() => {
    lab = open_lab(hidden.map(run => upload("detector", run.map(gev => Value(gev)))))
    clients = [lab.ann, lab.bo]
    var memory = Memory(), current = Map<Analyst, (Paths, model.Plan)>()
    var labels = List<(Analyst, Text, Bool)>()  // who can get each version or result, and its label
    for round in rounds {
      Round { by, window, .. } = round
      other = by.other()
      (author, colleague) = (clients[Int(by)], clients[Int(other)])
      (cuts, runs) = (between(window.low(), window.high()), window.runs())
      earlier = if round.revises { current.get(by) } else { none }
      paths = match earlier {
        some((old_paths, _)) => revise(author, old_paths, cuts, runs)
        none => write_plan(author, cuts, runs)
      }

      var expected = earlier.map(((_, was)) => model.Plan { ..was, window })
        else model.Plan { authors: [by], window }
      if round.adds_other and not expected.authors.has(other) {
        add_author(author, colleague, paths)
        expected.authors.push(other)
      }

      memory.compare(edit expected)
      labels.push((other, paths.version, expected.is_labeled))
      if round.unblinds {
        released = lab.approve_and_unblind(author, paths)
        expect released.int_at("total") == window.count(hidden)
        expect is_labeled(released) == expected.is_labeled
        labels.push((by, "{paths.version}/result", expected.is_labeled))
        for each_author in expected.authors { memory.show(each_author, window) }
        if round.other_looks {
          looked = act(colleague, paths, "look")
          expect looked.status() == 200 and looked.body == released.body
          memory.show(other, window)
        }

        is_on_record = round.other_looks or expected.authors.has(other)
        listed = if is_on_record { "{window.count(hidden)} {expected.is_labeled}" } else { "-" }
        expect count_in_list(colleague, paths.plan, paths) == listed
      }

      if round.then_crashes {
        kill()
        start([])
      }

      expect is_labeled(lab.rae.get(paths.plan)) == expected.is_labeled
      current[by] = (paths, expected)
    }

    for (reader, path, label) in labels {
      expect is_labeled(clients[Int(reader)].get(path)) == label
    }

    listed = lab.rae.get("/plans")
    for i in 0..listed.int_at("items.size") {
      expect listed.json_at("items.{i}")
        == lab.rae.get("/plans/{listed.text_at("items.{i}.id")}").body
    }
  })
}

// A plan that waits, approved, until those before it in the list have been unblinded.
data Variant {
  by: Analyst,
  window: Window,
  adds_other: Bool,
  other_is_away: Bool,  // dismissed just before it opens, and readmitted just after
  other_looks: Bool,
}

type Variants = List<Variant> where it.size <= 5

test "the labels of plans that were frozen together agree with a plain model" (variants: Variants) {
  with_quick_server(() => {
    lab = open_lab()
    clients = [lab.ann, lab.bo]
    approved = variants.map(variant => {
      Variant { by, window, .. } = variant
      author = clients[Int(by)]
      paths = write_plan(author, between(window.low(), window.high()), window.runs())
      if variant.adds_other { add_author(author, clients[Int(by.other())], paths) }
      lab.approve(author, paths)
      paths
    })

    var memory = Memory(), labels = List<Bool>()
    for i, variant in variants {
      Variant { by, window, .. } = variant
      var expected = model.Plan { authors: [by], window }
      if variant.adds_other { expected.authors.push(by.other()) }
      memory.compare(edit expected)
      labels.push(expected.is_labeled)
      away: List<Analyst> = if variant.other_is_away { [by.other()] } else { [] }
      for analyst in away { lab.dismiss(analyst.name) }
      expect is_labeled(unblind(clients[Int(by)], approved[i])) == expected.is_labeled
      for analyst in away { lab.readmit(analyst.name) }
      for author in expected.authors {
        if not away.has(author) { memory.show(author, window) }
      }

      if variant.other_looks {
        expect act(clients[Int(by.other())], approved[i], "look").status() == 200
        memory.show(by.other(), window)
      }
    }

    expect approved.map(paths => shows_label(lab, paths)) == labels
  })
}

// `advance` is Rae's look, her clearance and an unblinding, so that later steps are often reached.
type Move = advance | unblind | clear | look(model.Person) | revise
data Turn { plan: Int, move: Move } where 0 <= plan < 3
type Turns = List<Turn> where it.size <= 20

fn play(lab: Lab, paths: Paths, edit expected: model.Progress, all: [model.Progress], move: Move) {
  clients = [lab.ann, lab.bo, lab.rae]
  author = clients[Int(expected.design.by)]
  match move {
    :advance => for part in [Move.look(:rae), :clear, :unblind] {
      play(lab, paths, edit expected, all, part)
    }
    :unblind => expect outcome(act(author, paths, "unblind")) == expected.unblind(all)
    :clear => {
      cleared = act(lab.rae, paths, "steps/{expected.labels.size + 1}/clear")
      expect outcome(cleared) == expected.clear_next()
    }
    :look(person) => {
      expect outcome(act(clients[Int(person)], paths, "look")) == expected.look(person)
    }
    :revise => {
      _ = revise(author, paths, "")
      expected.is_replaced = true
    }
  }
}

fn expect_listed(reader: TestClient, paths: Paths, window: Window, reading: model.Reading) {
  owners = [copy paths.plan] + window.runs().map(run => "/runs/{run}")
  counts = [reading.regions.sum(each => each.1)] + reading.runs
  label = reading.regions.any(each => each.2)
  expect owners.map(owner => count_in_list(reader, owner, paths))
    == counts.map(count => if reading.regions.is_empty() { "-" } else { "{count} {label}" })
}

fn expect_readings(lab: Lab, paths: Paths, expected: model.Progress, hidden: model.Runs) {
  expect shows_label(lab, paths) == expected.is_labeled
  for i, reader in [lab.ann, lab.bo, lab.rae] {
    (reply, reading) =
      (reader.get("{paths.version}/result"), expected.read(model.Person.all[i], hidden))
    expect_listed(reader, paths, expected.design.window, reading)
    if reading.regions.is_empty() {
      expect outcome(reply)
        == if expected.labels.is_empty() { "409 still_blind" } else { "403 not_looked" }
      continue
    }

    shown = json.decode<ResultView>(reply.body)
    expect (shown.regions else []).map(each => (each.name, each.count, each.changed_after_looking))
      == reading.regions
    expect shown.runs.map(each => each.count) == reading.runs
    expect shown.total == reading.regions.sum(each => each.1)
    expect shown.changed_after_looking == reading.regions.any(each => each.2)
  }
}

test "steps, counts and labels agree with a plain model" (
  hidden: model.Runs,
  designs: [model.Design; 3],
  turns: Turns,
) {
  with_quick_server(() => {
    lab = open_lab(hidden.map(run => upload("detector", run.map(gev => Value(gev)))))
    written = designs.map(design => {
      (author, window) = ([lab.ann, lab.bo][Int(design.by)], design.window)
      regions = design.regions()
        .map(((bin, step)) => named("{bin}", step, between(20 * bin, 20 * bin + 20)))
      lab.approved_plan(author, between(window.low(), window.high()), window.runs(), regions)
    })

    // Whatever is left is opened at the end, with the plans taking turns.
    var all = designs.map(design => model.Progress { design })
    for turn in turns + List.filled_by(9, i => Turn { plan: i % 3, move: :advance }) {
      var expected = all[turn.plan]
      play(lab, written[turn.plan], edit expected, all, turn.move)
      expect_readings(lab, written[turn.plan], expected, hidden)
      all[turn.plan] = expected
    }
  })
}

// A version of one of two plans, and the stage that it gets to.
data Attempt { by: Analyst, window: Window, reaches: Stage }
type Attempts = List<Attempt> where it.size <= 8

fn take_to(lab: Lab, author: TestClient, paths: Paths, stage: Stage) {
  match stage {
    :draft => {}
    :in_review | :rejected => {
      expect act(author, paths, "submit").status() == 200
      if stage is :rejected {
        expect act(lab.rae, paths, "review", rejects).status() == 200
      }
    }
    :in_comment => lab.pass_review(author, paths)
    :approved => lab.approve(author, paths)
    :partly_unblinded | :unblinded => { _ = lab.approve_and_unblind(author, paths) }
  }
}

data Permit is json.Json { plan: Text, version: Int, status: Text, runs: List<Int> = [] }

// Reads a list of permits a page at a time. Returns each one's version and status, and its runs if
// they're given.
fn read_permits(reader: TestClient, path: Str) -> List<Text> {
  var found = List<Text>(), from = ""
  loop {
    page = json.decode<Listing<Permit>>(reader.get("{path}/permits?limit=1&from={from}").body)
    for item in page.items {
      found.push("/plans/{item.plan}/versions/{item.version} {item.status} {item.runs}")
    }

    from = page.next else return found.sorted()
  }
}

test "both lists of permits have each approval once, and nothing else" (attempts: Attempts) {
  with_quick_server(() => {
    lab = open_lab()
    var latest = Map<Analyst, Paths>(), approved = List<(Paths, Attempt)>()
    for attempt in attempts {
      (author, runs) = ([lab.ann, lab.bo][Int(attempt.by)], attempt.window.runs())
      has_steps = attempt.reaches is :partly_unblinded
      cuts: Text = if has_steps { "" } else { between(15, 35) }
      regions: List<Text>? = if has_steps { bins(2) } else { none }
      paths = match latest.get(attempt.by) {
        some(earlier) => revise(author, earlier, cuts, runs, regions)
        none => write_plan(author, cuts, runs, regions)
      }

      latest[attempt.by] = paths
      take_to(lab, author, paths, attempt.reaches)
      if attempt.reaches is :approved | :partly_unblinded | :unblinded {
        approved.push((paths, attempt))
      }
    }

    var expected = Map<Text, List<Text>>()
    for (paths, attempt) in approved {
      is_latest = latest.get(attempt.by) == paths
      status = if attempt.reaches is :partly_unblinded | :unblinded {
        "opened"
      } else if is_latest {
        "unused"
      } else {
        "lapsed"
      }

      on = attempt.window.runs()
      expected.get_or_insert(paths.plan, []).push("{paths.version} {status} {on}")
      for run in on {
        expected.get_or_insert("/runs/{run}", []).push("{paths.version} {status} []")
      }
    }

    for path in latest.map((_, paths) => paths.plan) + [1, 2, 3].map(run => "/runs/{run}") {
      expect read_permits(lab.sam, path) == expected.get_or_insert(path, []).sorted()
    }
  })
}
