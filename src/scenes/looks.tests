// Who goes on record as having seen a result, and what they then get.
import tasks
import server/scenarios { wait }
import /src/main { with_quick_server }
import ./helpers/bodies {
  at_least, below, between, bins, run_1, run_2, three_regions, upgoing, upload,
}
import ./helpers/lab {
  act, add_author, admitted, open_lab, open_stepped_lab, revise, unblind, write_plan,
}
import ./helpers/replies {
  is_labeled, listed_counts, looks_of, outcome, region_counts, shows_label, three_lists,
  total_and_label,
}

with scenarios

test "whoever is given a result goes on record, and so does every author" {
  with_quick_server(() => {
    lab = open_lab()
    paths = write_plan(lab.ann, between(20, 40))
    add_author(lab.ann, lab.bo, paths)
    released = lab.approve_and_unblind(lab.ann, paths)
    expect lab.rae.get("/people/bo/looks").int_at("items.0.version") == 1
    expect lab.bo.get("{paths.version}/result").body == released.body

    expect outcome(lab.sam.get("{paths.version}/result")) == "403 not_looked"
    expect outcome(act(lab.admin, paths, "look")) == "403 not_admitted"
    expect lab.rae.get("/people/sam/looks").json_at("items") == "[]"
    for _ in 0..2 { expect act(lab.sam, paths, "look").body == released.body }

    expect lab.rae.get("/people/sam/looks").int_at("items.size") == 1
    expect lab.sam.get("{paths.version}/result").body == released.body
  })
}

test "a look covers just the steps that were open then" {
  with_quick_server(() => {
    (lab, paths) = open_stepped_lab()
    _ = unblind(lab.ann, paths)
    looked = act(lab.bo, paths, "look")
    first_look = lab.bo.get("/people/bo/looks").json_at("items.0")
    lab.look_and_clear(paths, 2)
    _ = unblind(lab.ann, paths)
    expect lab.bo.get("{paths.version}/result").body == looked.body and looked.int_at("total") == 5
    by_bo = write_plan(lab.bo, at_least("1000"))
    expect not shows_label(lab, by_bo)

    wait(1m)
    expect act(lab.bo, paths, "look").int_at("total") == 9
    looks = lab.bo.get("/people/bo/looks")
    expect looks.int_at("items.size") == 2 and looks.json_at("items.0") == first_look
    expect looks.int_at("items.0.step") == 1 and looks.int_at("items.1.step") == 2
    expect looks.text_at("items.0.at") < looks.text_at("items.1.at")
    expect is_labeled(act(lab.bo, by_bo, "submit"))
  })
}

test "a look at one version is no look at the plan's others" {
  with_quick_server(() => {
    lab = open_lab([run_1(), run_2()])
    first = write_plan(lab.ann, at_least("1000"))
    _ = lab.approve_and_unblind(lab.ann, first)
    second = revise(lab.ann, first, below("500"), [2])
    _ = lab.approve_and_unblind(lab.ann, second)
    expect act(lab.bo, second, "look").int_at("total") == 3
    expect looks_of(lab, "bo") == [second.version]
    expect outcome(lab.bo.get("{first.version}/result")) == "403 not_looked"
    expect not shows_label(lab, write_plan(lab.bo, at_least("1000")))
  })
}

test "joining a plan is no look at its earlier results" {
  with_quick_server(() => {
    lab = open_lab([run_1(), run_2()])
    first = lab.approved_plan(lab.ann, at_least("1000"))
    _ = unblind(lab.ann, first)
    add_author(lab.ann, lab.bo, revise(lab.ann, first, below("500"), [2]))
    expect not is_labeled(lab.bo.get(first.plan))
    expect looks_of(lab, "bo").is_empty()
    expect outcome(lab.bo.get("{first.version}/result")) == "403 not_looked"
  })
}

test "an author goes on record for an opening only if they're a member as it opens" {
  is_dismissed_first = each(true, false)
  with_quick_server(() => {
    lab = open_lab([run_1(), run_2()])
    cy = admitted(lab.admin, "cy")
    by_ann = write_plan(lab.ann, at_least("1000"))
    by_cy = write_plan(cy, at_least("2000"))
    add_author(lab.ann, lab.bo, by_ann)
    add_author(cy, lab.bo, by_cy)
    if is_dismissed_first { lab.dismiss("bo") }
    lab.approve(lab.ann, by_ann)
    expect total_and_label(unblind(lab.ann, by_ann)) == (4, false)
    if not is_dismissed_first { lab.dismiss("bo") }
    lab.approve(cy, by_cy)
    expect total_and_label(unblind(cy, by_cy)) == (3, not is_dismissed_first)

    on_record: List<Text> = if is_dismissed_first { [] } else { [by_ann.version] }
    expect looks_of(lab, "bo") == on_record
    lab.readmit("bo")
    expect looks_of(lab, "bo") == on_record
    if is_dismissed_first {
      expect outcome(lab.bo.get("{by_ann.version}/result")) == "403 not_looked"
      expect listed_counts(lab.bo.get("{by_ann.plan}/permits")) == ["-"]
    }

    expect act(lab.bo, by_ann, "look").int_at("total") == 4
  })
}

test "a returning author has to look, to get the steps that they missed" {
  with_quick_server(() => {
    lab = open_lab([run_1(), run_2()])
    paths = write_plan(lab.ann, upgoing, [1, 2], three_regions)
    add_author(lab.ann, lab.bo, paths)
    lab.dismiss("bo")
    expect lab.approve_and_unblind(lab.ann, paths).int_at("total") == 5
    lab.look_and_clear(paths, 2)
    lab.readmit("bo")

    released = act(lab.bo, paths, "unblind")
    expect region_counts(released) == "signal 4" and released.int_at("total") == 4
    expect released.json_at("runs") == `[{"run":1,"count":3},{"run":2,"count":1}]`
    expect looks_of(lab, "bo") == ["{paths.version} step 2"]
    expect three_lists(lab.bo, paths) == "4 false | 3 false | 1 false"
    expect lab.ann.get("{paths.version}/result").int_at("total") == 9
    expect act(lab.bo, paths, "look").int_at("total") == 9
  })
}

// These are the writes that a member can repeat at will, with no body, for a reply that may be
// long.
test "looking or inviting again stores nothing more, even under a new idempotency key" {
  is_look = each(true, false)
  with_quick_server(() => {
    lab = open_lab()
    paths = write_plan(lab.ann, between(20, 40))
    _ = lab.approve_and_unblind(lab.ann, paths)
    (method, path) = if is_look {
      ("POST", "{paths.version}/look")
    } else {
      ("PUT", "{paths.plan}/invitations/bo")
    }

    first = lab.ann.call(method, path, "")
    row_count = scenarios.stored_rows().size
    for key in ["one", "two", "two"] {
      expect lab.ann.with_header("idempotency-key", key).call(method, path, "").body == first.body
    }

    expect scenarios.stored_rows().size == row_count
  })
}

test "a look that races two openings gets just the steps that it's on record for" {
  with_quick_server(() => {
    lab = open_lab([upload("detector", [50, 150, 250])])
    paths = write_plan(lab.ann, "", [1], bins(3))
    add_author(lab.ann, lab.bo, paths)
    _ = lab.approve_and_unblind(lab.ann, paths)
    lab.look_and_clear(paths, 2)
    replies = simulate(only: [], () => tasks.map_index(3, i => match i {
      0 => act(lab.ann, paths, "unblind")
      1 => act(lab.bo, paths, "unblind")
      else => act(lab.sam, paths, "look")
    }))

    expect replies[..2].map(outcome).sorted() == ["201", "409 not_cleared"]
    expect replies[2].int_at("total") == lab.rae.get("/people/sam/looks").int_at("items.size")
    expect lab.sam.get("{paths.version}/result").body == replies[2].body
  })
}

test "whatever fails, a look that's answered is on record" {
  with_quick_server(() => {
    lab = open_lab()
    paths = write_plan(lab.ann, between(15, 25), [1, 2])
    _ = lab.approve_and_unblind(lab.ann, paths)
    reply = simulate(() => act(lab.bo, paths, "look"))

    // A write that was cut off, or whose reply was unsure, may still be saving.
    if reply.end is not :status(200) { wait(30s) }
    is_on_record = lab.rae.get("/people/bo/looks").int_at("items.size") == 1
    if reply.body.contains("total") { expect is_on_record }
    expect lab.bo.get("{paths.version}/result").status() == if is_on_record { 200 } else { 403 }
    expect shows_label(lab, write_plan(lab.bo, between(0, 99), [2])) == is_on_record
  })
}
