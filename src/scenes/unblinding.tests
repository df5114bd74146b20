// Who may unblind a version, what it counts, and what happens in a race or a fault.
import json
import tasks
import server/scenarios { wait }
import /src/main { with_quick_server }
import /src/result_view { ResultView }
import ./helpers/bodies { at_least, below, between, revision, run_1, run_2, upload }
import ./helpers/lab { act, add_author, open_lab, revise, unblind, write_plan }
import ./helpers/replies { is_labeled, looks_of, outcome, total_and_label }

with scenarios

test "unblinding counts the selected events of the approved runs, and no practice events" {
  with_quick_server(() => {
    lab = open_lab()
    paths = write_plan(lab.ann, between(20, 40), [2, 1])
    released = lab.approve_and_unblind(lab.ann, paths)
    expect released.int_at("total") == 3
    expect released.json_at("runs") == `[{"run":1,"count":2},{"run":2,"count":1}]`
    expect lab.bo.get("/runs/1/permits").text_at("items.0.status") == "opened"
    expect outcome(act(lab.ann, paths, "unblind")) == "409 wrong_stage"

    expect lab.admin.put("/practice", upload("simulation", [25, 25])).status() == 204
    _ = revise(lab.ann, paths, between(0, 100), [3])
    expect lab.ann.get("{paths.version}/result").body == released.body
    expect lab.bo.get("{paths.plan}/permits").text_at("items.0.status") == "opened"
  })
}

test "each of seven runs is counted with the version's cuts" {
  with_quick_server(() => {
    lab = open_lab([run_1()] + List.filled(6, run_2()))
    paths = lab.approved_plan(lab.ann, at_least("1000"), [1, 2, 3, 4, 5, 6, 7])
    released = unblind(lab.ann, paths)
    expect json.decode<ResultView>(released.body).runs.map(each => (Int(each.run), each.count))
      == [(1, 4), (2, 1), (3, 1), (4, 1), (5, 1), (6, 1), (7, 1)]
    expect total_and_label(released) == (10, false)
  })
}

test "only an author unblinds, and only the latest version, once it's approved" {
  with_quick_server(() => {
    lab = open_lab()
    first = write_plan(lab.ann, between(20, 40))
    path = "{first.version}/unblind"
    expect outcome(lab.ann.post(path, "")) == "409 wrong_stage"
    lab.pass_review(lab.ann, first)
    wait(1m)
    expect outcome(lab.ann.post(path, "")) == "409 wrong_stage"
    expect act(lab.rae, first, "approve").status() == 200
    expect outcome(lab.rae.post(path, "")) == "403 not_an_author"
    expect outcome(lab.ann.get("{first.version}/result")) == "409 still_blind"
    expect outcome(act(lab.ann, first, "look")) == "409 still_blind"

    second = revise(lab.ann, first, between(0, 100), [1, 2, 3])
    expect outcome(lab.ann.post(path, "")) == "409 superseded"
    expect outcome(act(lab.ann, second, "unblind")) == "409 wrong_stage"
  })
}

test "repeating someone else's idempotency key doesn't fetch their result" {
  with_quick_server(() => {
    lab = open_lab()
    paths = lab.approved_plan(lab.ann, between(20, 40))
    ann = lab.ann.with_header("idempotency-key", "once")
    bo = lab.bo.with_header("idempotency-key", "once")
    sam = lab.sam.with_header("idempotency-key", "once")
    expect act(ann, paths, "unblind").int_at("total") == 2
    expect outcome(act(bo, paths, "unblind")) == "403 not_an_author"

    for client in [bo, sam] {
      expect act(client, paths, "look").int_at("total") == 2
      expect lab.rae.get("/people/{client.name}/looks").int_at("items.size") == 1
    }
  })
}

test "a dismissed author who repeats their idempotency key gets no count" {
  with_quick_server(() => {
    lab = open_lab([run_1(), run_2()])
    paths = lab.approved_plan(lab.ann, at_least("1000"))
    ann = lab.ann.with_header("idempotency-key", "once")
    expect unblind(ann, paths).int_at("total") == 4
    lab.dismiss("ann")
    repeated = act(ann, paths, "unblind")
    expect outcome(repeated) == "409 already_done"
    expect not (repeated.body.contains("total") or repeated.body.contains("count"))
  })
}

// `simulate` runs its function many times. With `only: []`, just the order of the server's tasks
// changes.
test "of two unblindings and a revision at the same time, at most one opens the data" {
  with_quick_server(() => {
    lab = open_lab()
    paths = write_plan(lab.ann, between(15, 25))
    add_author(lab.ann, lab.bo, paths)
    lab.approve(lab.ann, paths)
    replies = simulate(only: [], () => tasks.map_index(3, i => match i {
      0 => act(lab.ann, paths, "unblind")
      1 => act(lab.bo, paths, "unblind")
      else => lab.bo.post("{paths.plan}/versions", revision(between(15, 35)))
    }))

    // Either the revision came first and nothing was seen, or it came later and is labeled.
    opened = replies[..2].count(reply => reply.status() == 201)
    expect opened == if is_labeled(replies[2]) { 1 } else { 0 }
    expect lab.rae.get("/people/ann/looks").int_at("items.size") == opened
    status = lab.rae.get("/runs/1/permits").text_at("items.0.status")
    expect status == if opened == 1 { "opened" } else { "lapsed" }
  })
}

// The proofs take it that the store gives a write a later state than the one that was counted.
test "an opening's counts are exact, whatever other writes are saved while it counts" {
  with_quick_server(() => {
    lab = open_lab([run_1(), run_2()])
    paths = lab.approved_plan(lab.ann, at_least("1000"), [1, 2])
    by_bo = lab.approved_plan(lab.bo, below("1000"), [1, 2])
    replies = simulate(only: [], () => tasks.map_index(4, i => match i {
      0 => act(lab.ann, paths, "unblind")
      1 => act(lab.bo, by_bo, "unblind")
      2 => lab.admin.put("/runs/3", run_1())
      else => lab.admin.put("/practice", upload("simulation", [2000]))
    }))

    expect replies.map(outcome) == ["201", "201", "201", "204"]
    expect replies[0].json_at("runs") == `[{"run":1,"count":4},{"run":2,"count":1}]`
    expect replies[1].json_at("runs") == `[{"run":1,"count":2},{"run":2,"count":4}]`
    expect lab.ann.get("{paths.version}/result").body == replies[0].body
  })
}

test "an opening that races its caller's dismissal gives a count only with the record" {
  with_quick_server(() => {
    lab = open_lab()
    paths = lab.approved_plan(lab.bo, between(15, 25))
    (reply, _) = simulate(
      only: [],
      () => tasks.all(() => act(lab.bo, paths, "unblind"), () => lab.dismiss("bo")),
    )
    status = lab.rae.get("/runs/1/permits").text_at("items.0.status")
    ending = "{outcome(reply)}, {status}, {looks_of(lab, "bo").size}"
    expect ending == "201, opened, 1" or ending == "403 not_admitted, unused, 0"
  })
}

// This has a crash, a power loss, a full disk or a failed sync at each write and sync in turn.
test "whatever fails, counts are never given out without the record, and a retry gets them" {
  with_quick_server(() => {
    lab = open_lab()
    paths = lab.approved_plan(lab.ann, between(15, 25), [1, 2])
    ann = lab.ann.with_header("idempotency-key", "once")
    reply = simulate(() => act(ann, paths, "unblind"))

    // A write that was cut off, or whose reply was unsure, may still be saving.
    if reply.end is not :status(201) { wait(30s) }
    is_opened = lab.rae.get("/runs/1/permits").text_at("items.0.status") == "opened"
    if reply.end is :status(201) { expect is_opened }
    expect lab.rae.get("/people/ann/looks").int_at("items.size") == if is_opened { 1 } else { 0 }
    expect act(ann, paths, "unblind").int_at("total") == 2
    expect is_labeled(lab.rae.get(revise(lab.ann, paths, between(0, 99), [2]).version))
  })
}
