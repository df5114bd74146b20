// Opening a version's steps one at a time, and clearing the next.
import json
import server/scenarios { kill, start, wait }
import /src/main { with_quick_server }
import ./helpers/bodies { at_least, below, between, bins, named, run_1, run_2, upgoing, upload }
import ./helpers/lab { Lab, Paths, act, open_lab, open_stepped_lab, revise, unblind, write_plan }
import ./helpers/replies { is_labeled, outcome, region_counts, shows_label, total_and_label }

with scenarios

test "approval lets just step 1 be opened" {
  with_quick_server(() => {
    (lab, paths) = open_stepped_lab()
    released = act(lab.ann, paths, "unblind")
    expect released.status() == 201 and released.int_at("total") == 5
    expect released.json_at("runs") == `[{"run":1,"count":1},{"run":2,"count":4}]`
    expect released.json_at("regions")
      == `[{"name":"low","step":1,"count":3,"changed_after_looking":false},`
        + `{"name":"mid","step":1,"count":2,"changed_after_looking":false}]`
    expect lab.bo.get(paths.version).text_at("stage") == "partly_unblinded"
    expect lab.bo.get("/runs/2/permits").text_at("items.0.status") == "opened"
    expect outcome(act(lab.ann, paths, "unblind")) == "409 not_cleared"

    expect outcome(lab.bo.get("{paths.version}/result")) == "403 not_looked"
    expect act(lab.bo, paths, "look").body == released.body
    expect lab.bo.get("/people/bo/looks").int_at("items.0.step") == 1
  })
}

test "a step that's cleared can be opened, and is added to the result" {
  with_quick_server(() => {
    (lab, paths) = open_stepped_lab()
    expect total_and_label(unblind(lab.ann, paths)) == (5, false)
    lab.look_and_clear(paths, 2)
    kill()
    start([])
    released = act(lab.ann, paths, "unblind")
    expect released.status() == 201 and released.int_at("total") == 9
    expect region_counts(released) == "low 3, mid 2, signal 4"
    expect released.json_at("runs") == `[{"run":1,"count":4},{"run":2,"count":5}]`
    expect not (is_labeled(released)
      or shows_label(lab, paths)
      or is_labeled(lab.bo.get(paths.plan)))
    expect lab.bo.get(paths.version).text_at("stage") == "unblinded"
    expect outcome(act(lab.ann, paths, "unblind")) == "409 wrong_stage"
    expect outcome(act(lab.rae, paths, "steps/3/clear")) == "409 wrong_stage"
  })
}

fn stages_in_history(lab: Lab, paths: Paths) -> Text {
  history = json.parse(lab.bo.get(paths.version).body).at("history").items()
  history.map(change => copy change.at("stage").text()).join(" ")
}

test "opening a step between the first and the last adds nothing to the history" {
  regions = [
    named("low", 1, between(100, 500)),
    named("mid", 2, between(500, 1000)),
    named("signal", 3, at_least("1000")),
  ]

  under_way = "draft in_review in_comment approved partly_unblinded"
  with_quick_server(() => {
    lab = open_lab([run_1(), run_2()])
    paths = lab.approved_plan(lab.ann, upgoing, [1, 2], regions)
    expect unblind(lab.ann, paths).int_at("total") == 3
    expect stages_in_history(lab, paths) == under_way

    lab.look_and_clear(paths, 2)
    expect unblind(lab.ann, paths).int_at("total") == 5
    expect stages_in_history(lab, paths) == under_way

    lab.look_and_clear(paths, 3)
    expect unblind(lab.ann, paths).int_at("total") == 9
    expect stages_in_history(lab, paths) == "{under_way} unblinded"
  })
}

test "only the next step is cleared, once, by a reviewer who has looked" {
  with_quick_server(() => {
    (lab, paths) = open_stepped_lab()
    expect outcome(act(lab.rae, paths, "steps/2/clear")) == "409 wrong_stage"
    _ = unblind(lab.ann, paths)
    expect outcome(act(lab.ann, paths, "unblind")) == "409 not_cleared"
    expect outcome(act(lab.ann, paths, "steps/2/clear")) == "403 own_plan"
    expect outcome(act(lab.bo, paths, "steps/2/clear")) == "403 not_a_reviewer"
    expect outcome(act(lab.rae, paths, "steps/3/clear")) == "409 wrong_stage"
    expect outcome(act(lab.rae, paths, "steps/2/clear")) == "403 not_looked"

    expect act(lab.rae, paths, "look").status() == 200
    for step in [0, 1, 3, 21] {
      expect outcome(act(lab.rae, paths, "steps/{step}/clear")) == "409 wrong_stage"
    }

    cleared = act(lab.rae, paths, "steps/2/clear")
    expect cleared.status() == 200 and cleared.body == lab.rae.get(paths.version).body
    expect outcome(act(lab.rae, paths, "steps/2/clear")) == "409 wrong_stage"
  })
}

test "a revision ends the unopened steps, and is compared with just the open ones" {
  (cut, total, label) =
    each((at_least("2000"), 3, false), (below("100"), 1, false), (at_least("900"), 5, true))
  with_quick_server(() => {
    (lab, first) = open_stepped_lab()
    _ = unblind(lab.ann, first)
    lab.look_and_clear(first, 2)
    second = revise(lab.ann, first, "{upgoing},{cut}", [1, 2])
    expect outcome(act(lab.ann, first, "unblind")) == "409 superseded"
    expect outcome(act(lab.rae, first, "steps/2/clear")) == "409 superseded"
    expect act(lab.bo, first, "look").int_at("total") == 5
    expect shows_label(lab, second) == label
    lab.approve(lab.ann, second)
    expect total_and_label(unblind(lab.ann, second)) == (total, label)
  })
}

test "whatever fails, a later step opens along with its record, and a retry opens no other" {
  with_quick_server(() => {
    lab = open_lab([upload("detector", [50, 150, 250])])
    paths = write_plan(lab.ann, "", [1], bins(3))
    _ = lab.approve_and_unblind(lab.ann, paths)
    lab.look_and_clear(paths, 2)
    ann = lab.ann.with_header("idempotency-key", "step-2")
    reply = simulate(() => act(ann, paths, "unblind"))

    // A write that was cut off, or whose reply was unsure, may still be saving.
    if reply.end is not :status(201) { wait(30s) }
    is_opened = lab.rae.get("/runs/1/permits").text_at("items.0.steps.1.status") == "opened"
    if reply.end is :status(201) { expect is_opened }
    expect lab.rae.get("/people/ann/looks").int_at("items.size") == if is_opened { 2 } else { 1 }
    expect total_and_label(unblind(ann, paths)) == (2, false)
    lab.look_and_clear(paths, 3)
    expect total_and_label(unblind(ann, paths)) == (2, false)
  })
}
