// A version's review and approval.
import tasks
import server/scenarios { day, start, wait }
import /src/main { with_quick_server, with_server }
import ./helpers/bodies { between, objection, passes, rejects, remark }
import ./helpers/lab { Lab, act, add_author, open_lab, revise, write_plan }
import ./helpers/replies { outcome }

with scenarios

test "a submitted version is reviewed by its own working group" {
  with_server(() => {
    Lab { admin, ann, bo, rae, sam } = open_lab()
    paths = write_plan(ann, between(15, 35))
    expect outcome(act(rae, paths, "review", passes)) == "409 wrong_stage"
    expect outcome(act(bo, paths, "submit")) == "403 not_an_author"
    expect act(ann, paths, "submit").text_at("stage") == "in_review"

    expect admin.put("/people/ann", `{"reviews":["diffuse"]}`).status() == 200
    expect outcome(act(ann, paths, "review", passes)) == "403 own_plan"
    expect outcome(act(sam, paths, "review", passes)) == "403 not_a_reviewer"
    expect outcome(act(admin, paths, "review", passes)) == "403 not_admitted"

    reviewed = act(rae, paths, "review", passes)
    expect reviewed.text_at("stage") == "in_comment" and reviewed.text_at("history.2.by") == "rae"
    expect reviewed.is_time_near("comments_close", 14 * day)
  })
}

test "a rejected version is finished, and its revision starts again" {
  with_server(() => {
    lab = open_lab()
    first = write_plan(lab.ann, between(15, 35))
    expect act(lab.ann, first, "submit").status() == 200
    rejected = act(lab.rae, first, "review", rejects)
    expect rejected.text_at("stage") == "rejected"
      and rejected.text_at("review_remarks") == "Too wide"
    expect outcome(act(lab.rae, first, "review", passes)) == "409 wrong_stage"
    expect outcome(act(lab.ann, first, "submit")) == "409 wrong_stage"
    lab.pass_review(lab.ann, revise(lab.ann, first, between(15, 25)))
  })
}

test "a review of one version can't pass the revision that replaced it" {
  with_server(() => {
    Lab { ann, rae, .. } = open_lab()
    first = write_plan(ann, between(15, 35))
    expect act(ann, first, "submit").status() == 200
    second = revise(ann, first, between(15, 45))
    expect outcome(act(rae, first, "review", passes)) == "409 superseded"
    expect outcome(act(rae, second, "review", passes)) == "409 wrong_stage"
  })
}

test "nobody is both an author and a reviewer of a version" {
  with_server(() => {
    lab = open_lab()
    first = write_plan(lab.ann, between(15, 35))
    lab.pass_review(lab.ann, first)
    expect lab.ann.put("{first.plan}/invitations/rae", "").status() == 200
    expect outcome(lab.rae.post("{first.plan}/authors", "")) == "409 wrong_stage"

    second = revise(lab.ann, first, between(15, 45))
    add_author(lab.ann, lab.rae, second)
    expect act(lab.ann, second, "submit").status() == 200
    expect outcome(act(lab.rae, second, "review", passes)) == "403 own_plan"
  })
}

test "approval waits for the whole comment period, and for every objection" {
  with_server(() => {
    lab = open_lab()
    paths = write_plan(lab.ann, between(15, 35))
    path = "{paths.version}/approve"
    expect outcome(lab.rae.post(path, "")) == "409 wrong_stage"
    lab.pass_review(lab.ann, paths)
    expect act(lab.bo, paths, "comments", objection).status() == 201

    wait(14 * day - 1m)
    expect outcome(lab.rae.post(path, "")) == "409 comment_period_open"
    start(["COMMENT_PERIOD=1s"])  // A period that has begun keeps its length.
    expect outcome(lab.rae.post(path, "")) == "409 comment_period_open"
    wait(1m)
    expect outcome(lab.rae.post(path, "")) == "409 objection_stands"
    expect act(lab.bo, paths, "comments/1/settle", remark).status() == 201
    expect outcome(lab.ann.post(path, "")) == "403 own_plan"
    expect outcome(lab.sam.post(path, "")) == "403 not_a_reviewer"
    expect lab.rae.post(path, "").text_at("stage") == "approved"
  })
}

test "of an objection and an approval that race the close, at most one succeeds" {
  lead = each(0ms, 2ms, 5ms, 1100ms)
  with_quick_server(() => {
    lab = open_lab()
    paths = write_plan(lab.ann, between(15, 25))
    lab.pass_review(lab.ann, paths)
    wait(1m - lead)
    replies = simulate(only: [], () => tasks.map_index(2, i => {
      if i == 0 { return act(lab.bo, paths, "comments", objection) }
      _ = tasks.sleep(lead)
      act(lab.rae, paths, "approve")
    }))

    outcomes = replies.map(outcome)
    if lead > 1s or outcomes[0] == "201" {
      expect outcomes == ["201", "409 objection_stands"]
    } else {
      expect outcomes == ["409 comment_period_over", "200"]
        or outcomes == ["409 wrong_stage", "200"]
    }
  })
}
