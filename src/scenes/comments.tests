// Comments, objections, and the period that they are made in.
import json
import tasks
import server/scenarios { day, kill, start, wait }
import /src/main { with_quick_server, with_server }
import ./helpers/bodies { at_least, between, objection, remark, run_1, run_2 }
import ./helpers/lab { act, open_lab, revise, sign_up, write_plan }
import ./helpers/replies { outcome, total_and_label }

with scenarios

test "anyone in the collaboration may object, but only during the comment period" {
  with_server(() => {
    lab = open_lab()
    paths = write_plan(lab.ann, between(15, 35))
    path = "{paths.version}/comments"
    expect outcome(lab.bo.post(path, objection)) == "409 wrong_stage"
    lab.pass_review(lab.ann, paths)
    expect outcome(sign_up("eve").post(path, objection)) == "403 not_admitted"

    wait(14 * day - 1m)
    expect lab.bo.post(path, objection).int_at("comment") == 1
    wait(1m)
    expect outcome(lab.sam.post(path, objection)) == "409 comment_period_over"
    expect lab.ann.post(path, remark).int_at("comment") == 2
    expect lab.sam.get(paths.version).json_at("standing_objections") == "[1]"
    listed = lab.sam.get(path)
    expect listed.text_at("items.0.by") == "bo" and listed.text_at("items.1.text") == "I see"
  })
}

test "a comment period runs on while the service is down, and remarks can still follow it" {
  with_server(() => {
    lab = open_lab()
    paths = write_plan(lab.ann, between(15, 35))
    path = "{paths.version}/comments"
    lab.pass_review(lab.ann, paths)
    kill()
    wait(14 * day)
    start([])
    expect outcome(lab.bo.post(path, objection)) == "409 comment_period_over"
    expect lab.bo.post(path, remark).status() == 201
    expect lab.bo.get(paths.version).text_at("stage") == "in_comment"
  })
}

test "an objection is withdrawn by its writer or overruled by a reviewer, and not by an author" {
  with_server(() => {
    lab = open_lab()
    paths = write_plan(lab.ann, between(15, 35))
    path = "{paths.version}/comments"
    lab.pass_review(lab.ann, paths)
    for _ in 0..2 { expect lab.bo.post(path, objection).status() == 201 }
    expect outcome(lab.ann.post("{path}/1/settle", remark)) == "403 own_plan"
    expect outcome(lab.sam.post("{path}/1/settle", remark)) == "403 not_a_reviewer"
    expect lab.bo.post("{path}/1/settle", remark).int_at("settles") == 1
    expect outcome(lab.bo.post("{path}/1/settle", remark)) == "409 not_standing"
    expect lab.ann.get(paths.version).json_at("standing_objections") == "[2]"
    expect lab.rae.post("{path}/2/settle", remark).int_at("settles") == 2
    expect lab.ann.get(paths.version).json_at("standing_objections") == "[]"
  })
}

test "even a revision that changes nothing drops every objection" {
  with_quick_server(() => {
    lab = open_lab([run_1(), run_2()])
    first = write_plan(lab.ann, at_least("1000"))
    lab.pass_review(lab.ann, first)
    expect act(lab.bo, first, "comments", objection).status() == 201

    second = revise(lab.ann, first, at_least("1000"))
    expect lab.bo.get(second.version).json_at("standing_objections") == "[]"
    expect total_and_label(lab.approve_and_unblind(lab.ann, second)) == (4, false)
    expect lab.bo.get(first.version).json_at("standing_objections") == "[1]"
    expect outcome(act(lab.bo, first, "comments/1/settle", remark)) == "409 superseded"
  })
}

test "someone who has used up their comments can still settle, and silences nobody else" {
  with_server(() => {
    lab = open_lab()
    paths = write_plan(lab.ann, between(15, 35))
    path = "{paths.version}/comments"
    lab.pass_review(lab.ann, paths)
    for _ in 0..100 { expect lab.rae.post(path, remark).status() == 201 }
    expect outcome(lab.rae.post(path, remark)) == "409 too_many_comments"
    expect lab.bo.post(path, objection).int_at("comment") == 101
    expect lab.rae.post("{path}/101/settle", remark).status() == 201
  })
}

test "objections that are raised and settled at the same time are each kept track of" {
  with_quick_server(() => {
    lab = open_lab()
    paths = write_plan(lab.ann, between(15, 25))
    path = "{paths.version}/comments"
    lab.pass_review(lab.ann, paths)
    expect lab.bo.post(path, objection).int_at("comment") == 1
    replies = simulate(only: [], () => tasks.map_index(3, i => match i {
      0 => lab.bo.post(path, objection)
      1 => lab.sam.post(path, objection)
      else => lab.rae.post("{path}/1/settle", remark)
    }))

    numbers = replies.map(reply => reply.int_at("comment"))
    expect numbers.sorted() == [2, 3, 4]
    standing = lab.ann.get(paths.version).json_at("standing_objections")
    expect standing == json.encode(numbers[..2].sorted())
    wait(1m)
    for number in numbers[..2] {
      expect outcome(act(lab.rae, paths, "approve")) == "409 objection_stands"
      expect lab.rae.post("{path}/{number}/settle", remark).status() == 201
    }

    expect act(lab.rae, paths, "approve").status() == 200
  })
}
