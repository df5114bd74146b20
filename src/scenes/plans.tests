// Writing and revising a plan, and joining its authors.
import server/scenarios
import /src/main { with_server }
import ./helpers/bodies { between, new_plan, revision }
import ./helpers/lab { Lab, act, open_lab, revise, write_plan }
import ./helpers/replies { outcome }

with scenarios

test "a revision is a new version, and leaves the old one as it was" {
  with_server(() => {
    Lab { ann, bo, .. } = open_lab()
    first = write_plan(ann, between(15, 35), [2, 1])
    second = revise(ann, first, between(15, 45), [3])
    (was, now) = (bo.get(first.version), bo.get(second.version))
    expect was.json_at("runs") == "[1,2]" and was.json_at("is_latest") == "false"
    expect was.json_at("selection.energy_gev") == `{"at_least":15.0000,"below":35.0000}`
    expect now.json_at("runs") == "[3]" and now.json_at("is_latest") == "true"
    expect now.text_at("stage") == "draft" and now.text_at("history.0.by") == "ann"
    expect bo.get(first.plan).int_at("latest_version") == 2
    expect bo.get("/plans").json_at("items.0.authors") == `["ann"]`
    expect bo.get("{first.plan}/versions/3").status() == 404
  })
}

test "only collaborators write plans, and only authors revise them" {
  with_server(() => {
    Lab { admin, ann, bo, .. } = open_lab()
    revisions = "{write_plan(ann, between(15, 35)).plan}/versions"
    expect outcome(admin.post("/plans", new_plan(between(1, 2)))) == "403 not_admitted"
    expect outcome(bo.post(revisions, revision(between(1, 2)))) == "403 not_an_author"
    expect admin.delete("/people/ann").status() == 204
    expect outcome(ann.post(revisions, revision(between(1, 2)))) == "403 not_admitted"
  })
}

test "a plan names a working group, and runs that are loaded" {
  with_server(() => {
    ann = open_lab().ann
    in_unknown_group = new_plan(between(1, 2)).replace("diffuse", "other")
    expect outcome(ann.post("/plans", in_unknown_group)) == "409 no_such_group"
    expect outcome(ann.post("/plans", new_plan(between(1, 2), [1, 4]))) == "409 no_such_run"
    expect ann.post("/plans", new_plan(between(1, 2), [])).status() == 400
    expect ann.post("/plans", new_plan(between(1, 2), [1, 1])).status() == 400
    revisions = "{write_plan(ann, between(1, 2)).plan}/versions"
    expect outcome(ann.post(revisions, revision(between(1, 2), [4]))) == "409 no_such_run"
  })
}

test "a text is accepted up to its limit, and refused past it" {
  with_server(() => {
    Lab { admin, ann, .. } = open_lab()
    body = new_plan(between(1, 2))
    for (text, limit) in [("Flux", 200), ("Some cuts", 10_000)] {
      expect ann.post("/plans", body.replace(text, "a".repeat(limit))).status() == 201
      expect ann.post("/plans", body.replace(text, "a".repeat(limit + 1))).status() == 400
    }

    expect admin.put("/people/bo", "\{\"reviews\":[\"{"a".repeat(60)}\"]}").status() == 200
    expect admin.put("/people/bo", "\{\"reviews\":[\"{"a".repeat(61)}\"]}").status() == 400
  })
}

test "a co-author is invited, and has to accept" {
  with_server(() => {
    Lab { ann, bo, .. } = open_lab()
    paths = write_plan(ann, between(15, 35))
    expect outcome(bo.post("{paths.plan}/authors", "")) == "403 not_invited"
    expect outcome(bo.put("{paths.plan}/invitations/bo", "")) == "403 not_an_author"
    expect ann.put("{paths.plan}/invitations/keeper", "").status() == 404
    expect ann.put("{paths.plan}/invitations/bo", "").json_at("invited") == `["bo"]`
    expect outcome(act(bo, paths, "submit")) == "403 not_an_author"

    joined = bo.post("{paths.plan}/authors", "")
    expect joined.json_at("authors") == `["ann","bo"]` and joined.json_at("invited") == "[]"
    expect outcome(ann.put("{paths.plan}/invitations/bo", "")) == "409 already_an_author"
    expect act(bo, paths, "submit").status() == 200
  })
}

test "an invitation ends if it's withdrawn, or its sender is dismissed" {
  with_server(() => {
    Lab { admin, ann, bo, sam, .. } = open_lab()
    plan_path = write_plan(ann, between(15, 35)).plan
    for name in ["bo", "sam"] {
      expect ann.put("{plan_path}/invitations/{name}", "").status() == 200
    }

    expect ann.delete("{plan_path}/invitations/bo").status() == 204
    expect outcome(bo.post("{plan_path}/authors", "")) == "403 not_invited"
    expect admin.delete("/people/ann").status() == 204
    expect outcome(sam.post("{plan_path}/authors", "")) == "403 not_invited"
  })
}
