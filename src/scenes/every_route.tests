// Generated requests to every route, including any that is added later.
import server/access_test { Customer }
import server/request_search
import server/scenarios { wait }
import /src/main { with_quick_server }
import ./helpers/bodies { between, bins, objection, remark, trial, upload }
import ./helpers/lab {
  Lab, act, add_author, admitted, log_in, revise, with_renewed_password, write_plan,
}

with scenarios

fn with_loaded_server(scene: fn()) {
  with_quick_server(() => {
    admin = log_in("keeper")
    expect admin.put("/practice", upload("simulation", [10, 20])).status() == 204
    expect admin.put("/runs/1", upload("detector", [10, 20, 30])).status() == 201
    scene()
  })
}

// Takes a plan through every stage, so that the next two tests have a working request for each
// route.
fn set_up_team(name: Str) -> Customer {
  admin = log_in("keeper")
  lab = Lab {
    admin,
    ann: admitted(admin, name),
    bo: admitted(admin, "{name}bo"),
    rae: admitted(admin, "{name}rae", `["diffuse"]`),
    sam: with_renewed_password(admitted(admin, "{name}sam")),
  }

  run = 1 + admin.get("/runs").int_at("items.size")
  expect admin.put("/runs/{run}", upload("detector", [20])).status() == 201
  first = write_plan(lab.ann, between(15, 25), [1, run])
  add_author(lab.ann, lab.bo, first)
  lab.pass_review(lab.ann, first)
  expect act(lab.sam, first, "comments", objection).status() == 201
  expect act(lab.rae, first, "comments/1/settle", remark).status() == 201
  wait(1m)
  expect act(lab.rae, first, "approve").status() == 200
  expect act(lab.ann, first, "unblind").status() == 201
  expect act(lab.sam, first, "look").status() == 200
  _ = revise(lab.ann, first, between(15, 35), [1, run])
  expect lab.ann.put("{first.plan}/invitations/{name}sam", "").status() == 200

  expect lab.ann.post("/practice/trials", trial("", bins(2))).status() == 200
  stepped = revise(lab.ann, write_plan(lab.ann, "", [1], bins(2)), "", [run], bins(2))
  _ = lab.approve_and_unblind(lab.ann, stepped)
  lab.look_and_clear(stepped, 2)

  expect admin.delete("/people/{admitted(admin, "{name}gone").name}").status() == 204
  Customer {
    people: [lab.ann, lab.bo, lab.rae, lab.sam],
    staff: [admin],
    staff_only: ["PUT DELETE /people/:name", "PUT /practice", "PUT /runs/:run"],
    refused: [(log_in("{name}gone"), "/* except /join /login /logout /password /healthz")],
  }
}

test "every route refuses those who aren't in the collaboration" {
  set_time_limit(5m)
  access_test.run(with_loaded_server, set_up_team, [:shared("/*")])
}

// This sends thousands of generated requests, and fails on a broken rule, a panic or a 500.
test "no sequence of requests breaks a rule" (seed: request_search.Seed) {
  set_time_limit(5m)
  request_search.run(with_loaded_server, seed, set_up_team)
}
