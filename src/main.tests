// What the service does, as its users see it.
import server/scenarios { anonymous, kill, start }
import ./scenes { admitted, log_in, refusal, sign_up }

with scenarios

fn with_server(scene: fn()) { scenarios.run(main, settings: scenes.admin_settings, scene) }

test "an account is of use only while its owner is admitted" {
  with_server(() => {
    (admin, ann) = (log_in("keeper"), sign_up("ann"))
    expect anonymous().get("/people").status() == 401
    expect refusal(ann.get("/people")) == "403 not_admitted"
    expect ann.put("/people/ann", `{"reviews":[]}`).status() == 403

    expect admin.put("/people/ann", `{"reviews":["sources","diffuse"]}`).status() == 200
    kill()
    start([])
    expect ann.get("/people").json_at("items")
      == `[{"name":"ann","reviews":["diffuse","sources"],"is_active":true}]`

    expect admin.delete("/people/ann").status() == 204
    expect refusal(ann.get("/people")) == "403 not_admitted"
    expect admin.get("/people").json_at("items")
      == `[{"name":"ann","reviews":[],"is_active":false}]`
  })
}

test "neither the admin nor a name with no account can be admitted" {
  with_server(() => {
    admin = log_in("keeper")
    expect refusal(admin.put("/people/keeper", `{"reviews":[]}`)) == "409 is_admin"
    expect admin.put("/people/nobody", `{"reviews":[]}`).status() == 404
  })
}

test "a list comes in pages" {
  with_server(() => {
    admin = log_in("keeper")
    for name in ["ann", "bo", "cy"] { _ = admitted(admin, name) }
    first = admin.get("/people?limit=2")
    last = admin.get("/people?limit=2&from={first.text_at("next")}")
    expect first.int_at("items.size") == 2 and last.int_at("items.size") == 1
    expect last.json_at("next") == "null"
  })
}
