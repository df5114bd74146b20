// Accounts, and who is in the collaboration.
import json
import server/scenarios { anonymous, kill, start }
import /src/main { with_server }
import ./helpers/bodies { NameParts, name_from }
import ./helpers/lab { admitted, log_in, sign_up }
import ./helpers/replies { outcome }

with scenarios

test "an account is of use only while its owner is admitted" {
  with_server(() => {
    (admin, ann) = (log_in("keeper"), sign_up("ann"))
    expect anonymous().get("/people").status() == 401
    expect outcome(ann.get("/people")) == "403 not_admitted"
    expect ann.put("/people/ann", `{"reviews":[]}`).status() == 403

    expect admin.put("/people/ann", `{"reviews":["sources","diffuse"]}`).status() == 200
    kill()
    start([])
    expect ann.get("/people").json_at("items")
      == `[{"name":"ann","reviews":["diffuse","sources"],"is_active":true}]`

    expect admin.delete("/people/ann").status() == 204
    expect outcome(ann.get("/people")) == "403 not_admitted"
    expect admin.get("/people").json_at("items")
      == `[{"name":"ann","reviews":[],"is_active":false}]`
  })
}

test "a new password ends the old sessions, and keeps the account" {
  with_server(() => {
    ann = admitted(log_in("keeper"), "ann")
    expect ann.post("/password", `{"password":"a guess!","new_password":"a better one"}`).status()
      == 403
    changed = ann.post("/password", `{"password":"ann password","new_password":"a better one"}`)
    expect ann.get("/people").status() == 401
    expect scenarios.as_user("ann").with_login(changed).get("/people").status() == 200
  })
}

test "neither the admin nor a name with no account can be admitted" {
  with_server(() => {
    admin = log_in("keeper")
    expect outcome(admin.put("/people/keeper", `{"reviews":[]}`)) == "409 is_admin"
    expect admin.put("/people/nobody", `{"reviews":[]}`).status() == 404
  })
}

test "an e-mail address is refused as a name, since nobody could admit its owner" {
  with_server(() => {
    login = `{"name":"ann@pole.example","password":"ann password"}`
    expect outcome(anonymous().post("/join", login)) == "400 bad_name"
    expect anonymous().post("/login", login).status() == 401
  })
}

test "whoever can sign up can be admitted, looked up and dismissed" (parts: NameParts) {
  name = name_from(parts)
  with_server(() => {
    login = json.object().put("name", name).put("password", "a long secret").finish()
    joined = anonymous().post("/join", login)
    if joined.status() != 200 {
      expect outcome(joined) == "400 bad_name"
      expect name.contains("@") or name.contains("/") or name.contains(" ")
      return
    }

    (admin, path) = (log_in("keeper"), "/people/{name.percent_encode()}")
    expect admin.put(path, `{"reviews":[]}`).text_at("name") == name
    expect admin.get("{path}/looks").status() == 200
    expect admin.delete(path).status() == 204
  })
}

test "a list comes in pages" {
  with_server(() => {
    admin = log_in("keeper")
    for name in ["ann", "bo", "cy"] { _ = admitted(admin, name) }
    first = admin.get("/people?limit=2")
    last = admin.get("/people?limit=2&from={first.text_at("next")}")
    expect first.int_at("items.size") == 2 and last.int_at("items.size") == 1
    expect last.json_at("next") == "null"
  })
}
