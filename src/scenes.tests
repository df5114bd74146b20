// Steps that the scenario tests share. Those run the real server on a simulated network, disk and
// clock.
import json
import server/scenarios { Reply, TestClient, anonymous, as_user, wait }
import ./selection { Value }

pub const admin_settings: List<Str> = ["ADMIN_NAME=keeper", "ADMIN_PASSWORD=keeper password"]

// For scenes that would otherwise outlast their sessions.
pub const quick_settings: List<Str> = admin_settings + ["COMMENT_PERIOD=1m"]

fn signed_in(path: Str, name: Str) -> TestClient {
  as_user(name).with_login(anonymous().post(path, "name={name}&password={name}+password", :form))
}

pub fn sign_up(name: Str) -> TestClient { signed_in("/join", name) }

pub fn log_in(name: Str) -> TestClient { signed_in("/login", name) }

// Sets the same password again, which gives a generated test a working request to copy.
pub fn with_renewed_password(client: TestClient) -> TestClient {
  password = "{client.name} password"
  change = json.object().put("password", password).put("new_password", password).finish()
  as_user(client.name).with_login(client.post("/password", change))
}

// Signs someone up and admits them. `reviews` is a JSON list of working groups.
pub fn admitted(admin: TestClient, name: Str, reviews: Str = "[]") -> TestClient {
  client = sign_up(name)
  expect admin.put("/people/{name}", "\{\"reviews\":{reviews}}").status() == 200
  client
}

// Returns the status, with its code if it's a refusal, as in "201" or "409 superseded".
pub fn outcome(reply: Reply) -> Text {
  if reply.status() < 400 {
    "{reply.status()}"
  } else {
    "{reply.status()} {reply.text_at("error")}"
  }
}

// An upload whose events differ only in their energies. `rest` has their other values.
pub fn upload(
  source: Str,
  in_gev: [Value],
  rest: Str = `"zenith_deg":100,"charge_pe":1,"track_score":0.5`,
) -> Text {
  events = in_gev.map(energy => "\{\"energy_gev\":{energy.text().without_trailing_zeros()},{rest}}")
  "\{\"source\":\"{source}\",\"events\":[{events.join(",")}]}"
}

// Ann and Bo are analysts, Rae reviews for the group "diffuse", and Sam for "sources".
pub data Lab {
  admin: TestClient,
  ann: TestClient,
  bo: TestClient,
  rae: TestClient,
  sam: TestClient,
}

// Admits those people, and loads the practice sample and runs 1 to 3.
pub fn open_lab() -> Lab {
  runs: List<List<Value>> = [[10, 20, 30], [20, 40], [20]]
  open_lab_with(runs.map(in_gev => upload("detector", in_gev)))
}

// The same, with these uploads as its runs, numbered from 1.
pub fn open_lab_with(uploads: [Text]) -> Lab {
  admin = log_in("keeper")
  expect admin.put("/practice", upload("simulation", [10, 20, 30, 40, 50])).status() == 204
  for i, body in uploads { expect admin.put("/runs/{i + 1}", body).status() == 201 }
  Lab {
    admin,
    ann: admitted(admin, "ann"),
    bo: admitted(admin, "bo"),
    rae: admitted(admin, "rae", `["diffuse"]`),
    sam: admitted(admin, "sam", `["sources"]`),
  }
}

// These three give one cut, as a JSON member. Join several with commas.
pub fn at_least(value: Str, of: Str = "energy_gev") -> Text { "\"{of}\":\{\"at_least\":{value}}" }

pub fn below(value: Str, of: Str = "energy_gev") -> Text { "\"{of}\":\{\"below\":{value}}" }

pub fn between(low: Int, high: Int) -> Text {
  "\"energy_gev\":\{\"at_least\":{low},\"below\":{high}}"
}

// These three give a request's body, and each adds members to the one before it.
pub fn trial(cuts: Str, regions: List<Text>? = none) -> Text {
  listed: Text = if regions is some(all) { ",\"regions\":[{all.join(",")}]" } else { "" }
  "\{\"selection\":\{{cuts}}{listed}}"
}

pub fn revision(cuts: Str, runs: [Int] = [1], regions: List<Text>? = none) -> Text {
  "\{\"description\":\"Some cuts\",\"runs\":{runs}," + trial(cuts, regions)[1..]
}

pub fn new_plan(cuts: Str, runs: [Int] = [1], regions: List<Text>? = none) -> Text {
  `{"title":"Flux","group":"diffuse",` + revision(cuts, runs, regions)[1..]
}

// The paths of a plan, and of one of its versions.
pub data Paths { plan: Text, version: Text }

fn paths_in(created: Reply) -> Paths {
  expect created.status() == 201
  plan = "/plans/{created.text_at("plan")}"
  Paths { plan, version: "{plan}/versions/{created.int_at("version")}" }
}

pub fn write_plan(
  author: TestClient,
  cuts: Str,
  runs: [Int] = [1],
  regions: List<Text>? = none,
) -> Paths {
  paths_in(author.post("/plans", new_plan(cuts, runs, regions)))
}

pub fn revise(
  author: TestClient,
  earlier: Paths,
  cuts: Str,
  runs: [Int] = [1],
  regions: List<Text>? = none,
) -> Paths {
  paths_in(author.post("{earlier.plan}/versions", revision(cuts, runs, regions)))
}

// Posts to one of a version's routes, such as "submit".
pub fn act(client: TestClient, paths: Paths, action: Str, body: Str = "") -> Reply {
  client.post("{paths.version}/{action}", body)
}

pub const passes = `{"verdict":"pass","remarks":"Sound"}`

// Takes a draft to the start of its comment period.
pub fn Lab.pass_review(self, author: TestClient, paths: Paths) {
  expect act(author, paths, "submit").status() == 200
  expect act(@rae, paths, "review", passes).status() == 200
}

pub fn add_author(host: TestClient, guest: TestClient, paths: Paths) {
  expect host.put("{paths.plan}/invitations/{guest.name}", "").status() == 200
  expect guest.post("{paths.plan}/authors", "").status() == 200
}

pub const objection = `{"text":"The background is wrong","is_objection":true}`
pub const remark = `{"text":"I see"}`

// Takes a draft all the way to approval, on a server with `quick_settings`.
pub fn Lab.approve(self, author: TestClient, paths: Paths) {
  @pass_review(author, paths)
  wait(1m)
  expect act(@rae, paths, "approve").status() == 200
}

// Opens the next step of a version that's approved, which has to succeed.
pub fn unblind(author: TestClient, paths: Paths) -> Reply {
  released = act(author, paths, "unblind")
  expect released.status() == 201
  released
}

// Takes a draft all the way to its result, or its first step's.
pub fn Lab.approve_and_unblind(self, author: TestClient, paths: Paths) -> Reply {
  @approve(author, paths)
  unblind(author, paths)
}

pub fn total_and_label(result: Reply) -> (Int, Bool) {
  (result.int_at("total"), is_labeled(result))
}

pub fn is_labeled(reply: Reply) -> Bool { reply.json_at("changed_after_looking") == "true" }

// Whether a reviewer sees the label on this version.
pub fn Lab.shows_label(self, paths: Paths) -> Bool { is_labeled(@rae.get(paths.version)) }
