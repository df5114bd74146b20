// The people in a scene, and what they do. Each helper but `act` expects its requests to succeed.
import json
import server/scenarios { Reply, TestClient, anonymous, as_user, wait }
import ./bodies { new_plan, passes, revision, run_1, run_2, three_regions, upgoing, upload }

fn signed_in(path: Str, name: Str) -> TestClient {
  as_user(name).with_login(anonymous().post(path, "name={name}&password={name}+password", :form))
}

pub fn sign_up(name: Str) -> TestClient { signed_in("/join", name) }

pub fn log_in(name: Str) -> TestClient { signed_in("/login", name) }

// Sets the same password again, which gives a generated test a working request to copy.
pub fn with_renewed_password(client: TestClient) -> TestClient {
  password = "{client.name} password"
  change = json.object().put("password", password).put("new_password", password).finish()
  as_user(client.name).with_login(client.post("/password", change))
}

// Signs someone up and admits them. `reviews` is a JSON list of working groups.
pub fn admitted(admin: TestClient, name: Str, reviews: Str = "[]") -> TestClient {
  client = sign_up(name)
  expect admin.put("/people/{name}", "\{\"reviews\":{reviews}}").status() == 200
  client
}

// Ann and Bo are analysts, Rae reviews for the group "diffuse", and Sam for "sources".
pub data Lab {
  admin: TestClient,
  ann: TestClient,
  bo: TestClient,
  rae: TestClient,
  sam: TestClient,
}

const small_runs: List<Text> = [
  upload("detector", [10, 20, 30]),
  upload("detector", [20, 40]),
  upload("detector", [20]),
]

// Admits those people, and loads the practice sample. The uploads become runs, numbered from 1.
pub fn open_lab(uploads: [Text] = small_runs) -> Lab {
  admin = log_in("keeper")
  expect admin.put("/practice", upload("simulation", [10, 20, 30, 40, 50])).status() == 204
  for i, body in uploads { expect admin.put("/runs/{i + 1}", body).status() == 201 }
  Lab {
    admin,
    ann: admitted(admin, "ann"),
    bo: admitted(admin, "bo"),
    rae: admitted(admin, "rae", `["diffuse"]`),
    sam: admitted(admin, "sam", `["sources"]`),
  }
}

// Ann's plan on runs 1 and 2 has `three_regions`, and is approved.
pub fn open_stepped_lab(first_run: Str = run_1()) -> (Lab, Paths) {
  lab = open_lab([first_run, run_2()])
  paths = lab.approved_plan(lab.ann, upgoing, [1, 2], three_regions)
  (lab, paths)
}

pub fn Lab.dismiss(self, name: Str) { expect @admin.delete("/people/{name}").status() == 204 }

pub fn Lab.readmit(self, name: Str) {
  expect @admin.put("/people/{name}", `{"reviews":[]}`).status() == 200
}

// The paths of a plan, and of one of its versions.
pub data Paths { plan: Text, version: Text }

fn paths_in(created: Reply) -> Paths {
  expect created.status() == 201
  plan = "/plans/{created.text_at("plan")}"
  Paths { plan, version: "{plan}/versions/{created.int_at("version")}" }
}

pub fn write_plan(
  author: TestClient,
  cuts: Str,
  runs: [Int] = [1],
  regions: List<Text>? = none,
) -> Paths {
  paths_in(author.post("/plans", new_plan(cuts, runs, regions)))
}

pub fn revise(
  author: TestClient,
  earlier: Paths,
  cuts: Str,
  runs: [Int] = [1],
  regions: List<Text>? = none,
) -> Paths {
  paths_in(author.post("{earlier.plan}/versions", revision(cuts, runs, regions)))
}

pub fn add_author(host: TestClient, guest: TestClient, paths: Paths) {
  expect host.put("{paths.plan}/invitations/{guest.name}", "").status() == 200
  expect guest.post("{paths.plan}/authors", "").status() == 200
}

// Posts to one of a version's routes, such as "submit".
pub fn act(client: TestClient, paths: Paths, action: Str, body: Str = "") -> Reply {
  client.post("{paths.version}/{action}", body)
}

// Takes a draft to the start of its comment period.
pub fn Lab.pass_review(self, author: TestClient, paths: Paths) {
  expect act(author, paths, "submit").status() == 200
  expect act(@rae, paths, "review", passes).status() == 200
}

// Takes a draft all the way to approval, inside `with_quick_server`.
pub fn Lab.approve(self, author: TestClient, paths: Paths) {
  @pass_review(author, paths)
  wait(1m)
  expect act(@rae, paths, "approve").status() == 200
}

// Writes a plan, and has it approved.
pub fn Lab.approved_plan(
  self,
  author: TestClient,
  cuts: Str,
  runs: [Int] = [1],
  regions: List<Text>? = none,
) -> Paths {
  paths = write_plan(author, cuts, runs, regions)
  @approve(author, paths)
  paths
}

// Opens the next step of a version that's approved, which has to succeed.
pub fn unblind(author: TestClient, paths: Paths) -> Reply {
  released = act(author, paths, "unblind")
  expect released.status() == 201
  released
}

// Takes a draft all the way to its result, or its first step's.
pub fn Lab.approve_and_unblind(self, author: TestClient, paths: Paths) -> Reply {
  @approve(author, paths)
  unblind(author, paths)
}

// Rae looks at the open steps, and clears this one.
pub fn Lab.look_and_clear(self, paths: Paths, step: Int) {
  expect act(@rae, paths, "look").status() == 200
  expect act(@rae, paths, "steps/{step}/clear").status() == 200
}
