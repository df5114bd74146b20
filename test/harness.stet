// Helpers that the scripts share, which start the built server and call it.
import exec
import gzip
import io
import json { Json }
import settings
import tasks
import web

data Session is Json { token: Text }
pub data RunCount is Json { run: Int, count: Int }
pub data Counts is Json { changed_after_looking: Bool, total: Int, runs: List<RunCount> }

// Names one version of a plan.
pub data Version is Json { plan: Text, version: Int }

pub fn Version.path(self) -> Url { "/plans/{@plan}/versions/{@version}" }

pub fn check(holds: Bool, what: Literal) {
  if not holds { panic(what) }
}

// Starts the server, and waits until it says that it's ready.
pub fn start(comment_period: Literal = "1s") -> exec.Child {
  program = settings.program("PROGRAM") else panic("PROGRAM isn't set")
  options = exec.Start {
    output: :pipe,
    error: :inherit,
    overrides: exec.any_environment(),
    settings: [
      exec.EnvVar { name: "ADMIN_NAME", value: "keeper" },
      exec.EnvVar { name: "ADMIN_PASSWORD", value: "keeper password" },
      exec.EnvVar { name: "COMMENT_PERIOD", value: "{comment_period}" },
    ],
  }

  :started(server) = exec.start(program, options) else panic("the server didn't start")
  if Exec.stream(server, :output)?.next() is none { panic("the server didn't start") }
  server
}

pub fn sign_in(path: Url, name: Str) -> web.Client {
  url = settings.url("URL") else panic("URL isn't set")
  var client = web.Client { site: web.site(url), timeout: 5m }
  login = json.object().put("name", name).put("password", "{name} password").finish()
  client.auth = web.bearer_from_secret(client.post_json<Session>(path, login).token, url)
  client
}

pub fn send(client: web.Client, method: Str, path: Url, body: Str) -> Text {
  request = web.Request { method, body: :bytes("application/json", body) }
  client.request(path, request).body.utf8_lossy()
}

pub fn get(client: web.Client, path: Url) -> Text {
  client.request(path, web.Request {}).body.utf8_lossy()
}

pub fn act(client: web.Client, on: Version, action: Str, body: Str = "") -> Text {
  send(client, "POST", "{on.path()}/{action}", body)
}

// Like `act`, but returns the status, with its code if it's a refusal.
pub fn outcome_of(client: web.Client, on: Version, action: Str, body: Str = "") -> Text {
  request = web.Request { method: "POST", body: :bytes("application/json", body) }
  :response(reply) =
    client.send("{on.path()}/{action}", request) else panic("the server didn't answer")
  if reply.status < 400 { return "{reply.status}" }
  "{reply.status} {json.parse(reply.body).at("error").text()}"
}

// Ann, Bob and Cy are analysts, and Rae reviews for the group "diffuse".
pub data Lab {
  admin: web.Client,
  ann: web.Client,
  bob: web.Client,
  cy: web.Client,
  rae: web.Client,
}

fn admitted(admin: web.Client, name: Str, reviews: Str = "[]") -> web.Client {
  client = sign_in("/join", name)
  _ = send(admin, "PUT", "/people/{name}", "\{\"reviews\":{reviews}}")
  client
}

pub fn open_lab() -> Lab {
  admin = sign_in("/login", "keeper")
  Lab {
    admin,
    ann: admitted(admin, "ann"),
    bob: admitted(admin, "bob"),
    cy: admitted(admin, "cy"),
    rae: admitted(admin, "rae", `["diffuse"]`),
  }
}

pub type Value = Decimal(4)

pub fn event(energy: Value, zenith: Value = 100, charge: Value = 1, score: Value = 0.5) -> Text {
  "\{\"energy_gev\":{energy},\"zenith_deg\":{zenith},\"charge_pe\":{charge},\"track_score\":{score}}"
}

pub fn upload(source: Str, events: [Text]) -> Text {
  "\{\"source\":\"{source}\",\"events\":[{events.join(",")}]}"
}

// One cut of a selection, as a JSON member.
pub fn between(low: Value, high: Value, of: Str = "energy_gev") -> Text {
  "\"{of}\":\{\"at_least\":{low},\"below\":{high}}"
}

// Twenty regions of this width, from 0 upward. Their names are as long as they may be.
pub fn bins(step_count: Int, width: Value = 1, of: Str = "energy_gev") -> Text {
  regions = List.filled_by(20, i => {
    cut = between(width * i, width * (i + 1), of)
    "\{\"name\":\"{i.zero_pad(60)}\",\"step\":{i % step_count + 1},\"selection\":\{{cut}}}"
  })

  "[{regions.join(",")}]"
}

// The JSON members that a plan and a revision share, with the longest description that they may
// have.
fn proposal(runs: [Int], cuts: Str, regions: Str) -> Text {
  "\"description\":\"{"a".repeat(10_000)}\",\"runs\":{runs},\"selection\":\{{cuts}},\"regions\":{regions}"
}

pub fn write_plan(
  author: web.Client,
  runs: [Int],
  cuts: Str = "",
  regions: Str = "null",
) -> Version {
  body = "\{\"title\":\"Flux\",\"group\":\"diffuse\",{proposal(runs, cuts, regions)}}"
  json.decode<Version>(send(author, "POST", "/plans", body))
}

pub fn revise(
  author: web.Client,
  earlier: Version,
  runs: [Int],
  cuts: Str = "",
  regions: Str = "null",
) -> Version {
  body = "\{{proposal(runs, cuts, regions)}}"
  json.decode<Version>(send(author, "POST", "/plans/{earlier.plan}/versions", body))
}

pub fn shows_label(reader: web.Client, version: Version) -> Bool {
  json.parse(get(reader, version.path())).at("changed_after_looking").bool()
}

pub const passes = `{"verdict":"pass","remarks":"Sound"}`

pub fn approve(
  author: web.Client,
  reviewer: web.Client,
  version: Version,
  comment_period: Duration = 1s,
) {
  _ = act(author, version, "submit")
  _ = act(reviewer, version, "review", passes)
  _ = tasks.sleep(comment_period + 100ms)
  _ = act(reviewer, version, "approve")
}

pub fn unblind(author: web.Client, version: Version) -> Counts {
  json.decode<Counts>(act(author, version, "unblind"))
}

// Opens an approved version's steps, and returns the result after the last.
pub fn open_steps(author: web.Client, reviewer: web.Client, version: Version, count: Int) -> Text {
  for step in 2..=count {
    _ = act(author, version, "unblind")
    _ = act(reviewer, version, "look")
    _ = send(reviewer, "POST", "{version.path()}/steps/{step}/clear", "")
  }

  act(author, version, "unblind")
}

// Puts the files that an older build saved in the server's data folder. They're in old_builds/,
// where the builds are numbered from the oldest.
pub fn unpack(files: [(Str, [u8])]) {
  io.make_folders("data")
  for (name, packed) in files {
    io.save("data/{name.trim_suffix(".gz")}", gzip.decompress(packed, max_output: 20_000_000))
  }
}

// Each line of `replies` is a person, a path and a body. Compares those whose paths have `ending`.
pub fn check_as_before(replies: Str, ann: web.Client, rae: web.Client, ending: Str = "") {
  for line in replies.lines() {
    [name, path, body] = line.words().list() else panic("a line has three words")
    if not path.ends_with(ending) { continue }
    reader = if name == "ann" { ann } else { rae }
    url = Url.inside("/", path) else panic("a path starts with a slash")
    check(get(reader, url) == body, "a reply has changed")
  }
}
