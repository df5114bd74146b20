// Unblinds a version that selects over a million events, on the built server.
import exec
import json
import web
import ./harness { Counts, RunCount, Version, act, approve, check, get, send, sign_in, start }

const runs = List.filled_by(101, i => 100 + i)

fn event(energy: Int) -> Text {
  "\{\"energy_gev\":{energy},\"zenith_deg\":100,\"charge_pe\":1,\"track_score\":0.5}"
}

fn proposal(selection: Str) -> Text {
  "\"description\":\"Some cuts\",\"selection\":{selection},\"runs\":{runs}"
}

fn check_is_on_record(reader: web.Client, version: Version) {
  permits = json.parse(get(reader, "/plans/{version.plan}/permits"))
  check(permits.at("items").item(0).at("status").text() == "opened", "the permit isn't opened")
  looks = json.parse(get(reader, "/people/bob/looks"))
  check(looks.at("items").item(0).at("plan").text() == version.plan, "the look isn't listed")
}

fn main() {
  var server = start()
  (admin, bob, rae) =
    (sign_in("/login", "keeper"), sign_in("/join", "bob"), sign_in("/join", "rae"))
  _ = send(admin, "PUT", "/people/bob", `{"reviews":[]}`)
  _ = send(admin, "PUT", "/people/rae", `{"reviews":["diffuse"]}`)
  upload = "\{\"source\":\"detector\",\"events\":[{"{event(50)},".repeat(9_999)}{event(2000)}]}"
  for run in runs { _ = send(admin, "PUT", "/runs/{run}", upload) }

  new_plan = "\{\"title\":\"Flux\",\"group\":\"diffuse\",{proposal(`{}`)}}"
  first = json.decode<Version>(send(bob, "POST", "/plans", new_plan))
  approve(bob, rae, first)
  reply = bob.request("/plans/{first.plan}/versions/1/unblind", web.Request { method: "POST" })
  expected = Counts {
    changed_after_looking: false,
    total: 1_010_000,
    runs: runs.map(run => RunCount { run, count: 10_000 }),
  }

  check(reply.status == 201 and json.decode<Counts>(reply.body) == expected, "the result is wrong")
  check_is_on_record(rae, first)

  _ = exec.stop(server, :kill, 0s)
  server = start()
  check(get(bob, "/plans/{first.plan}/versions/1/result") == reply.text(), "the result is lost")
  check_is_on_record(rae, first)

  tighter = "\{{proposal(`{"energy_gev":{"at_least":1000}}`)}}"
  second = json.decode<Version>(send(bob, "POST", "/plans/{first.plan}/versions", tighter))
  check(second.changed_after_looking, "the revision isn't labeled")
  approve(bob, rae, second)
  counts = json.decode<Counts>(act(bob, second, "unblind"))
  check(counts.total == 101 and counts.changed_after_looking, "the revision's result is wrong")

  _ = exec.stop(server, :term, 10s)
}
