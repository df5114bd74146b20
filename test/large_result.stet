// Unblinds a version that selects over a million events, on the built server.
import exec
import json
import web
import ./harness {
  Counts, Lab, RunCount, Version, approve, check, event, get, open_lab, revise, send, shows_label,
  start, unblind, upload, write_plan,
}

const runs = List.filled_by(101, i => 100 + i)

fn check_is_on_record(reader: web.Client, version: Version) {
  permits = json.parse(get(reader, "/plans/{version.plan}/permits"))
  check(permits.at("items").item(0).at("status").text() == "opened", "the permit isn't opened")
  looks = json.parse(get(reader, "/people/bob/looks"))
  check(looks.at("items").item(0).at("plan").text() == version.plan, "the look isn't listed")
}

fn main() {
  var server = start()
  Lab { admin, bob, rae, .. } = open_lab()
  body = upload("detector", List.filled(9_999, event(50)) + [event(2000)])
  for run in runs { _ = send(admin, "PUT", "/runs/{run}", body) }

  first = write_plan(bob, runs)
  approve(bob, rae, first)
  reply = bob.request("{first.path()}/unblind", web.Request { method: "POST" })
  expected = Counts {
    changed_after_looking: false,
    total: 1_010_000,
    runs: runs.map(run => RunCount { run, count: 10_000 }),
  }

  check(reply.status == 201 and json.decode<Counts>(reply.body) == expected, "the result is wrong")
  check_is_on_record(rae, first)

  _ = exec.stop(server, :kill, 0s)
  server = start()
  check(get(bob, "{first.path()}/result") == reply.text(), "the result is lost")
  check_is_on_record(rae, first)

  second = revise(bob, first, runs, `"energy_gev":{"at_least":1000}`)
  check(shows_label(bob, second), "the revision isn't labeled")
  approve(bob, rae, second)
  counts = unblind(bob, second)
  check(counts.total == 101 and counts.changed_after_looking, "the revision's result is wrong")

  _ = exec.stop(server, :term, 10s)
}
