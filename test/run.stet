// Takes a plan through the built server at the largest sizes: runs of 10,000 events, a plan of
// 10,000 runs, a result of over a million events, and 20 regions. Tests of behavior are in
// src/main.tests.
import exec
import json
import unix
import web
import ./harness { Counts, Version, act, approve, check, get, open_steps, send, sign_in, start }

const run_count = 10_000
const full_runs = 101  // The rest are empty, to keep this quick.
const events_per_run = 10_000

// Event number i has an energy of i GeV.
fn upload(source: Str, count: Int) -> Text {
  rest = `"zenith_deg":179.9999,"charge_pe":123456.7891,"track_score":0.9999`
  events = List.filled_by(count, i => "\{\"energy_gev\":{i},{rest}}")
  "\{\"source\":\"{source}\",\"events\":[{events.join(",")}]}"
}

// The members of a version that applies one cut on the energy to every run.
fn proposal(cut: Str) -> Text {
  runs = List.filled_by(run_count, i => i + 1)
  "\"description\":\"{"a".repeat(10_000)}\",\"selection\":\{\"energy_gev\":{cut}},\"runs\":{runs}"
}

fn revise(author: web.Client, earlier: Version, cut: Str) -> Version {
  json.decode<Version>(send(author, "POST", "/plans/{earlier.plan}/versions", "\{{proposal(cut)}}"))
}

fn listed_counts(reader: web.Client, path: Url) -> List<Int> {
  json.parse(get(reader, path)).at("items").items().map(item => item.at("count").int())
}

fn main() {
  var server = start()
  (admin, ann, rae) =
    (sign_in("/login", "keeper"), sign_in("/join", "ann"), sign_in("/join", "rae"))
  _ = send(admin, "PUT", "/people/ann", `{"reviews":[]}`)
  _ = send(admin, "PUT", "/people/rae", `{"reviews":["diffuse"]}`)
  _ = send(admin, "PUT", "/practice", upload("simulation", events_per_run))
  trial = send(ann, "POST", "/practice/trials", `{"selection":{"energy_gev":{"below":7}}}`)
  check(trial == `{"selected":7,"out_of":10000}`, "the practice count is wrong")

  (full, empty) = (upload("detector", events_per_run), upload("detector", 0))
  for run in 1..=run_count {
    _ = send(admin, "PUT", "/runs/{run}", if run <= full_runs { full } else { empty })
  }

  new_plan = "\{\"title\":\"Flux\",\"group\":\"diffuse\",{proposal(`{"below":9990}`)}}"
  first = json.decode<Version>(send(ann, "POST", "/plans", new_plan))
  approve(ann, rae, first)
  counts = act(ann, first, "unblind")
  check(json.decode<Counts>(counts).total == 9990 * full_runs, "the total is wrong")

  // The result, and the record of who saw it, are really on the disk.
  _ = exec.stop(server, :kill, 0s)
  server = start()
  check(act(rae, first, "look") == counts, "the result is lost")
  check(not revise(ann, first, `{"at_least":9990}`).changed_after_looking, "the label is wrong")
  check(revise(ann, first, `{"at_least":9989}`).changed_after_looking, "the label is missing")

  for step_count in [1, 20] {
    regions = List.filled_by(20, i => {
      cuts = "\{\"energy_gev\":\{\"at_least\":{500 * i},\"below\":{500 * i + 500}}}"
      "\{\"name\":\"{i.zero_pad(60)}\",\"step\":{i % step_count + 1},\"selection\":{cuts}}"
    })

    body = "\{{proposal(`{}`)},\"regions\":[{regions.join(",")}]}"
    binned = json.decode<Version>(send(ann, "POST", "/plans/{first.plan}/versions", body))
    approve(ann, rae, binned)
    total = json.decode<Counts>(open_steps(ann, rae, binned, step_count)).total
    check(total == events_per_run * full_runs, "the regions' total is wrong")
  }

  per_run = [9990, events_per_run, events_per_run]
  totals = listed_counts(ann, "/plans/{first.plan}/permits")
  check(totals == per_run.map(count => count * full_runs), "the plan's list is wrong")
  check(listed_counts(ann, "/runs/{full_runs}/permits") == per_run, "a full run's list is wrong")
  check(
    listed_counts(ann, "/runs/{run_count}/permits") == [0, 0, 0],
    "an empty run's list is wrong",
  )

  // On Windows, :term is a kill.
  stopped = exec.stop(server, :term, 10s)
  check(stopped is :exited(0) or Process.system() is :windows, "the server didn't stop cleanly")
}
