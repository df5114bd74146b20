// Takes a plan through the built server at the largest sizes: runs of 10,000 events, a plan of
// 10,000 runs, a result of over a million events, and 20 regions. Tests of behavior are in
// src/scenes/.
import exec
import json
import unix
import web
import ./harness {
  Counts, Lab, Value, act, approve, bins, check, event, get, open_lab, open_steps, revise, send,
  shows_label, start, upload, write_plan,
}

const run_count = 10_000
const full_runs = 101  // The rest are empty, to keep this quick.
const events_per_run = 10_000

// Event number i has an energy of i GeV, and its other values have every decimal place.
fn events(count: Size) -> List<Text> {
  List.filled_by(count, i => event(Value(i), 179.9999, 123456.7891, 0.9999))
}

fn listed_counts(reader: web.Client, path: Url) -> List<Int> {
  json.parse(get(reader, path)).at("items").items().map(item => item.at("count").int())
}

fn main() {
  var server = start()
  Lab { admin, ann, rae, .. } = open_lab()
  _ = send(admin, "PUT", "/practice", upload("simulation", events(events_per_run)))
  trial = send(ann, "POST", "/practice/trials", `{"selection":{"energy_gev":{"below":7}}}`)
  check(trial == `{"selected":7,"out_of":10000}`, "the practice count is wrong")

  (full, empty) = (upload("detector", events(events_per_run)), upload("detector", []))
  for run in 1..=run_count {
    _ = send(admin, "PUT", "/runs/{run}", if run <= full_runs { full } else { empty })
  }

  runs = List.filled_by(run_count, i => i + 1)
  first = write_plan(ann, runs, `"energy_gev":{"below":9990}`)
  approve(ann, rae, first)
  counts = act(ann, first, "unblind")
  check(json.decode<Counts>(counts).total == 9990 * full_runs, "the total is wrong")

  // The result, and the record of who saw it, are really on the disk.
  _ = exec.stop(server, :kill, 0s)
  server = start()
  check(act(rae, first, "look") == counts, "the result is lost")
  apart = revise(ann, first, runs, `"energy_gev":{"at_least":9990}`)
  check(not shows_label(ann, apart), "the label is wrong")
  overlapping = revise(ann, first, runs, `"energy_gev":{"at_least":9989}`)
  check(shows_label(ann, overlapping), "the label is missing")

  for step_count in [1, 20] {
    binned = revise(ann, first, runs, regions: bins(step_count, width: 500))
    approve(ann, rae, binned)
    total = json.decode<Counts>(open_steps(ann, rae, binned, step_count)).total
    check(total == events_per_run * full_runs, "the regions' total is wrong")
  }

  per_run = [9990, events_per_run, events_per_run]
  totals = listed_counts(ann, "/plans/{first.plan}/permits")
  check(totals == per_run.map(count => count * full_runs), "the plan's list is wrong")
  check(listed_counts(ann, "/runs/{full_runs}/permits") == per_run, "a full run's list is wrong")
  check(
    listed_counts(ann, "/runs/{run_count}/permits") == [0, 0, 0],
    "an empty run's list is wrong",
  )

  // On Windows, :term is a kill.
  stopped = exec.stop(server, :term, 10s)
  check(stopped is :exited(0) or Process.system() is :windows, "the server didn't stop cleanly")
}
