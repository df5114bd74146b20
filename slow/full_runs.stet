// Unblinds plans of 10,000 full runs on the built server. The events are random, since those take
// much longer to sift than events that are in order. It needs about 8 GB of memory and 2 GB of
// disk. README.md says how to run it.
import exec
import json
import random
import /test/harness {
  Lab, Value, Version, approve, between, bins, check, event, open_lab, open_steps, send, start,
  unblind, upload, write_plan,
}

const run_count = 10_000
const events_per_run = 10_000
const fields: List<Text> = ["energy_gev", "zenith_deg", "charge_pe", "track_score"]

// A cut whose ends each turn away `percent` of the events that reach them.
fn cut_of(percent: Int) -> (Value, Value) {
  low = 100 * percent
  (Value.units(low), Value.units(10_000 - (10_000 - low) * percent / 100))
}

fn approved_plan(lab: Lab, cuts: Str, regions: Str = "null") -> Version {
  version = write_plan(lab.ann, List.filled_by(run_count, i => i + 1), cuts, regions)
  approve(lab.ann, lab.rae, version)
  version
}

fn main() {
  server = start()
  lab = open_lab()

  // The runs take turns among these. With fewer, the processor would learn their pattern.
  var rng = random.new(1)
  samples = List.filled_by(50, _ => {
    List.filled_by(events_per_run, _ => fields.map(_ => Value.units(rng.below(10_000))))
  })

  for i, events in samples {
    body = upload("detector", events.map(each => event(each[0], each[1], each[2], each[3])))
    for run in i + 1..=run_count by 50 { _ = send(lab.admin, "PUT", "/runs/{run}", body) }
  }

  for percent in [25, 30, 35, 40, 45] {
    cuts = [cut_of(percent), cut_of(percent), cut_of(percent), (0.45, 0.5)]
    members = List.filled_by(4, i => between(cuts[i].0, cuts[i].1, of: fields[i]))
    version = approved_plan(lab, members.join(","))
    total = unblind(lab.ann, version).total
    in_samples = samples.sum(events => events.count(values => {
      [0, 1, 2, 3].all(i => cuts[i].0 <= values[i] < cuts[i].1)
    }))

    check(total == in_samples * run_count / samples.size, "the total is wrong")
  }

  // These select about 1.1, 5 and 100 million events.
  highs: List<Value> = [0.011, 0.05, 1]
  for high in highs {
    version = approved_plan(lab, "\"track_score\":\{\"below\":{high}}")
    began = Clock.monotonic()
    total = unblind(lab.ann, version).total
    Console.print("Counting {total} events took {Clock.monotonic() - began}")
    in_samples = samples.sum(events => events.count(values => values[3] < high))
    check(total == in_samples * run_count / samples.size, "the total is wrong")
  }

  // Twenty regions divide all the events, in one step and then in twenty.
  for step_count in [1, 20] {
    version = approved_plan(lab, "", bins(step_count, width: 0.05, of: "track_score"))
    began = Clock.monotonic()
    released = json.parse(open_steps(lab.ann, lab.rae, version, step_count))
    Console.print(
      "Opening 20 regions in {step_count.with_noun("step", "steps")} took {Clock.monotonic() - began}"
    )
    for i in 0..20 {
      in_samples = samples.sum(events => events.count(values => values[3].units / 500 == i))
      count = released.at("regions").item(i).at("count").int()
      check(count == in_samples * run_count / samples.size, "a region's count is wrong")
    }
  }

  _ = exec.stop(server, :term, 10s)
}
