// Unblinds plans of 10,000 full runs on the built server. The events are random, since those take
// much longer to sift than events that are in order. It needs about 8 GB of memory and 2 GB of
// disk. README.md says how to run it.
import exec
import json
import random
import web
import /test/harness { Counts, Version, act, approve, check, open_steps, send, sign_in, start }

const run_count = 10_000
const events_per_run = 10_000
const fields: List<Text> = ["energy_gev", "zenith_deg", "charge_pe", "track_score"]

// An event's values, and a cut's ends, are in ten-thousandths.
fn decimal(value: Int) -> Text { "{value / 10_000}.{(value % 10_000).zero_pad(4)}" }

fn object_of(values: [Text]) -> Text {
  "\{{List.filled_by(fields.size, i => "\"{fields[i]}\":{values[i]}").join(",")}}"
}

// A cut whose ends each turn away `percent` of the events that reach them.
fn cut_of(percent: Int) -> (Int, Int) {
  low = 100 * percent
  (low, 10_000 - (10_000 - low) * percent / 100)
}

fn approved_plan(
  author: web.Client,
  reviewer: web.Client,
  selection: Str,
  regions: Str = "null",
) -> Version {
  runs = List.filled_by(run_count, i => i + 1)
  new_plan = `{"title":"Flux","group":"diffuse","description":"All runs",`
    + "\"selection\":{selection},\"regions\":{regions},\"runs\":{runs}}"
  version = json.decode<Version>(send(author, "POST", "/plans", new_plan))
  approve(author, reviewer, version)
  version
}

fn main() {
  server = start()
  (admin, ann, rae) =
    (sign_in("/login", "keeper"), sign_in("/join", "ann"), sign_in("/join", "rae"))
  _ = send(admin, "PUT", "/people/ann", `{"reviews":[]}`)
  _ = send(admin, "PUT", "/people/rae", `{"reviews":["diffuse"]}`)

  // The runs take turns among these. With fewer, the processor would learn their pattern.
  var rng = random.new(1)
  samples = List.filled_by(50, _ => {
    List.filled_by(events_per_run, _ => fields.map(_ => Int(rng.below(10_000))))
  })

  for i, events in samples {
    listed = events.map(event => object_of(event.map(decimal))).join(",")
    upload = "\{\"source\":\"detector\",\"events\":[{listed}]}"
    for run in i + 1..=run_count by 50 { _ = send(admin, "PUT", "/runs/{run}", upload) }
  }

  for percent in [25, 30, 35, 40, 45] {
    cuts = [cut_of(percent), cut_of(percent), cut_of(percent), (4_500, 5_000)]
    selection = object_of(
      cuts.map(((low, high)) => "\{\"at_least\":{decimal(low)},\"below\":{decimal(high)}}")
    )
    version = approved_plan(ann, rae, selection)
    total = json.decode<Counts>(act(ann, version, "unblind")).total
    in_samples = samples.sum(events => events.count(event => {
      [0, 1, 2, 3].all(i => cuts[i].0 <= event[i] < cuts[i].1)
    }))

    check(total == in_samples * run_count / samples.size, "the total is wrong")
  }

  // These select about 1.1, 5 and 100 million events.
  for high in [110, 500, 10_000] {
    version = approved_plan(ann, rae, "\{\"track_score\":\{\"below\":{decimal(high)}}}")
    began = Clock.monotonic()
    total = json.decode<Counts>(act(ann, version, "unblind")).total
    Console.print("Counting {total} events took {Clock.monotonic() - began}")
    in_samples = samples.sum(events => events.count(event => event[3] < high))
    check(total == in_samples * run_count / samples.size, "the total is wrong")
  }

  // Twenty regions divide all the events, in one step and then in twenty.
  for step_count in [1, 20] {
    regions = List.filled_by(20, i => {
      cut = "\{\"at_least\":{decimal(500 * i)},\"below\":{decimal(500 * i + 500)}}"
      "\{\"name\":\"{i}\",\"step\":{i % step_count + 1},\"selection\":\{\"track_score\":{cut}}}"
    })

    version = approved_plan(ann, rae, `{}`, "[{regions.join(",")}]")
    began = Clock.monotonic()
    released = json.parse(open_steps(ann, rae, version, step_count))
    Console.print(
      "Opening 20 regions in {step_count.with_noun("step", "steps")} took {Clock.monotonic() - began}"
    )
    for i in 0..20 {
      in_samples = samples.sum(events => events.count(event => event[3] / 500 == i))
      count = released.at("regions").item(i).at("count").int()
      check(count == in_samples * run_count / samples.size, "a region's count is wrong")
    }
  }

  _ = exec.stop(server, :term, 10s)
}
