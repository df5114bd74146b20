// Requests that are made while large openings run. test/busy_openings.stet makes them on 100
// full runs, and slow/busy_openings.stet on 10,000.
import exec
import json
import random
import tasks
import web
import ./harness {
  Counts, Lab, Value, Version, act, approve, bins, check, event, get, open_lab, outcome_of, passes,
  send, sign_in, start, upload, write_plan,
}

const comment_period = 4s
const objection = `{"text":"No","is_objection":true}`

// A run with the energies 0, 0.0025 and so on up to 24.9975 GeV, in a random order.
fn shuffled_run(seed: u64) -> Text {
  var events = List.filled_by(10_000, i => event(Value.units(25 * i)))
  var rng = random.new(seed)
  rng.shuffle(edit events)
  upload("detector", events)
}

// Opens a plan with 20 regions in one step, and checks its counts.
fn open(author: web.Client, version: Version, run_count: Size) -> Text {
  reply = act(author, version, "unblind")
  counts = json.decode<Counts>(reply)
  check(counts.total == 8_000 * run_count, "the total is wrong")
  check(counts.runs.all(run => run.count == 8_000), "a run's count is wrong")
  by_region = json.parse(reply).at("regions").items().map(region => region.at("count").int())
  check(by_region == List.filled(20, 400 * run_count), "a region's count is wrong")
  reply
}

// Returns the opening's reply.
fn write_meanwhile(lab: Lab, large: Version, run_count: Size) -> Text {
  (reply, _) = tasks.all(
    () => open(lab.ann, large, run_count),
    () => {
      _ = tasks.sleep(500ms)
      _ = write_plan(sign_in("/login", "bob"), [1])
      _ = sign_in("/join", "eve")
    },
  )

  reply
}

fn object_meanwhile(lab: Lab, large: [Version], run_count: Size) {
  disputed = write_plan(lab.ann, [1])
  _ = act(lab.ann, disputed, "submit")
  _ = act(lab.rae, disputed, "review", passes)
  _ = tasks.all(
    () => tasks.map(large, version => open(lab.ann, version, run_count)),
    () => {
      _ = tasks.sleep(500ms)
      in_time = outcome_of(lab.bob, disputed, "comments", objection)
      check(in_time == "201", "an objection that was in time is refused")
    },
    () => {
      _ = tasks.sleep(comment_period + 50ms)
      approval = outcome_of(lab.rae, disputed, "approve")
      check(approval == "409 objection_stands", "the objection doesn't hold up approval")
    },
    () => {
      _ = tasks.sleep(comment_period + 50ms)
      late = outcome_of(lab.cy, disputed, "comments", objection)
      check(late == "409 comment_period_over", "a late objection isn't refused as late")
    },
  )
}

// That's more than the server lets wait for a helper thread.
fn open_many_at_once(lab: Lab) {
  runs = List.filled_by(20, i => i + 1)
  versions = List.filled_by(500, _ => write_plan(lab.ann, runs, regions: bins(step_count: 1)))
  tasks.map(versions, version => approve(lab.ann, lab.rae, version, comment_period))
  _ = tasks.map(versions, version => open(lab.ann, version, runs.size))
}

pub fn run(run_count: Size) {
  var server = start(comment_period: "4s")
  lab = open_lab()
  uploads = List.filled_by(50, i => shuffled_run(u64(i)))
  runs = List.filled_by(run_count, i => i + 1)
  _ = tasks.map(runs, max_tasks: 3, number => {
    send(lab.admin, "PUT", "/runs/{number}", uploads[number % 50])
  })

  large = List.filled_by(5, _ => write_plan(lab.ann, runs, regions: bins(step_count: 1)))
  tasks.map(large, version => approve(lab.ann, lab.rae, version, comment_period))
  reply = write_meanwhile(lab, large[0], run_count)
  twins = tasks.map_index(2, _ => outcome_of(lab.ann, large[1], "unblind"))
  check(twins.sorted() == ["201", "409 wrong_stage"], "a step didn't open just once")
  object_meanwhile(lab, large[2..], run_count)
  open_many_at_once(lab)

  _ = exec.stop(server, :kill, 0s)
  server = start()
  check(get(lab.ann, "{large[0].path()}/result") == reply, "the result is lost")
  _ = exec.stop(server, :term, 10s)
}
