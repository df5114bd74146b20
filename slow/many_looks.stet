// Takes large plans through the built server for someone who has seen 1,000 results, each of 20
// steps on 10,000 runs. It takes about 30 minutes, and needs about 12 GB of memory. README.md says
// how to run it.
import exec
import json
import tasks
import /test/harness {
  Lab, act, approve, bins, check, event, open_lab, open_steps, passes, revise, send, shows_label,
  start, unblind, upload, write_plan,
}

fn runs_from(first: Int) -> List<Int> { List.filled_by(10_000, i => first + i) }

fn show_ann_many_results(lab: Lab) {
  body = upload("detector", [event(0.5)])
  for run in 1..=20_000 { _ = send(lab.admin, "PUT", "/runs/{run}", body) }
  tasks.map_index(1_000, max_tasks: 8, _ => {
    version = write_plan(lab.cy, runs_from(1), regions: bins(step_count: 20))
    approve(lab.cy, lab.rae, version)
    _ = open_steps(lab.cy, lab.rae, version, 20)
    _ = act(lab.ann, version, "look")
  })
}

fn check_is_unlabeled(reply: Str) {
  check(not json.parse(reply).at("changed_after_looking").bool(), "a plan on new runs is labeled")
}

fn main() {
  server = start()
  lab = open_lab()
  show_ann_many_results(lab)

  (began, unseen) = (Clock.monotonic(), runs_from(10_001))
  first = write_plan(lab.ann, unseen)
  Console.print("Writing her plan took {Clock.monotonic() - began}")
  check(not shows_label(lab.ann, first), "her plan is labeled")

  second = revise(lab.ann, first, unseen)
  check(not shows_label(lab.ann, second), "her revision is labeled")
  check_is_unlabeled(act(lab.ann, second, "submit"))

  by_bob = write_plan(lab.bob, unseen)
  _ = send(lab.bob, "PUT", "/plans/{by_bob.plan}/invitations/ann", "")
  check_is_unlabeled(send(lab.ann, "POST", "/plans/{by_bob.plan}/authors", ""))
  on_seen_run = write_plan(lab.ann, runs_from(10_000))
  check(shows_label(lab.ann, on_seen_run), "one seen run earns no label")

  _ = act(lab.rae, second, "review", passes)
  _ = tasks.sleep(1100ms)
  _ = act(lab.rae, second, "approve")
  counts = unblind(lab.ann, second)
  check(counts.total == 10_000 and not counts.changed_after_looking, "her result is wrong")
  _ = exec.stop(server, :term, 10s)
}
