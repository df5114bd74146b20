import tasks
import ./authors
import ./plan { Version }
import ./plans
import ./region { Region }
import ./review
import ./selection { Cut }
import ./state { Person, Run }
import ./vault

fn on_runs_from(first: Int, regions: List<Region> = []) -> Proposal {
  runs = Set.of(List<vault.RunNumber>.filled_by(10_000, i => first + i))
  Proposal { description: "All", selection: Selection {}, runs, regions }
}

// Ann has seen 1,000 versions, each of 20 steps on runs 1 to 10,000. This has only the rows that a
// comparison reads, and slow/many_looks.stet gets there by requests.
fn with_many_looks() -> State {
  var state = State {}
  now = Moment.epoch()
  for name in ["ann", "bo"] {
    state.people.put(name, Person { name, reviews: Set.of(["diffuse"]), is_active: true })
  }

  for run in 1..=20_000 { state.runs.put(run, Run { loaded_at: now }) }
  seen = on_runs_from(1, List.filled_by(20, i => {
    energy_gev = Cut { at_least: selection.Value(i), below: selection.Value(i + 1) }
    Region { name: "{i}", step: i + 1, selection: Selection { energy_gev } }
  }))

  for id in 0..1_000 {
    state.versions.put(("{id}", 1), Version(seen, "cy", now))
    state.results.record_looks(List.filled_by(20, i => ("ann", "{id}", 1, i + 1)), now)
  }

  state
}

// Returns the labels of Ann's plan on new runs, of Bo's that she joins, and of hers on one seen
// run.
fn write_large_plans(take state: State) -> List<Bool> {
  (unseen, now) = (on_runs_from(10_001), Moment.epoch())
  plans.start_plan(edit state, "p", "Flux", "diffuse", unseen, "ann", now)
  _ = plans.add_version(edit state, "p", unseen, "ann", now)
  review.submit(edit state, ("p", 2), "ann", now)

  plans.start_plan(edit state, "q", "Flux", "diffuse", unseen, "bo", now)
  _ = state.plans.update("q", row => row.invitations["ann"] = "bo")
  authors.add_author(edit state, "q", "ann")

  plans.start_plan(edit state, "r", "Flux", "diffuse", on_runs_from(10_000), "ann", now)
  ["p", "q", "r"].map(id => state.plan(id).labeled_from is not none)
}

// Every other writer waits for a comparison, so it has to be quick. These take about a second in
// all.
test "someone who has seen very many results can write, revise, submit and join a large plan" {
  set_time_limit(120s)
  state = with_many_looks()
  labels =
    tasks.isolated(limits: tasks.Limits { cpu: :total(10s) }, () => write_large_plans(copy state))
  expect labels == [false, false, true]
}
