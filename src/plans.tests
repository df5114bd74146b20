import ./state { Person, Run }
import ./vault { Counted }

const proposal = Proposal { description: "All", selection: Selection {}, runs: Set.of([1]) }

fn with_ann() -> State {
  var state = State {}
  state.people.put("ann", Person { name: "ann", reviews: Set.of(["diffuse"]), is_active: true })
  state.runs.put(1, Run { loaded_at: Moment.epoch() })
  state
}

fn start(edit state: State, id: Str) {
  start_plan(edit state, id, "Flux", "diffuse", proposal, "ann", Moment.epoch())
}

test "a person starts at most 1,000 plans" {
  var state = with_ann()
  for i in 0..1_000 { start(edit state, "{i}") }
  expect start(edit state, "one more") fails error.Error { status: 409, .. }
}

test "a plan has at most 1,000 versions" {
  var state = with_ann()
  start(edit state, "p")
  for number in 2..=1_000 {
    expect add_version(edit state, "p", proposal, "ann", Moment.epoch()) == number
  }

  expect add_version(edit state, "p", proposal, "ann", Moment.epoch()) fails error.Error {
    status: 409,
    ..,
  }
}

test "a person writes at most 2,000 versions in all, which doesn't stop a co-author" {
  var state = with_ann()
  for id in ["p", "q", "r", "s"] {
    start(edit state, id)
    for _ in 2..=500 {
      _ = add_version(edit state, id, proposal, "ann", Moment.epoch())
    }
  }

  expect start(edit state, "one more") fails error.Error { status: 409, .. }
  expect add_version(edit state, "p", proposal, "ann", Moment.epoch()) fails error.Error {
    status: 409,
    ..,
  }

  state.people.put("bo", Person { name: "bo", reviews: Set(), is_active: true })
  _ = state.plans.update("p", row => row.authors.push("bo"))
  expect add_version(edit state, "p", proposal, "bo", Moment.epoch()) == 501
}

// Saved data can have a result with no label, though the same version would earn one today.
test "a label that's earned now doesn't reach back to a saved result" {
  var state = with_ann()
  start(edit state, "p")
  _ = add_version(edit state, "p", proposal, "ann", Moment.epoch())
  for number in 1..=2 {
    _ = state.versions.update(("p", number), version => version.stage = :unblinded)
    state.results.release(("p", number, 1), Counted { by_run: Map.of_pairs([(1, 0)]) })
    state.results.record_looks([("ann", "p", number, 1)], Moment.epoch())
  }

  _ = add_version(edit state, "p", proposal, "ann", Moment.epoch())
  for number in 1..=3 {
    expect views.version(state, ("p", number)).changed_after_looking == (number == 3)
  }
}
