import ./state { Person, Run }

const proposal = Proposal { description: "All", selection: Selection {}, runs: Set.of([1]) }

fn with_ann() -> State {
  var state = State {}
  state.people.put("ann", Person { name: "ann", reviews: Set.of(["diffuse"]), is_active: true })
  state.runs.put(1, Run { loaded_at: Moment.epoch() })
  state
}

fn start(edit state: State, id: Str) {
  start_plan(edit state, id, "Flux", "diffuse", proposal, "ann", Moment.epoch())
}

test "a person starts at most 1,000 plans" {
  var state = with_ann()
  for i in 0..1_000 { start(edit state, "{i}") }
  expect start(edit state, "one more") fails error.Error { status: 409, .. }
}

test "a plan has at most 1,000 versions" {
  var state = with_ann()
  start(edit state, "p")
  for number in 2..=1_000 {
    expect add_version(edit state, "p", proposal, "ann", Moment.epoch()) == number
  }

  expect add_version(edit state, "p", proposal, "ann", Moment.epoch()) fails error.Error {
    status: 409,
    ..,
  }
}
