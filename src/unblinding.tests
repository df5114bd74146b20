// What an opening does if another write comes between its count and its own write.
import ./counting { count_next_step }
import ./plan { Clearance, Proposal }
import ./plans
import ./region { Region }
import ./selection { Cut, Event, Selection }
import ./state { Run }

const now = Moment.epoch()
const key: VersionKey = ("p", 1)

// Ann's plan "p" and Bo's "q" are approved. Each has one event in step 1, and none in step 2.
fn with_approved_plans() -> State {
  var state = State {}
  state.runs.put(1, Run { loaded_at: now })
  state.vault.seal(1, [Event { energy_gev: 5, zenith_deg: 100, charge_pe: 1, track_score: 0.5 }])
  regions: List<Region> = [
    Region { name: "low", step: 1, selection: Selection { energy_gev: Cut { below: 9 } } },
    Region { name: "high", step: 2, selection: Selection { energy_gev: Cut { at_least: 9 } } },
  ]

  proposal = Proposal { description: "All", selection: Selection {}, runs: Set.of([1]), regions }
  for (id, name) in [("p", "ann"), ("q", "bo")] {
    state.people.put(name, Person { name, reviews: Set.of(["diffuse"]), is_active: true })
    plans.start_plan(edit state, id, "Flux", "diffuse", proposal, name, now)
    _ = state.versions.update((id, 1), version => version.advance(:approved, "rae", now))
  }

  state
}

fn count_for_ann(state: State) -> Attempt<UnsavedCount> {
  :passed(count_next_step(state, key, "ann") catch refusal { return :refused(refusal) })
}

fn save(edit state: State, attempt: Attempt<UnsavedCount>) -> Text {
  unblind(edit state, key, attempt, "ann", now) catch e { return "{e.status} {e.code}" }
  "opened"
}

fn clear_step_2(edit state: State) {
  _ = state.versions.update(key, version => version.clearances.push(Clearance {
    by: "rae",
    at: now,
  }))
}

test "a revision or a dismissal that's saved during a count refuses the opening" {
  is_revised = each(true, false)
  var state = with_approved_plans()
  attempt = count_for_ann(state)
  if is_revised {
    _ = plans.add_version(edit state, "p", state.version(key).proposal, "ann", now)
  } else {
    _ = state.people.update("ann", person => person.is_active = false)
  }

  expect save(edit state, attempt) == if is_revised { "409 superseded" } else { "403 not_admitted" }
  expect not state.results.has_seen("ann", key, 1)
}

test "a look that's saved during a count earns the label" {
  has_looked = each(true, false)
  var state = with_approved_plans()
  unblind(edit state, ("q", 1), :passed(count_next_step(state, ("q", 1), "bo")), "bo", now)
  attempt = count_for_ann(state)
  if has_looked { state.results.record_looks([("ann", "q", 1, 1)], now) }
  expect save(edit state, attempt) == "opened"
  expect state.version(key).openings[0].is_labeled == has_looked
}

test "an opening that another overtook during a count opens no later step" {
  var state = with_approved_plans()
  attempt = count_for_ann(state)
  expect save(edit state, count_for_ann(state)) == "opened"
  expect save(edit state, attempt) == "409 not_cleared"
  too_early = count_for_ann(state)

  clear_step_2(edit state)
  expect save(edit state, attempt) == "409 not_cleared"
  expect save(edit state, too_early) == "409 not_cleared"
  expect save(edit state, count_for_ann(state)) == "opened"
}
