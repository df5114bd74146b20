// These tests break each rule in `State.rules` on purpose. The routes never do, so nothing else
// would notice if a rule were weakened or removed.

// Returns whether the rules let this person make the edit. "keeper" is the admin.
fn is_allowed(before: State, id: Str, make_edit: fn(edit State)) -> Bool {
  role = if id == "keeper" { admin_role } else { 0 }
  var after = copy before, tx = saved_state.fake_tx(id, Moment.epoch(), role)
  make_edit(edit after)
  saved_state.run_rules(before, after, edit tx)
  tx.broken_rule is none
}

fn admit(edit state: State, name: Str, reviews: [GroupName] = []) {
  state.people.put(name, Person { name, reviews: Set.of(reviews), is_active: true })
}

test "only the admin changes who takes part, and nobody is forgotten" {
  var before = State {}
  admit(edit before, "ann")
  expect is_allowed(before, "keeper", state => admit(edit state, "ann", ["diffuse"]))
  expect not is_allowed(before, "ann", state => admit(edit state, "ann", ["diffuse"]))
  expect not is_allowed(before, "keeper", state => state.people.remove("ann"))
}

test "only the admin loads the practice sample" {
  expect is_allowed(State {}, "keeper", state => state.practice.put(practice_key, []))
  expect not is_allowed(State {}, "ann", state => state.practice.put(practice_key, []))
}

const event = selection.Event { energy_gev: 5, zenith_deg: 120, charge_pe: 50, track_score: 0.9 }

fn load_run(edit state: State, run: RunNumber) {
  state.runs.put(run, Run { loaded_at: Moment.epoch() })
  state.vault.seal(run, [event])
}

test "only the admin loads a run, and it never changes" {
  var before = State {}
  load_run(edit before, 1)
  expect is_allowed(before, "keeper", state => load_run(edit state, 2))
  expect not is_allowed(before, "ann", state => state.vault.seal(2, [event]))
  expect not is_allowed(before, "keeper", state => state.vault.seal(1, []))
  expect not is_allowed(before, "keeper", state => state.runs.remove(1))
}
