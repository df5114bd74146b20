import ./plan { Proposal }
import ./plans
import ./selection { Selection }
import ./state { Person, Run }

// Members are numbered from 1 to 501. The first has a draft, and has invited all but the last.
fn with_full_plan() -> State {
  var state = State {}
  for i in 1..=501 {
    state.people.put("{i}", Person { name: "{i}", reviews: Set.of(["diffuse"]), is_active: true })
  }

  state.runs.put(1, Run { loaded_at: Moment.epoch() })
  proposal = Proposal { description: "All", selection: Selection {}, runs: Set.of([1]) }
  plans.start_plan(edit state, "p", "Flux", "diffuse", proposal, "1", Moment.epoch())
  for i in 2..=500 { expect try_inviting(edit state, i) == "invited" }
  state
}

fn try_inviting(edit state: State, member: Int) -> Text {
  add_invitation(edit state, "p", "{member}", "1") catch e { return "{e.status} {e.code}" }
  "invited"
}

test "a plan has at most 500 authors and invitations together" {
  var state = with_full_plan()
  for member in 2..=each(1, 250, 500) { add_author(edit state, "p", "{member}") }
  expect try_inviting(edit state, 501) == "409 too_many_authors"
  expect add_author(edit state, "p", "501") fails error.Error { status: 403, .. }
}

test "repeating an invitation takes no more room, and withdrawing one frees its place" {
  var state = with_full_plan()
  expect try_inviting(edit state, 500) == "invited"
  remove_invitation(edit state, "p", "500", "1")
  expect try_inviting(edit state, 501) == "invited"
  expect try_inviting(edit state, 500) == "409 too_many_authors"
}
