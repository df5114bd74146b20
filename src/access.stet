// Who may do what. Handlers don't test the caller themselves.
import error
import server/http { SignedIn }
import ./keys { VersionKey, comment_key, plan_of }
import ./plan { Plan }
import ./state { admin_role, State }

// These three are for the claims that say which requests are accepted.
pub spec fn is_member(state: State, by: Str) -> Bool { state.people.row(by)?.is_active == true }

pub spec fn may_act_as_author(state: State, id: Str, by: Str) -> Bool {
  is_member(state, by) and state.plans.row(id) is some(row) and row.authors.has(by)
}

pub spec fn may_review(state: State, id: Str, by: Str) -> Bool {
  row = state.plans.row(id) else return false
  person = state.people.row(by) else return false
  person.is_active and person.reviews.has(row.group) and not row.authors.has(by)
}

// Anyone can make an account, but it's of no use until the admin admits them.
pub fn permit_collaborator(state: State, id: Str) {
  if not state.is_collaborator(id) {
    fail error.forbidden("only the collaboration's members may do that", code: "not_admitted")
  }
}

pub fn permit_reading(state: State, caller: SignedIn<Text>) {
  if caller.role < admin_role { permit_collaborator(state, caller.id) }
}

// The admin handles the real events, so can't be blind to them.
pub fn permit_admitting(role: Int) {
  if role >= admin_role {
    fail error.conflict("an admin can't take part in analyses", code: "is_admin")
  }
}

// Returns the plan, if `by` is one of its authors and is still in the collaboration.
pub fn as_author(state: State, id: Str, by: Str) -> Plan {
  permit_collaborator(state, by)
  row = state.plan(id)
  if not row.authors.has(by) {
    fail error.forbidden("only the plan's authors may do that", code: "not_an_author")
  }

  row
}

pub fn permit_reviewing(state: State, id: Str, by: Str) {
  permit_collaborator(state, by)
  row = state.plan(id)
  if row.authors.has(by) {
    fail error.forbidden("an author can't review their own plan", code: "own_plan")
  }

  if not (state.people.get(by) is some(person) and person.reviews.has(row.group)) {
    fail error.forbidden("only the working group's reviewers may do that", code: "not_a_reviewer")
  }
}

// A reviewer clears a step on the strength of those before it.
pub fn permit_clearing(state: State, key: VersionKey, step: Int, by: Str) {
  if any earlier in 1..step { not state.results.has_seen(by, key, earlier) } {
    fail error.forbidden("look at every open step before you clear the next", code: "not_looked")
  }
}

// Returns the plan, if `by` has an invitation to it from someone who is still in the collaboration.
pub fn as_invited(state: State, id: Str, by: Str) -> Plan {
  permit_collaborator(state, by)
  row = state.plan(id)
  if not (row.invitations.get(by) is some(host) and state.is_collaborator(host)) {
    fail error.forbidden("one of the plan's authors has to invite you", code: "not_invited")
  }

  row
}

// An objection is settled by whoever raised it, or else by a reviewer.
pub fn permit_settling(state: State, key: VersionKey, objection: Int, by: Str) {
  permit_collaborator(state, by)
  raised = error.found(state.comments.get(comment_key(key, objection)))
  if raised.by != by { permit_reviewing(state, plan_of(key), by) }
}
