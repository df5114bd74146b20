// The label "changed after looking".
import ./state { State }

// Whether the plan's label is right in `after`, given what had been seen in `before`. A label that
// it had stays. Otherwise it has one just if its latest version selects an event that an author had
// seen.
pub spec fn is_rightly_labeled(before: State, after: State, id: Str) -> Bool {
  row = after.plans.row(id) else return false
  latest = after.versions.row((id, row.latest)) else return false
  if before.plans.row(id)?.labeled_from is some(first) { return row.labeled_from == first }
  if before.results.overlaps_seen(latest.proposal, row.authors) {
    row.labeled_from == row.latest
  } else {
    row.labeled_from is none
  }
}

// Labels the plan if its latest version selects an event that one of its authors has seen. This
// reads only what their results counted, and never the vault, so it's safe before approval.
pub fn compare_with_seen(edit state: State, id: Str) {
  var row = state.plan(id)
  if row.labeled_from is not none { return }
  proposal = state.version((id, row.latest)).proposal
  if state.results.selects_seen_event(proposal, row.authors) {
    row.labeled_from = row.latest
    state.plans.put(id, row)
  }
}
