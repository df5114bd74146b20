// The label "changed after looking".
import ./state { State }

// Labels the plan if its latest version selects an event that one of its authors has seen. This
// reads only what their results counted, and never the vault, so it's safe before approval.
pub fn compare_with_seen(edit state: State, id: Str) {
  var row = state.plan(id)
  if row.labeled_from is not none { return }
  proposal = state.version((id, row.latest)).proposal
  if state.results.selects_seen_event(proposal, row.authors) {
    row.labeled_from = row.latest
    state.plans.put(id, row)
  }
}
