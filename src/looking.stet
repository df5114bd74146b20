// The label "changed after looking".
import ./plan { Proposal, VersionKey }
import ./selection { Event, meets_every_cut }
import ./state { State }

// Whether the two have a run in common, and some valid event would pass both selections. That's any
// value of the type, and not just one that the run holds.
spec fn could_share_event(one: Proposal, other: Proposal) -> Bool {
  (any run in one.runs { other.runs.has(run) }) and any event: Event {
    meets_every_cut(event, one.selection) and meets_every_cut(event, other.selection)
  }
}

// Whether the plan's label is right in `after`, given what had been seen in `before`. A label that
// it had stays. Otherwise it has one just if its latest version could share an event with a result
// that an author had seen. Every member may read all that this depends on.
pub spec fn is_rightly_labeled(before: State, after: State, id: Str) -> Bool {
  row = after.plans.row(id) else return false
  latest = after.versions.row((id, row.latest)) else return false
  if before.plans.row(id)?.labeled_from is some(first) { return row.labeled_from == first }
  is_earned = any key: VersionKey {
    before.results.is_known_to(row.authors, key)
      and after.versions.row(key) is some(seen)
      and could_share_event(latest.proposal, seen.proposal)
  }

  if is_earned { row.labeled_from == row.latest } else { row.labeled_from is none }
}

// Whether a change left the plan's label alone, or else rightly labeled a version whose result
// hadn't been released.
pub spec fn is_label_kept_or_earned(before: State, after: State, id: Text) -> Bool {
  label = after.plans.row(id)?.labeled_from
  if label == before.plans.row(id)?.labeled_from { return true }
  is_rightly_labeled(before, after, id)
    and label is some(first)
    and before.versions.row((id, first))?.stage is not some(:unblinded)
}

// Labels the plan if its latest version selects an event that one of its authors has seen. This
// reads only what their results counted, and never the vault, so it's safe before approval.
pub fn compare_with_seen(edit state: State, id: Str) {
  var row = state.plan(id)
  if row.labeled_from is not none { return }
  proposal = state.version((id, row.latest)).proposal
  if state.results.selects_seen_event(proposal, row.authors) {
    row.labeled_from = row.latest
    state.plans.put(id, row)
  }
}
