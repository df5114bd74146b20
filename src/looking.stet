// The label "changed after looking".
import ./plan { Proposal, VersionKey }
import ./results { LookKey }
import ./selection { Event, meets_every_cut }
import ./state { State }

// Whether the two have a run in common, and some valid event would pass both selections. That's any
// value of the type, and not just one that the run holds.
spec fn could_share_event(one: Proposal, other: Proposal) -> Bool {
  (any run in one.runs { other.runs.has(run) }) and any event: Event {
    meets_every_cut(event, one.selection) and meets_every_cut(event, other.selection)
  }
}

// Whether the plan's label is right in `after`, given what had been seen in `before`. A label that
// it had stays. Otherwise it has one just if its latest version could share an event with a result
// that an author had seen. Every member may read all that this depends on.
pub spec fn is_rightly_labeled(before: State, after: State, id: Str) -> Bool {
  row = after.plans.row(id) else return false
  latest = after.versions.row((id, row.latest)) else return false
  if before.plans.row(id)?.labeled_from is some(first) { return row.labeled_from == first }
  is_earned = any key: VersionKey {
    before.results.is_known_to(row.authors, (key.0, key.1, 1))
      and after.versions.row(key) is some(seen)
      and could_share_event(latest.proposal, seen.proposal)
  }

  if is_earned { row.labeled_from == row.latest } else { row.labeled_from is none }
}

// Whether a change left the plan's label alone, or else rightly labeled a version whose result
// hadn't been released.
pub spec fn is_label_kept_or_earned(before: State, after: State, id: Text) -> Bool {
  label = after.plans.row(id)?.labeled_from
  if label == before.plans.row(id)?.labeled_from { return true }
  is_rightly_labeled(before, after, id)
    and label is some(first)
    and before.versions.row((id, first))?.stage is not some(:unblinded)
}

// Whether a change wrote, revised, joined, submitted or unblinded the plan.
pub spec fn calls_for_comparison(before: State, after: State, id: Text) -> Bool {
  row = after.plans.row(id) else return false
  was = before.plans.row(id) else return true
  stage = after.versions.row((id, row.latest))?.stage
  has_moved = stage != before.versions.row((id, row.latest))?.stage
  row.latest != was.latest
    or row.authors != was.authors
    or (has_moved and stage is some(:in_review | :unblinded))
}

// Whether a change that `by` made left this look alone, or else had reason to record it. A look
// that nobody took would earn a label that isn't deserved.
pub spec fn is_look_kept_or_taken(before: State, after: State, look: LookKey, by: Str) -> Bool {
  if after.results.looks.row(look) == before.results.looks.row(look) { return true }
  (person, id, number, step) = look
  was = before.versions.row((id, number)) else return false
  version = after.versions.row((id, number)) else return false
  is_author = after.plans.row(id) is some(row) and row.authors.has(person)
  1 <= step <= version.open_steps() and (person == by or (is_author and step > was.open_steps()))
}

// Whether replies about this version, and about its result, have to show the label.
pub spec fn is_labeled(state: State, key: VersionKey) -> Bool {
  state.plans.row(key.0)?.labeled_from is some(first) and key.1 >= first
}

// Whether a change kept this version's label, and didn't add one to a result that was released.
pub spec fn is_label_final(before: State, after: State, key: VersionKey) -> Bool {
  if is_labeled(before, key) { return is_labeled(after, key) }
  not (before.versions.row(key)?.stage is some(:unblinded) and is_labeled(after, key))
}

// Whether, if a change released this result without the label, none of its authors had seen a
// result that could share an event with it.
pub spec fn is_blind_or_labeled(before: State, after: State, key: VersionKey) -> Bool {
  is_released_now = before.results.counted_by((key.0, key.1, 1)) is none
    and after.results.counted_by((key.0, key.1, 1)) is not none
  if not is_released_now or is_labeled(after, key) { return true }
  row = after.plans.row(key.0) else return false
  released = after.versions.row(key) else return false
  every other: VersionKey {
    if before.results.is_known_to(row.authors, (other.0, other.1, 1))
        and after.versions.row(other) is some(seen) {
      not could_share_event(released.proposal, seen.proposal)
    }
  }
}

// Comparing selections misses no real event. A plan is labeled if it selects one that was counted
// in a result that an author has seen. `Vault.yields` says which events those are.
pub proof fn seen_event_earns_label(before: State, after: State, id: Str, key: VersionKey) {
  require is_rightly_labeled(before, after, id)

  claim if after.plans.row(id) is some(row)
      and after.versions.row((id, row.latest)) is some(latest)
      and after.versions.row(key) is some(seen)
      and before.results.is_known_to(row.authors, (key.0, key.1, 1))
      and select_same_event(before, latest.proposal, seen.proposal) {
    row.labeled_from is not none
  }
}

spec fn select_same_event(state: State, one: Proposal, other: Proposal) -> Bool {
  any run in one.runs {
    other.runs.has(run) and state.vault.events_of(run) is some(events) and any event in events {
      meets_every_cut(event, one.selection) and meets_every_cut(event, other.selection)
    }
  }
}

// Labels the plan if its latest version could select an event that one of its authors has seen. The
// label shows before approval, so this compares only selections and runs, and reads no event.
pub fn compare_with_seen(edit state: State, id: Str) {
  var row = state.plan(id)
  if row.labeled_from is not none { return }
  proposal = state.version((id, row.latest)).proposal
  if state.results.known_to(row.authors)
      .any(key => overlaps_version(state, proposal, (key.0, key.1))) {
    row.labeled_from = row.latest
    state.plans.put(id, row)
  }
}

fn overlaps_version(state: State, proposal: Proposal, key: VersionKey) -> Bool {
  claim result
    == (state.versions.row(key) is some(seen) and could_share_event(proposal, seen.proposal))

  state.versions.read(key, seen => {
    proposal.selection.overlaps(seen.proposal.selection)
      and proposal.runs.has_any(seen.proposal.runs)
  }) else panic("a look is only recorded at a version, and none is ever removed")
}
