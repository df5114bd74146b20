// The label "changed after looking": when a plan earns it, and the comparison that gives it.
import ./keys { StepKey, VersionKey, step_key }
import ./plan { Proposal, RunNumbers }
import ./region { max_regions }
import ./selection { Event, meets_every_cut, Selection }
import ./state { State }

// Whether the two have a run in common, and some valid event would be counted both by the steps of
// `one` from `first` on, and by this step of `other`. That's any value of the type, and not just
// one that the run holds.
spec fn could_share_event(one: Proposal, first: Int, other: Proposal, step: Int) -> Bool {
  (any run in one.runs { other.runs.has(run) }) and any event: Event {
    one.holds(event, first, max_regions) and other.holds(event, step, step)
  }
}

// Whether the plan's label is right in `after`, given what had been seen in `before`. A label that
// it had stays. Otherwise it has one just if the unopened steps of its latest version could share
// an event with a step that an author had seen. Every member may read all that this depends on.
pub spec fn is_rightly_labeled(before: State, after: State, id: Str) -> Bool {
  row = after.plans.row(id) else return false
  latest = after.versions.row((id, row.latest)) else return false
  if before.plans.row(id)?.labeled_from is some(first) { return row.labeled_from == first }
  next = before.open_steps((id, row.latest)) + 1
  is_earned = any key: StepKey {
    (seen_id, seen_number, step) = key
    before.results.is_known_to(row.authors, key)
      and after.versions.row((seen_id, seen_number)) is some(seen)
      and could_share_event(latest.proposal, next, seen.proposal, step)
  }

  if is_earned { row.labeled_from == row.latest } else { row.labeled_from is none }
}

// Whether a change left the plan's label alone, or else rightly labeled a version that wasn't
// fully unblinded.
pub spec fn is_label_kept_or_earned(before: State, after: State, id: Text) -> Bool {
  label = after.plans.row(id)?.labeled_from
  if label == before.plans.row(id)?.labeled_from { return true }
  is_rightly_labeled(before, after, id)
    and label is some(first)
    and before.versions.row((id, first))?.stage is not some(:unblinded)
}

// Whether a change wrote, revised, joined, submitted or opened a step of the plan.
pub spec fn calls_for_comparison(before: State, after: State, id: Text) -> Bool {
  row = after.plans.row(id) else return false
  was = before.plans.row(id) else return true
  stage = after.versions.row((id, row.latest))?.stage
  has_moved = stage != before.versions.row((id, row.latest))?.stage
  row.latest != was.latest
    or row.authors != was.authors
    or after.open_steps((id, row.latest)) != before.open_steps((id, row.latest))
    or (has_moved and stage is some(:in_review | :unblinded))
}

// Whether replies about this version have to show the label.
pub spec fn is_labeled(state: State, key: VersionKey) -> Bool {
  (id, number) = key
  state.plans.row(id)?.labeled_from is some(first) and number >= first
}

// Whether a change kept this version's label, and didn't add one once it was fully unblinded.
pub spec fn is_label_final(before: State, after: State, key: VersionKey) -> Bool {
  if is_labeled(before, key) { return is_labeled(after, key) }
  not (before.versions.row(key)?.stage is some(:unblinded) and is_labeled(after, key))
}

// Whether this step's regions have to show the label, or the result if there are no regions.
pub spec fn is_step_labeled(state: State, key: StepKey) -> Bool {
  (id, number, step) = key
  version = state.versions.row((id, number)) else return false
  if version.proposal.regions.is_empty() { return is_labeled(state, (id, number)) }
  1 <= step <= version.openings.size and version.openings[step - 1].is_labeled
}

// Whether, if a change released this step, it's labeled just if its version is, and is unlabeled
// only if none of its authors had seen a step that could share an event with it.
pub spec fn is_blind_or_labeled(before: State, after: State, key: StepKey) -> Bool {
  (id, number, step) = key
  is_released_now =
    before.results.counted_by(key) is none and after.results.counted_by(key) is not none
  if not is_released_now { return true }
  if is_step_labeled(after, key) != is_labeled(after, (id, number)) { return false }
  row = after.plans.row(id) else return false
  released = after.versions.row((id, number)) else return false
  is_step_labeled(after, key) or every other: StepKey {
    (seen_id, seen_number, seen_step) = other
    if before.results.is_known_to(row.authors, other)
        and after.versions.row((seen_id, seen_number)) is some(seen) {
      not could_share_event(released.proposal, step, seen.proposal, seen_step)
    }
  }
}

// Comparing selections misses no real event. A plan is labeled if an unopened step selects one that
// was counted in a step that an author has seen. `Vault.yields` says which events those are.
pub proof fn seen_event_earns_label(
  before: State,
  after: State,
  id: Str,
  seen_key: VersionKey,
  step: Int,
) {
  require is_rightly_labeled(before, after, id)

  claim if after.plans.row(id) is some(row)
      and after.versions.row((id, row.latest)) is some(latest)
      and after.versions.row(seen_key) is some(seen)
      and before.results.is_known_to(row.authors, step_key(seen_key, step))
      and select_same_event(
        before,
        latest.proposal,
        before.open_steps((id, row.latest)) + 1,
        seen.proposal,
        step,
      ) {
    row.labeled_from is not none
  }
}

spec fn select_same_event(
  state: State,
  one: Proposal,
  first: Int,
  other: Proposal,
  step: Int,
) -> Bool {
  any run in one.runs {
    other.runs.has(run) and state.vault.events_of(run) is some(events) and any event in events {
      one.holds(event, first, max_regions) and other.holds(event, step, step)
    }
  }
}

// Labels the plan if the unopened steps of its latest version could select an event that one of its
// authors has seen. The label shows before approval, so this compares only selections and runs, and
// reads no event.
pub fn compare_with_seen(edit state: State, id: Str) {
  var row = state.plan(id)
  if row.labeled_from is not none { return }
  latest = state.version((id, row.latest))
  if could_select_seen(state, row.authors, latest.proposal, latest.open_steps() + 1) {
    row.labeled_from = row.latest
    state.plans.put(id, row)
  }
}

fn could_select_seen(state: State, authors: [Text], proposal: Proposal, first: Int) -> Bool {
  claim result == any key: StepKey {
    (id, number, step) = key
    state.results.is_known_to(authors, key)
      and state.versions.row((id, number)) is some(seen)
      and could_share_event(proposal, first, seen.proposal, step)
  }

  unopened = proposal.selections(first, max_regions)

  // Comparing runs costs the most, so it's done once for a version, and not for each of its steps.
  var on_other_runs = Set<VersionKey>()
  for key in state.results.known_to(authors) {
    invariant every other in on_other_runs { not shares_run(state, proposal.runs, other) }

    (id, number, step) = key
    version = (id, number)
    if on_other_runs.has(version) or not overlaps_step(state, unopened, version, step) { continue }
    if shares_run(state, proposal.runs, version) { return true }
    on_other_runs.add(version)
  }

  false
}

fn overlaps_step(state: State, selections: [Selection], key: VersionKey, step: Int) -> Bool {
  claim result
    == (state.versions.row(key) is some(seen) and any event: Event {
      seen.proposal.holds(event, step, step)
        and any each in selections { meets_every_cut(event, each) }
    })

  state.versions.read(key, seen => {
    seen.proposal.selections(step, step).any(other => selections.any(one => one.overlaps(other)))
  }) else panic("a look is only recorded at a version, and none is ever removed")
}

fn shares_run(state: State, runs: RunNumbers, key: VersionKey) -> Bool {
  claim result
    == (state.versions.row(key) is some(seen) and any run in runs { seen.proposal.runs.has(run) })

  state.versions.read(key, seen => runs.has_any(seen.proposal.runs))
    else panic("a look is only recorded at a version, and none is ever removed")
}
