// What the stored rows have to say about each other. It's true of an empty store, and `State.rules`
// proves that every change keeps it true. Nothing tests it as the server runs.
import ./keys { CommentKey, StepKey, VersionKey }
import ./state { State }

pub spec fn holds(state: State) -> Bool {
  none_is_past_latest(state)
    and no_objection_is_lost(state)
    and histories_match_stages(state)
    and steps_match_stages(state)
    and results_match_versions(state)
}

pub proof fn holds_at_first() { claim holds(State {}) }

// No version or label comes after its plan's latest version.
spec fn none_is_past_latest(state: State) -> Bool {
  (every key: VersionKey {
    (plan_id, number) = key
    if state.versions.row(key) is not none {
      state.plans.row(plan_id) is some(row) and number <= row.latest
    }
  })
    and every id: Text {
      if state.plans.row(id) is some(row) and row.labeled_from is some(first) {
        first <= row.latest
      }
    }
}

// Until a comment settles it, an objection stands, and its version stays in the comment period.
spec fn no_objection_is_lost(state: State) -> Bool {
  every key: CommentKey {
    if state.comments.row(key)?.kind is some(:objection) {
      stands(state, key) or is_settled(state, key)
    }
  }
}

spec fn stands(state: State, key: CommentKey) -> Bool {
  (id, number, objection) = key
  version = state.versions.row((id, number)) else return false
  version.stage is :in_comment and version.objections.has(objection)
}

spec fn is_settled(state: State, key: CommentKey) -> Bool {
  (id, number, objection) = key
  any other: CommentKey {
    (other_id, other_number, _) = other
    other_id == id
      and other_number == number
      and state.comments.row(other)?.kind is some(:settlement(settled))
      and settled == objection
  }
}

// Routes go by a version's stage, and its permit by its history.
spec fn histories_match_stages(state: State) -> Bool {
  every key: VersionKey {
    if state.versions.row(key) is some(version) {
      version.history.count(change => change.stage is :approved)
          == (if version.stage is :approved | :partly_unblinded | :unblinded { 1 } else { 0 })
        and version.history.count(change => change.stage is :unblinded)
          == (if version.stage is :unblinded { 1 } else { 0 })
    }
  }
}

// A version is partly unblinded while some of its steps are open, and unblinded once all are. Each
// open step was cleared, and at most one more is.
spec fn steps_match_stages(state: State) -> Bool {
  every key: VersionKey {
    if state.versions.row(key) is some(version) {
      version.open_steps() - 1 <= version.clearances.size <= version.open_steps()
        and (version.openings.is_empty() or not version.proposal.regions.is_empty())
        and match version.stage {
          :partly_unblinded => 0 < version.open_steps() < version.proposal.step_count()
          :unblinded => version.open_steps() == version.proposal.step_count()
          else => version.open_steps() == 0
        }
    }
  }
}

// Just the open steps have counts.
spec fn results_match_versions(state: State) -> Bool {
  every key: StepKey {
    (id, number, step) = key
    if state.versions.row((id, number)) is some(version) and 1 <= step <= version.open_steps() {
      state.results.counted_by(key) is not none
    } else {
      state.results.counted_by(key) is none
    }
  }
}

// Whether a step's saved counts are what it holds of its version's own runs. `unblind` claims that
// it makes this true, and `State.rules` that every change keeps it so.
pub spec fn is_rightly_counted(state: State, key: StepKey) -> Bool {
  (id, number, step) = key
  state.versions.row((id, number)) is some(version)
    and state.results.counted_by(key) is some(counted)
    and state.vault.yields(version.proposal, step, counted)
}
