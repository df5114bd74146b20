// What the stored rows have to say about each other. It's true of an empty store, and `State.rules`
// proves that every change keeps it true. Nothing tests it as the server runs.
import ./plan { VersionKey }
import ./state { State }

pub spec fn holds(state: State) -> Bool { none_is_past_latest(state) }

pub proof fn holds_at_first() { claim holds(State {}) }

// No version or label comes after its plan's latest version.
pub spec fn none_is_past_latest(state: State) -> Bool {
  (every key: VersionKey {
    if state.versions.row(key) is not none {
      state.plans.row(key.0) is some(row) and key.1 <= row.latest
    }
  })
    and every id: Text {
      if state.plans.row(id) is some(row) and row.labeled_from is some(first) {
        first <= row.latest
      }
    }
}
