// Counting a version's next step, before the write that opens it. A count can take many seconds,
// and every other writer would wait if the write made it.
import cores
import error
import server/http { Attempt, Request }
import server/saved_state
import server/slots
import ./keys { VersionKey }
import ./state { State }
import ./unblinding { check_may_unblind, may_unblind }
import ./unsaved_count { UnsavedCount }
import ./vault { Vault }

// Counts take turns, and leave a core for other reads. The server would drop a request if too many
// were waiting for one. The state is from before that wait, or the request could open a step that's
// cleared after it was sent.
pub fn count_first(
  request: Request,
  on_arrival: Frozen<State>,
  key: VersionKey,
  by: Str,
) -> Attempt<UnsavedCount> {
  claim if result is :passed(made) { made.is_from(on_arrival) }

  made = slots.run_when_free("counting", () => max(cores.count() - 1, 1), forever, () => {
    saved_state.read(request, on_arrival, state => count_next_step(state, key, by))
  }) catch refusal {
    return :refused(refusal)
  }

  :passed(made else return :refused(error.unavailable()))
}

pub fn count_next_step(state: State, key: VersionKey, by: Str) -> UnsavedCount {
  // Hidden events are read only for an approved version, with its own proposal, and for its next
  // step.
  claim before Vault.open(_, proposal, step) {
    may_unblind(state, key, by)
      and state.versions.row(key) is some(approved)
      and approved.proposal == proposal
      and step == approved.open_steps() + 1
  }

  claim succeeds == may_unblind(state, key, by)
  claim if succeeds {
    result.is_from(state) and is_of_next_step(result, state, key)
  }

  version = check_may_unblind(state, key, by)
  UnsavedCount(state.vault, version.proposal, key, version.open_steps() + 1)
}

pub spec fn is_of_next_step(made: UnsavedCount, state: State, key: VersionKey) -> Bool {
  made.version == key and made.step == state.open_steps(key) + 1
}
