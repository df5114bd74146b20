// A step's counts, from when they're made until they're saved. Nobody is on record for them yet, so
// they're private, and main.stet lets only `unblind` expose them.
import ./keys { VersionKey }
import ./plan { Proposal }
import ./state { State }
import ./vault { Counted, Vault }

pub type UnsavedCount {
  pub readonly version: VersionKey,
  pub readonly step: Int,
  counted: Counted,
  source: ProofOnly<Vault>,
  proposal: ProofOnly<Proposal>,
}
  claim @source.yields_exactly(@proposal, @step, @counted)

pub fn UnsavedCount.new(
  source: Vault,
  proposal: Proposal,
  version: VersionKey,
  step: Int,
) -> UnsavedCount {
  UnsavedCount {
    version,
    step,
    counted: source.open(proposal, step),
    source: proof_only(source),
    proposal: proof_only(proposal),
  }
}

pub fn UnsavedCount.expose(self) -> read Counted { @counted }

// Whether `state` has the proposal and the events that were counted. `State.rules` proves that
// every later state has them too.
pub spec fn UnsavedCount.is_from(self, state: State) -> Bool {
  state.versions.row(@version) is some(stored)
    and identical(stored.proposal, @proposal)
    and every run in @proposal.runs {
      state.vault.events_of(run) is not none
        and identical(state.vault.events_of(run), @source.events_of(run))
    }
}

pub proof fn still_holds(made: UnsavedCount, state: State) {
  claim if made.is_from(state) and state.versions.row(made.version) is some(stored) {
    state.vault.yields_exactly(stored.proposal, made.step, made.counted)
  }

  if made.is_from(state) {
    vault.same_events_yield_alike(made.source, state.vault, made.proposal, made.step, made.counted)
  }
}
