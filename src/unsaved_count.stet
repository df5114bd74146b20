// A step's counts, from when they're made until they're saved. Nobody is on record for them yet, so
// they're private, and main.stet lets only `unblind` expose them.
import ./plan { Proposal, StepKey }
import ./state { State }
import ./vault { Counted, Vault }

pub type UnsavedCount {
  pub readonly key: StepKey,
  counted: Counted,
  source: ProofOnly<Vault>,
  proposal: ProofOnly<Proposal>,
}
  claim @source.yields_exactly(@proposal, @key.2, @counted)

pub fn UnsavedCount.new(source: Vault, proposal: Proposal, key: StepKey) -> UnsavedCount {
  UnsavedCount {
    key,
    counted: source.open(proposal, key.2),
    source: proof_only(source),
    proposal: proof_only(proposal),
  }
}

pub fn UnsavedCount.expose(self) -> read Counted { @counted }

// Whether `state` has the proposal and the events that were counted. Every later state has, since
// `State.rules` lets neither change.
pub spec fn UnsavedCount.is_from(self, state: State) -> Bool {
  state.versions.row((@key.0, @key.1)) is some(version)
    and identical(version.proposal, @proposal)
    and every run in @proposal.runs {
      identical(state.vault.events_of(run), @source.events_of(run))
    }
}

pub proof fn still_holds(made: UnsavedCount, state: State) {
  claim if made.is_from(state) and state.versions.row((made.key.0, made.key.1)) is some(version) {
    state.vault.yields_exactly(version.proposal, made.key.2, made.counted)
  }

  if made.is_from(state) {
    vault.same_events_yield_alike(made.source, state.vault, made.proposal, made.key.2, made.counted)
  }
}
