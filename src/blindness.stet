// Proves that the four routes which can reach hidden events tell nothing of them but an approved
// version's counts, and that the two lists of permits tell only counts that their reader has seen.
// The claims in main.stet say that no other route can reach either. Nothing calls this code.
//
// Each proof makes one request in two worlds, whose hidden events may differ. It shows that the
// replies or refusals are the same, and that the worlds still look alike for the next request.
import error
import server/http { SignedIn }
import server/saved_state { Tx }
import ./looking
import ./permits { Permit }
import ./plan { StepKey, VersionKey }
import ./runs { answer_upload }
import ./selection { Events }
import ./state { State }
import ./unblinding { answer_look, answer_result, answer_unblinding }
import ./vault { Counted, RunNumber }

// Whether the worlds differ only in their runs' events.
pub spec fn look_alike(one: State, other: State) -> Bool {
  identical(one, State { ..other, vault: one.vault })
}

// Whether this version's next step would get the same counts in both worlds. This asks nothing of
// later steps, nor of that one unless it's cleared, hasn't been replaced, and is by this member.
pub spec fn count_alike(one: State, other: State, key: VersionKey, by: Str) -> Bool {
  version = one.versions.row(key) else return true
  if not unblinding.may_unblind(one, key, by) { return true }

  (proposal, next) = (version.proposal, version.open_steps() + 1)
  one.vault.run_counts(proposal, next) == other.vault.run_counts(proposal, next)
    and one.vault.region_counts(proposal, next) == other.vault.region_counts(proposal, next)
}

type Outcome<T> = replied(T) | refused(error.Error)

fn outcome<T>(answer: fn() -> T fails error.Error) -> Outcome<T> {
  :replied(answer() catch refusal { return :refused(refusal) })
}

pub fn uploading_tells_nothing(
  edit one: State,
  edit other: State,
  run: RunNumber,
  events: Events,
  other_events: Events,
  now: Moment,
) -> ProofOnly<Bool> fails nothing {
  proved require look_alike(one, other)
  claim result

  here = outcome(() => answer_upload(edit one, run, events, now))
  there = outcome(() => answer_upload(edit other, run, other_events, now))
  proof_only(identical(here, there) and look_alike(one, other))
}

pub fn unblinding_tells_only_counts(
  edit one: State,
  edit other: State,
  tx: Tx,
  caller: SignedIn<Text>,
  key: VersionKey,
) -> ProofOnly<Bool> fails nothing {
  proved require look_alike(one, other) and count_alike(one, other, key, tx.user_id)
  claim result

  spec next = (key.0, key.1, looking.open_steps(one, key) + 1)
  here = outcome(() => answer_unblinding(edit one, tx, caller, key))
  there = outcome(() => answer_unblinding(edit other, tx, caller, key))

  // Compare the worlds a table at a time, since the search is too long for all of them at once.
  prove identical(one.plans, other.plans)
  prove identical(one.versions, other.versions)
  prove identical(one.results.looks, other.results.looks)
  prove if one.results.counted_by(next) is some(mine)
      and other.results.counted_by(next) is some(theirs) {
    mine.by_run.keys() == theirs.by_run.keys()
      and mine.by_run.values() == theirs.by_run.values()
      and mine.by_region == theirs.by_region
  }

  prove if one.results.counted_by(next) is some(mine)
      and other.results.counted_by(next) is some(theirs) {
    identical(mine, theirs)
  } by {
    same_counts(one.results.counted_by(next), other.results.counted_by(next))
  }

  prove identical(one.results, other.results)
  prove identical(here, there)
  proof_only(identical(here, there) and look_alike(one, other))
}

// Counts that were built apart are the same value if they have the same entries.
proof fn same_counts(one: Counted?, other: Counted?) {
  require if one is some(mine) and other is some(theirs) {
    mine.by_run.keys() == theirs.by_run.keys()
      and mine.by_run.values() == theirs.by_run.values()
      and mine.by_region == theirs.by_region
  }

  claim if one is not none and other is not none { identical(one, other) }

  maps_go_by_entries()
  prove if one is some(mine) and other is some(theirs) {
    mine.by_run.entry_list() == theirs.by_run.entry_list()
  }
}

// A refusal puts nobody on record, so it's the same even in worlds whose counts would differ.
pub fn refusing_to_unblind_tells_nothing(
  edit one: State,
  edit other: State,
  tx: Tx,
  caller: SignedIn<Text>,
  key: VersionKey,
) -> ProofOnly<Bool> fails nothing {
  proved require look_alike(one, other) and tx.user_id == caller.id
  claim result

  here = outcome(() => answer_unblinding(edit one, tx, caller, key))
  there = outcome(() => answer_unblinding(edit other, tx, caller, key))
  proof_only(here is :replied(_) or identical(here, there))
}

pub fn looking_tells_only_counts(
  edit one: State,
  edit other: State,
  tx: Tx,
  caller: SignedIn<Text>,
  key: VersionKey,
) -> ProofOnly<Bool> fails nothing {
  proved require look_alike(one, other)
  claim result

  here = outcome(() => answer_look(edit one, tx, caller, key))
  there = outcome(() => answer_look(edit other, tx, caller, key))
  proof_only(identical(here, there) and look_alike(one, other))
}

pub fn result_tells_only_counts(
  one: State,
  other: State,
  caller: SignedIn<Text>,
  key: VersionKey,
) -> ProofOnly<Bool> fails nothing {
  proved require look_alike(one, other)
  claim result

  here = outcome(() => answer_result(one, caller, key))
  there = outcome(() => answer_result(other, caller, key))
  proof_only(identical(here, there))
}

// Whether the worlds differ only in their runs' events, and in counts that `person` hasn't seen.
pub spec fn look_alike_to(one: State, other: State, person: Text) -> Bool {
  identical(one, State { ..other, vault: one.vault, results: one.results })
    and identical(one.results.looks, other.results.looks)
    and every key: StepKey {
      if one.results.looks.row((person, key.0, key.1, key.2)) is not none {
        identical(one.results.counted_by(key), other.results.counted_by(key))
      }
    }
}

// A list puts nobody on record, so it tells nothing of a count that its reader hasn't seen.
pub fn listing_tells_only_seen_counts(
  one: State,
  other: State,
  caller: SignedIn<Text>,
  listed: Permit,
  run: RunNumber?,
) -> ProofOnly<Bool> fails nothing {
  proved require look_alike_to(one, other, caller.id)
  claim result

  here = outcome(() => permits.show(one, caller, listed, run))
  there = outcome(() => permits.show(other, caller, listed, run))
  proof_only(identical(here, there))
}
