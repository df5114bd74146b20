// Proves that the four routes which can reach hidden events tell nothing of them but an approved
// version's counts, and that the two lists of permits tell only counts that their reader has seen.
// The claims in main.stet say that no other route can reach either. Nothing calls this code.
//
// Each proof makes one request in two worlds, whose hidden events may differ. It shows that the
// replies or refusals are the same, and that the worlds still look alike for the next request.
import error
import server/http { Attempt, Response, SignedIn }
import server/saved_state { Database, Tx }
import ./counting { count_next_step }
import ./keys { StepKey, VersionKey }
import ./looks { answer_look }
import ./permits { Permit }
import ./result_reading { answer_result }
import ./runs { answer_upload }
import ./selection { Events }
import ./state { State }
import ./unblinding { answer_unblinding }
import ./unsaved_count { UnsavedCount }
import ./vault { Counted, RunNumber }

// The routes that unblind and look send just what their `answer_` function returned or failed with.
// These say that nothing is added after the write, and its closure's claims say so of the rest.
pub spec fn is_reply_of_write(reply: Response) -> Bool {
  last Database<State>.write returned written and identical(written, reply)
}

pub spec fn is_failure_of_write(refusal: error.Error) -> Bool {
  any Database<State>.write failed same { identical(same, refusal) }
}

// Whether the worlds differ only in their runs' events.
pub spec fn look_alike(one: State, other: State) -> Bool {
  identical(one, State { ..other, vault: one.vault })
}

// Whether this version's next step would get the same counts in both worlds. This asks nothing of
// later steps, nor of that one unless it's cleared, hasn't been replaced, and is by this member.
pub spec fn count_alike(one: State, other: State, key: VersionKey, by: Str) -> Bool {
  version = one.versions.row(key) else return true
  if not unblinding.may_unblind(one, key, by) { return true }

  (proposal, next) = (version.proposal, version.open_steps() + 1)
  one.vault.run_counts(proposal, next) == other.vault.run_counts(proposal, next)
    and one.vault.region_counts(proposal, next) == other.vault.region_counts(proposal, next)
}

type Outcome<T> = replied(T) | refused(error.Error)

fn outcome<T>(answer: fn() -> T fails error.Error) -> Outcome<T> {
  :replied(answer() catch refusal { return :refused(refusal) })
}

pub fn uploading_tells_nothing(
  edit one: State,
  edit other: State,
  run: RunNumber,
  events: Events,
  other_events: Events,
  now: Moment,
) -> ProofOnly<Bool> fails nothing {
  proved require look_alike(one, other)
  claim result

  here = outcome(() => answer_upload(edit one, run, events, now))
  there = outcome(() => answer_upload(edit other, run, other_events, now))
  proof_only(identical(here, there) and look_alike(one, other))
}

// Whether both were refused alike, or both counted the same step.
pub spec fn end_alike(mine: Attempt<UnsavedCount>, theirs: Attempt<UnsavedCount>) -> Bool {
  if mine is :passed(one) and theirs is :passed(other) {
    return one.version == other.version and one.step == other.step
  }

  identical(mine, theirs)
}

pub spec fn counts_in(attempt: Attempt<UnsavedCount>) -> Counted? {
  if attempt is :passed(made) { made.expose() } else { none }
}

fn try_counting(state: State, key: VersionKey, by: Str) -> Attempt<UnsavedCount> {
  :passed(count_next_step(state, key, by) catch refusal { return :refused(refusal) })
}

// An unblinding counts and then saves, and other requests may come between. So each half has its
// own proofs, and this one gives what those of the second require.
pub fn counting_finds_only_counts(
  one: State,
  other: State,
  key: VersionKey,
  by: Str,
) -> ProofOnly<Bool> fails nothing {
  proved require look_alike(one, other)
  claim result

  (mine, theirs) = (try_counting(one, key, by), try_counting(other, key, by))
  prove if count_alike(one, other, key, by) { identical(counts_in(mine), counts_in(theirs)) } by {
    same_counts(counts_in(mine), counts_in(theirs))
  }

  proof_only(
    end_alike(mine, theirs)
      and (identical(counts_in(mine), counts_in(theirs)) or not count_alike(one, other, key, by))
  )
}

pub fn unblinding_tells_only_counts(
  edit one: State,
  edit other: State,
  tx: Tx,
  caller: SignedIn<Text>,
  key: VersionKey,
  mine: Attempt<UnsavedCount>,
  theirs: Attempt<UnsavedCount>,
) -> ProofOnly<Bool> fails nothing {
  proved require look_alike(one, other) and end_alike(mine, theirs)
  proved require identical(counts_in(mine), counts_in(theirs))
  claim result

  here = outcome(() => answer_unblinding(edit one, tx, caller, key, mine))
  there = outcome(() => answer_unblinding(edit other, tx, caller, key, theirs))

  // Compare the worlds a table at a time, since the search is too long for all of them at once.
  prove identical(one.plans, other.plans)
  prove identical(one.versions, other.versions)
  prove identical(one.results.looks, other.results.looks)
  prove identical(one.results, other.results)
  prove identical(here, there)
  proof_only(identical(here, there) and look_alike(one, other))
}

// Counts that were built apart are the same value if they have the same entries.
proof fn same_counts(one: Counted?, other: Counted?) {
  require if one is some(mine) and other is some(theirs) {
    mine.by_run.keys() == theirs.by_run.keys()
      and mine.by_run.values() == theirs.by_run.values()
      and mine.by_region == theirs.by_region
  }

  claim if one is not none and other is not none { identical(one, other) }

  maps_go_by_entries()
  prove if one is some(mine) and other is some(theirs) {
    mine.by_run.entry_list() == theirs.by_run.entry_list()
  }
}

// A refusal puts nobody on record, so it's the same even in worlds whose counts would differ.
pub fn refusing_to_unblind_tells_nothing(
  edit one: State,
  edit other: State,
  tx: Tx,
  caller: SignedIn<Text>,
  key: VersionKey,
  mine: Attempt<UnsavedCount>,
  theirs: Attempt<UnsavedCount>,
) -> ProofOnly<Bool> fails nothing {
  proved require look_alike(one, other) and end_alike(mine, theirs) and tx.user_id == caller.id
  claim result

  here = outcome(() => answer_unblinding(edit one, tx, caller, key, mine))
  there = outcome(() => answer_unblinding(edit other, tx, caller, key, theirs))
  proof_only(here is :replied(_) or identical(here, there))
}

pub fn looking_tells_only_counts(
  edit one: State,
  edit other: State,
  tx: Tx,
  caller: SignedIn<Text>,
  key: VersionKey,
) -> ProofOnly<Bool> fails nothing {
  proved require look_alike(one, other)
  claim result

  here = outcome(() => answer_look(edit one, tx, caller, key))
  there = outcome(() => answer_look(edit other, tx, caller, key))
  proof_only(identical(here, there) and look_alike(one, other))
}

pub fn result_tells_only_counts(
  one: State,
  other: State,
  caller: SignedIn<Text>,
  key: VersionKey,
) -> ProofOnly<Bool> fails nothing {
  proved require look_alike(one, other)
  claim result

  here = outcome(() => answer_result(one, caller, key))
  there = outcome(() => answer_result(other, caller, key))
  proof_only(identical(here, there))
}

// Whether the worlds differ only in their runs' events, and in counts that `person` hasn't seen.
pub spec fn look_alike_to(one: State, other: State, person: Text) -> Bool {
  identical(one, State { ..other, vault: one.vault, results: one.results })
    and identical(one.results.looks, other.results.looks)
    and every key: StepKey {
      if one.results.is_on_record(person, key) {
        identical(one.results.counted_by(key), other.results.counted_by(key))
      }
    }
}

// A list puts nobody on record, so it tells nothing of a count that its reader hasn't seen.
pub fn listing_tells_only_seen_counts(
  one: State,
  other: State,
  caller: SignedIn<Text>,
  listed: Permit,
  run: RunNumber?,
) -> ProofOnly<Bool> fails nothing {
  proved require look_alike_to(one, other, caller.id)
  claim result

  here = outcome(() => permits.show(one, caller, listed, run))
  there = outcome(() => permits.show(other, caller, listed, run))
  proof_only(identical(here, there))
}
