// What has been released, and who has seen it. The tables are private, so that a result can only be
// had by someone who is on record as having seen it.
import server/http { SignedIn }
import server/store
import ./hidden { SavedCounts }
import ./keys { LookKey, StepKey, VersionKey, look_key, step_key }
import ./plan { VersionNumber }
import ./vault { Counted, RunNumber }

pub type Results {
  counted: SavedCounts = SavedCounts(),
  pub readonly looks: store.Table<LookKey, Moment> = store.Table(),  // when each first saw it
}

pub Results is store.Tables {
  may edit
  counted as store.flat
  looks as store.key_version(2, by: at_first_step)
}

fn at_first_step(old: (Text, Text, VersionNumber)) -> LookKey? {
  (person, id, number) = old
  (person, id, number, 1)
}

pub fn Results.new() -> Results { Results {} }

pub spec fn Results.counted_by(self, key: StepKey) -> Counted? { @counted.row(key) }

pub fn Results.release(edit self, key: StepKey, take counted: Counted) {
  @counted.insert(key, counted)
}

pub spec fn Results.is_on_record(self, person: Str, key: StepKey) -> Bool {
  (id, number, step) = key
  @looks.row((person, id, number, step)) is not none
}

pub fn Results.has_seen(self, person: Str, key: VersionKey, step: Int) -> Bool {
  @looks.has(look_key(person, key, step))
}

// A look that's already on record keeps its time.
pub fn Results.record_looks(edit self, taken: [LookKey], now: Moment) {
  claim every look in taken { @looks.row(look) is not none }
  claim every look: LookKey {
    if (old @looks).row(look) is some(at) { @looks.row(look) == at }
  }

  add_looks(edit @looks, taken, now)
}

// This is given just the looks, so that blindness.stet's proofs know that it reads no event.
fn add_looks(edit looks: store.Table<LookKey, Moment>, taken: [LookKey], now: Moment) {
  for look in taken {
    if not looks.has(look) { looks.insert(look, now) }
  }
}

// Returns none unless the caller is on record as having seen the step. Only the server library
// makes a `SignedIn`, so a route can't ask in anyone else's name.
pub fn Results.counts_for(self, caller: SignedIn<Text>, key: VersionKey, step: Int) -> Counted? {
  claim identical(result, @counts_seen(caller, key, step))

  if not @has_seen(caller.id, key, step) { return none }
  @counted.expose().get(step_key(key, step))
}

// The same, but returns just the sum of these runs' counts, which have to be among the version's.
pub fn Results.sum_for(
  self,
  caller: SignedIn<Text>,
  key: VersionKey,
  step: Int,
  runs: [RunNumber],
) -> Int? {
  claim match @counts_seen(caller, key, step) {
    some(counted) => result is some(sum) and sum == runs.sum(run => counted.by_run.get(run) else 0)
    none => result is none
  }

  if not @has_seen(caller.id, key, step) { return none }
  @counted.expose().read(step_key(key, step), counted => runs.sum(run => Int(counted.by_run[run])))
}

pub spec fn Results.counts_seen(
  self,
  caller: SignedIn<Text>,
  key: VersionKey,
  step: Int,
) -> Counted? {
  (id, number) = key
  if not @is_on_record(caller.id, (id, number, step)) { return none }
  @counted_by((id, number, step))
}

pub spec fn Results.is_known_to(self, people: [Text], key: StepKey) -> Bool {
  any person in people { @is_on_record(person, key) }
}

// A set, since co-authors have mostly seen the same results.
pub fn Results.known_to(self, people: [Text]) -> Set<StepKey> {
  claim every key: StepKey { result.has(key) == @is_known_to(people, key) }

  var known = Set<StepKey>()
  for person in people { known.extend(@seen_by(person)) }

  known
}

fn Results.seen_by(self, person: Str) -> List<StepKey> {
  claim every key: StepKey { result.has(key) == @is_on_record(person, key) }

  @looks.all().under(person).keys().map(((_, id, number, step)) => (id, number, step))
}

// For `State.rules`. Returns whether every result is as it was, apart from new ones that `may_add`.
pub fn Results.only_gained(self, before: Results, may_add: fn(StepKey) -> Bool) -> Bool {
  @counted.expose()
    .all_changes(before.counted.expose(), (key, was, _) => was is none and may_add(key))
}
