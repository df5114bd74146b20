// What has been released, and who has seen it. The tables are private, so that a result can only be
// had by someone who is on record as having seen it.
import json { Json }
import server/store
import ./plan { Proposal, VersionKey, VersionNumber }
import ./selection { meets_every_cut }
import ./vault { Counted, RunNumber }

// A person, and the key of the version whose result they've seen.
pub type LookKey = (Text, Text, VersionNumber)

pub type Results {
  counted: store.Table<VersionKey, Counted> = store.Table(),
  pub readonly looks: store.Table<LookKey, Moment> = store.Table(),  // when each first saw it
}

pub Results is store.Tables { may edit }

pub fn Results.new() -> Results { Results {} }

pub spec fn Results.counted_by(self, key: VersionKey) -> Counted? { @counted.row(key) }

pub fn Results.release(edit self, key: VersionKey, take counted: Counted) {
  @counted.insert(key, counted)
}

pub fn Results.has_seen(self, person: Str, key: VersionKey) -> Bool {
  @looks.has((person, key.0, key.1))
}

pub fn Results.record_looks(edit self, people: [Text], key: VersionKey, now: Moment) {
  claim every person in people { @looks.row((person, key.0, key.1)) is not none }
  claim every look: LookKey {
    if (old @looks).row(look) is some(at) { @looks.row(look) == at }
  }

  for person in people {
    if not @has_seen(person, key) { @looks.insert((person, key.0, key.1), now) }
  }
}

pub data RunCount is Json { run: Int, count: Int }

// Returns none unless this person is on record as having seen the result.
pub fn Results.counts_for(self, person: Str, key: VersionKey) -> List<RunCount>? {
  claim (result is not none)
    == (@looks.row((person, key.0, key.1)) is not none and @counted_by(key) is not none)
  claim if result is some(counts) and @counted_by(key) is some(counted) {
    is_permutation(counts, counted.map((run, events) => RunCount { run, count: events.size }))
  }

  if not @has_seen(person, key) { return none }
  @counted.read(key, counted => {
    counted.map((run, events) => RunCount { run, count: events.size }).sorted_by(each => each.run)
  })
}

// Whether the proposal selects an event that was counted in a result that one of `people` has seen.
pub spec fn Results.overlaps_seen(self, proposal: Proposal, people: [Text]) -> Bool {
  any key: VersionKey {
    @is_known_to(people, key) and @overlaps_result(proposal, key)
  }
}

pub spec fn Results.is_known_to(self, people: [Text], key: VersionKey) -> Bool {
  any person in people { @looks.row((person, key.0, key.1)) is not none }
}

spec fn Results.overlaps_result(self, proposal: Proposal, key: VersionKey) -> Bool {
  @counted.row(key) is some(counted) and any run, events in counted {
    proposal.runs.has(run) and any event in events { meets_every_cut(event, proposal.selection) }
  }
}

pub fn Results.selects_seen_event(self, proposal: Proposal, people: [Text]) -> Bool {
  claim result == @overlaps_seen(proposal, people)

  @known_to(people).any(key => @selects_from(proposal, key))
}

// A set, since co-authors have mostly seen the same results.
fn Results.known_to(self, people: [Text]) -> Set<VersionKey> {
  claim every key: VersionKey { result.has(key) == @is_known_to(people, key) }

  var known = Set<VersionKey>()
  for done, person in people {
    invariant every key: VersionKey { known.has(key) == @is_known_to(people[..done], key) }

    known.extend(@seen_by(person))
  }

  known
}

fn Results.seen_by(self, person: Str) -> List<VersionKey> {
  claim every key: VersionKey {
    result.has(key) == (@looks.row((person, key.0, key.1)) is not none)
  }

  @looks.all().under(person).keys().map(look => (look.1, look.2))
}

fn Results.selects_from(self, proposal: Proposal, key: VersionKey) -> Bool {
  claim result == @overlaps_result(proposal, key)

  @counted.read(key, counted => counted.any((run, events) => {
    proposal.runs.has(run) and events.any(event => proposal.selection.selects(event))
  })) else panic("a look is only recorded at a result, and none is ever removed")
}

// For `State.rules`. Returns whether every result is as it was, apart from new ones that `may_add`.
pub fn Results.only_gained(self, before: Results, may_add: fn(VersionKey) -> Bool) -> Bool {
  @counted.all_changes(before.counted, (key, was, _) => was is none and may_add(key))
}
