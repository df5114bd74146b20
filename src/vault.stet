// The hidden events. The table is private, so this module's few functions are the only ways to
// reach them, or even to count them. Keep it that small.
import server/store
import ./hidden { Recordings }
import ./selection { Event, Events, meets_every_cut, Selection }

pub type RunNumber = Int where it >= 1

pub type Vault { runs: Recordings = Recordings() }

pub Vault is store.Tables {
  may edit
  runs as store.flat
}

pub fn Vault.new() -> Vault { Vault {} }

pub fn Vault.seal(edit self, run: RunNumber, take events: Events) { @runs.insert(run, events) }

pub spec fn Vault.events_of(self, run: RunNumber) -> Events? { @runs.row(run) }

// The events that a selection picked from each of its runs.
pub type Counted = Map<RunNumber, List<Event>>

// Whether `counted` has just these runs, and from each just the events that meet the selection.
pub spec fn Vault.yields(
  self,
  selection: Selection,
  runs: Set<RunNumber>,
  counted: Counted,
) -> Bool {
  (every run in runs { counted.has(run) }) and every run, picked in counted {
    runs.has(run)
      and @runs.row(run) is some(events)
      and picked == events.filter(event => meets_every_cut(event, selection))
  }
}

// How many of a run's events meet the selection.
spec fn Vault.count(self, selection: Selection, run: RunNumber) -> Int {
  events = @runs.row(run) else return 0
  events.count(event => meets_every_cut(event, selection))
}

pub spec fn Vault.counts(self, selection: Selection, runs: Set<RunNumber>) -> [Int] {
  runs.keys().map(run => @count(selection, run))
}

// Returns none if the selection picks more than `limit` events in all.
pub fn Vault.open(self, selection: Selection, runs: Set<RunNumber>, limit: Size) -> Counted? {
  claim if result is some(counted) { @yields(selection, runs, counted) }
  claim if result is some(counted) { counted.keys() == runs.keys() }
  claim if result is some(counted) {
    counted.values().map(picked => picked.size) == @counts(selection, runs)
  }

  claim (result is none) == (@counts(selection, runs).sum() > limit)

  // It reads every run, or the time that a refusal takes would tell how soon it met the limit.
  claim Recordings.expose.calls.size >= runs.size

  var total = 0
  numbers = runs.keys()
  for done, run in numbers {
    invariant total == numbers[..done].sum(each => @count(selection, each))

    total += @read(run, events => events.count(event => selection.selects(event)))
  }

  if total > limit { return none }

  var counted: Counted = Map()
  for done, run in numbers {
    invariant counted.keys() == numbers[..done]

    counted[run] = @read(run, events => events.filter(event => selection.selects(event)))
  }

  counted
}

fn Vault.read<R: Owned>(self, run: RunNumber, reader: fn(Events) -> R) -> R {
  @runs.expose().read(run, reader)
    else panic("a version only names runs that are loaded, and none is ever removed")
}

// For `State.rules`. Returns whether every run is as it was, apart from new ones that `may_add`.
pub fn Vault.only_gained(self, before: Vault, may_add: Bool) -> Bool {
  @runs.expose().all_changes(before.runs.expose(), (_, was, _) => may_add and was is none)
}
