// The hidden events. The table is private, so this module's few functions are the only ways to
// reach them, or even to count them. Keep it that small.
import server/store
import ./hidden { Recordings }
import ./selection { Event, Events, meets_every_cut, Selection }

pub type RunNumber = Int where it >= 1

pub type Vault { runs: Recordings = Recordings() }

pub Vault is store.Tables {
  may edit
  runs as store.flat
}

pub fn Vault.new() -> Vault { Vault {} }

pub fn Vault.seal(edit self, run: RunNumber, take events: Events) { @runs.insert(run, events) }

pub spec fn Vault.events_of(self, run: RunNumber) -> Events? { @runs.row(run) }

// How many events a selection picked from each of its runs.
pub data Counted { by_run: Map<RunNumber, Size> }

pub Counted is store.Row {
  version = 2

  // The first version kept a copy of each event.
  fn upgrade(take old: Map<RunNumber, List<Event>>) -> Counted {
    claim every run: RunNumber { result.by_run.get(run) == old.get(run)?.size }

    var by_run = Map<RunNumber, Size>()
    for run, events in old { by_run[run] = events.size }
    Counted { by_run }
  }
}

// Whether `counted` has just these runs, and for each the number of events that meet the selection.
pub spec fn Vault.yields(
  self,
  selection: Selection,
  runs: Set<RunNumber>,
  counted: Counted,
) -> Bool {
  (every run in runs { counted.by_run.has(run) }) and every run, count in counted.by_run {
    runs.has(run)
      and @runs.row(run) is some(events)
      and count == events.count(event => meets_every_cut(event, selection))
  }
}

// How many of a run's events meet the selection.
spec fn Vault.count(self, selection: Selection, run: RunNumber) -> Int {
  events = @runs.row(run) else return 0
  events.count(event => meets_every_cut(event, selection))
}

pub spec fn Vault.counts(self, selection: Selection, runs: Set<RunNumber>) -> [Int] {
  runs.keys().map(run => @count(selection, run))
}

pub fn Vault.open(self, selection: Selection, runs: Set<RunNumber>) -> Counted {
  claim @yields(selection, runs, result)
  claim result.by_run.keys() == runs.keys()
  claim result.by_run.values() == @counts(selection, runs)

  // It reads every run, so its time can't tell how soon it found something.
  claim Recordings.expose.calls.size >= runs.size

  var by_run = Map<RunNumber, Size>()
  numbers = runs.keys()
  for done, run in numbers {
    invariant by_run.keys() == numbers[..done]

    by_run[run] = @runs.expose()
        .read(run, events => events.count(event => selection.selects(event)))
      else panic("a version only names runs that are loaded, and none is ever removed")
  }

  Counted { by_run }
}

// For `State.rules`. Returns whether every run is as it was, apart from new ones that `may_add`.
pub fn Vault.only_gained(self, before: Vault, may_add: Bool) -> Bool {
  @runs.expose().all_changes(before.runs.expose(), (_, was, _) => may_add and was is none)
}
