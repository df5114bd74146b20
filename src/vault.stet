// The hidden events. The table is private, so this module's few functions are the only ways to
// reach them, or even to count them. Keep it that small.
import server/store
import ./hidden { Recordings }
import ./plan { Proposal }
import ./selection { Event, Events }

pub type RunNumber = Int where it >= 1

pub type Vault { runs: Recordings = Recordings() }

pub Vault is store.Tables {
  may edit
  runs as store.flat
}

pub fn Vault.new() -> Vault { Vault {} }

pub fn Vault.seal(edit self, run: RunNumber, take events: Events) { @runs.insert(run, events) }

pub spec fn Vault.events_of(self, run: RunNumber) -> Events? { @runs.row(run) }

// How many events a step picked from each run, and for each region of its version. It picks none
// for the regions of other steps.
pub data Counted { by_run: Map<RunNumber, Size>, by_region: List<Size> = [] }

pub Counted is store.Row {
  version = 2

  // The first version kept a copy of each event.
  fn upgrade(take old: Map<RunNumber, List<Event>>) -> Counted {
    claim every run: RunNumber { result.by_run.get(run) == old.get(run)?.size }

    var by_run = Map<RunNumber, Size>()
    for run, events in old { by_run[run] = events.size }
    Counted { by_run }
  }
}

// Whether `counted` has just the proposal's runs and regions, and for each the number of its events
// that this step holds.
pub spec fn Vault.yields(self, proposal: Proposal, step: Int, counted: Counted) -> Bool {
  (every run in proposal.runs { counted.by_run.has(run) })
    and (every run, count in counted.by_run {
      proposal.runs.has(run)
        and @runs.row(run) is some(events)
        and count == events.count(event => proposal.holds(event, step, step))
    })
    and counted.by_region == @region_counts(proposal, step)
}

pub spec fn Vault.run_counts(self, proposal: Proposal, step: Int) -> [Int] {
  proposal.runs.keys()
    .map(run => (@runs.row(run) else []).count(event => proposal.holds(event, step, step)))
}

pub spec fn Vault.region_counts(self, proposal: Proposal, step: Int) -> [Int] {
  proposal.regions.map(region => proposal.runs.keys().sum(run => {
    (@runs.row(run) else []).count(
      event => region.step == step and region.holds(event, proposal.selection)
    )
  }))
}

pub fn Vault.open(self, proposal: Proposal, step: Int) -> Counted {
  claim @yields(proposal, step, result)

  // It reads every run, so its time can't tell how soon it found something.
  claim Recordings.expose.calls.size >= proposal.runs.size

  runs = proposal.runs.keys()
  counts = runs.map(run => {
    @runs.expose().read(run, events => count_run(events, proposal, step))
      else panic("a version only names runs that are loaded, and none is ever removed")
  })

  var by_run = Map<RunNumber, Size>()
  for i, run in runs { by_run[run] = counts[i].sum() }
  Counted {
    by_run,
    by_region: List.filled_by(proposal.regions.size, i => counts.sum(each => each[i])),
  }
}

// Returns a count for each region, or just one if there are none.
fn count_run(events: [Event], proposal: Proposal, step: Int) -> List<Size> {
  if proposal.regions.is_empty() { return [proposal.selection.count_in(events)] }
  proposal.regions.map(region => {
    if region.step == step {
      proposal.selection.narrowed(region.selection).count_in(events)
    } else {
      0
    }
  })
}

// For `State.rules`. Returns whether every run is as it was, apart from new ones that `may_add`.
pub fn Vault.only_gained(self, before: Vault, may_add: Bool) -> Bool {
  @runs.expose().all_changes(before.runs.expose(), (_, was, _) => may_add and was is none)
}
