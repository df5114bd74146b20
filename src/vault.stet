// The hidden events. The table is private, so this module's few functions are the only ways to
// reach them, or even to count them. Keep it that small.
import server/store
import ./hidden { Recordings }
import ./plan { Proposal }
import ./region { Region }
import ./selection { Event, Events, Selection }

pub type RunNumber = Int where it >= 1

pub type Vault { runs: Recordings = Recordings() }

pub Vault is store.Tables {
  may edit
  runs as store.flat
}

pub fn Vault.new() -> Vault { Vault {} }

pub fn Vault.seal(edit self, run: RunNumber, take events: Events) { @runs.insert(run, events) }

pub spec fn Vault.events_of(self, run: RunNumber) -> Events? { @runs.row(run) }

// How many events a step picked from each run, and for each region of its version. It picks none
// for the regions of other steps.
pub data Counted { by_run: Map<RunNumber, Size>, by_region: List<Size> = [] }

pub Counted is store.Row {
  version = 2

  // The first version kept a copy of each event.
  fn upgrade(take old: Map<RunNumber, List<Event>>) -> Counted {
    claim every run: RunNumber { result.by_run.get(run) == old.get(run)?.size }

    var by_run = Map<RunNumber, Size>()
    for run, events in old { by_run[run] = events.size }
    Counted { by_run }
  }
}

// Whether `counted` has just the proposal's runs, and for each the number of its events that this
// step holds.
pub spec fn Vault.yields(self, proposal: Proposal, step: Int, counted: Counted) -> Bool {
  (every run in proposal.runs { counted.by_run.has(run) }) and every run, count in counted.by_run {
    proposal.runs.has(run)
      and @runs.row(run) is some(events)
      and count == count_held(events, proposal, step)
  }
}

spec fn count_held(events: [Event], proposal: Proposal, step: Int) -> Int {
  events.count(event => proposal.holds(event, step, step))
}

pub spec fn Vault.run_counts(self, proposal: Proposal, step: Int) -> [Int] {
  proposal.runs.keys().map(run => count_held(@runs.row(run) else [], proposal, step))
}

pub spec fn Vault.region_counts(self, proposal: Proposal, step: Int) -> [Int] {
  proposal.regions.map(each => proposal.runs.keys()
    .sum(run => { each.count(@runs.row(run) else [], proposal.selection, step) }))
}

// Says all that's in `counted`, with its regions' counts and the order of its runs.
pub spec fn Vault.yields_exactly(self, proposal: Proposal, step: Int, counted: Counted) -> Bool {
  @yields(proposal, step, counted)
    and counted.by_run.keys() == proposal.runs.keys()
    and counted.by_run.values() == @run_counts(proposal, step)
    and counted.by_region == @region_counts(proposal, step)
}

// Runs that a proposal doesn't name make no difference to its counts.
pub proof fn same_events_yield_alike(
  one: Vault,
  other: Vault,
  proposal: Proposal,
  step: Int,
  counted: Counted,
) {
  require every run in proposal.runs { identical(other.events_of(run), one.events_of(run)) }
  require one.yields_exactly(proposal, step, counted)

  claim other.yields_exactly(proposal, step, counted)

  prove every i, each in proposal.regions {
    one.region_counts(proposal, step)[i] == other.region_counts(proposal, step)[i]
  } by {
    sum_same(
      proposal.runs.keys(),
      run => each.count(one.runs.row(run) else [], proposal.selection, step),
      run => each.count(other.runs.row(run) else [], proposal.selection, step),
    )
  }
}

pub fn Vault.open(self, proposal: Proposal, step: Int) -> Counted {
  claim @yields_exactly(proposal, step, result)

  // It reads every run, so its time can't tell how soon it found something.
  claim Recordings.expose.calls.size >= proposal.runs.size

  var by_run = Map<RunNumber, Size>(), by_region = List<Size>.filled(proposal.regions.size, 0)
  numbers = proposal.runs.keys()
  for done, run in numbers {
    invariant by_run.keys() == numbers[..done]
    invariant every earlier, count in by_run {
      @runs.row(earlier) is some(events) and count == count_held(events, proposal, step)
    }

    invariant by_region.size == proposal.regions.size
    invariant every i, each in proposal.regions {
      by_region[i] == numbers[..done].sum(
        earlier => each.count(@runs.row(earlier) else [], proposal.selection, step)
      )
    }

    (count, in_regions) = @runs.expose().read(run, events => count_run(events, proposal, step))
      else panic("a version only names runs that are loaded, and none is ever removed")
    by_run[run] = count
    by_region = List.filled_by(by_region.size, i => by_region[i] + in_regions[i])
  }

  Counted { by_run, by_region }
}

// Returns how many of the events this step holds, in all and in each region.
fn count_run(events: [Event], proposal: Proposal, step: Int) -> (Size, List<Size>) {
  claim result.0 == count_held(events, proposal, step)
  claim result.1 == proposal.regions.map(each => each.count(events, proposal.selection, step))

  (outer, regions) = (proposal.selection, proposal.regions)
  if regions.is_empty() {
    return (if step == 1 { outer.count_in(events) } else { 0 }, [])
  }

  counts = regions.map(each => count_region(events, outer, each, step))
  proof region.counts_add_up(regions, events, outer, step)
  (counts.sum(), counts)
}

fn count_region(events: [Event], outer: Selection, part: Region, step: Int) -> Size {
  claim result == part.count(events, outer, step)

  if part.step == step { outer.narrowed(part.selection).count_in(events) } else { 0 }
}

// For `State.rules`. Returns whether every run is as it was, apart from new ones that `may_add`.
pub fn Vault.only_gained(self, before: Vault, may_add: Bool) -> Bool {
  @runs.expose().all_changes(before.runs.expose(), (_, was, _) => may_add and was is none)
}
