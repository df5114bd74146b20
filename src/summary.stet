// What a list of permits shows of a result. A list can't record a look, so it has just what its
// reader is already on record for.
import server/http { SignedIn }
import ./plan { Version, VersionKey }
import ./state { State }
import ./vault { RunNumber }

pub data Summary { count: Int, changed_after_looking: Bool }

// Returns the label of the caller's result, with its count for `run`, or else its total. Returns
// none if they have no result. This doesn't build the result, since a page would then copy the
// counts of every run in each of its versions.
pub fn of(state: State, caller: SignedIn<Text>, key: VersionKey, run: RunNumber?) -> Summary? {
  is_labeled = state.plan(key.0).is_changed_after_looking(key.1)
  state.versions.read(key, version => {
    runs: List<RunNumber> = if run is some(only) { [only] } else { version.proposal.runs.keys() }
    seen =
      List.filled_by(version.open_steps(), i => state.results.sum_for(caller, key, i + 1, runs))
    add_up(version, is_labeled, seen)
  }) else panic("a permit is a stored version")
}

// `seen` has each open step's count, or none if the reader isn't on record for it.
fn add_up(version: Version, is_labeled: Bool, seen: [Int?]) -> Summary? {
  if seen.all(count => count is none) { return none }
  regions = version.proposal.regions
  has_labeled_region = regions.any(region => {
    seen.get(region.step - 1) is some(some(_)) and version.openings[region.step - 1].is_labeled
  })

  Summary {
    count: seen.sum(count => count else 0),
    changed_after_looking: if regions.is_empty() { is_labeled } else { has_labeled_region },
  }
}
