// What a list of permits shows of a result. A list can't record a look, so it has just what its
// reader is already on record for.
import server/http { SignedIn }
import ./keys { VersionKey, plan_of }
import ./labeling
import ./plan { Version }
import ./result_reading { seen_counts }
import ./result_view { ResultView }
import ./state { State }
import ./vault { Counted, RunNumber }

pub data Summary { count: Int, changed_after_looking: Bool }

spec fn runs_meant(version: Version, run: RunNumber?) -> [RunNumber] {
  if run is some(only) { [only] } else { version.proposal.runs.keys() }
}

spec fn sum_of(step: Counted?, runs: [RunNumber]) -> Int {
  runs.sum(run => step?.by_run.get(run) else 0)
}

// Whether this adds up just what's in `seen`. The arguments are as for `ResultView.shows`.
pub spec fn Summary.shows(
  self,
  version: Version,
  is_labeled: Bool,
  seen: [Counted?],
  run: RunNumber?,
) -> Bool {
  regions = version.proposal.regions
  @count == seen.sum(step => sum_of(step, runs_meant(version, run)))
    and @changed_after_looking
      == if regions.is_empty() {
        is_labeled
      } else {
        any region in regions {
          seen.get(region.step - 1) is some(some(_))
            and version.openings.get(region.step - 1)?.is_labeled == true
        }
      }
}

// Returns the label of the caller's result, with its count for `run`, or else its total. Returns
// none if they have no result. This doesn't build the result, since a page would then copy the
// counts of every run in each of its versions.
pub fn of(state: State, caller: SignedIn<Text>, key: VersionKey, run: RunNumber?) -> Summary? {
  claim succeeds == (state.plans.row(plan_of(key)) is not none)
  claim if succeeds {
    (result is not none) == result_reading.has_seen_a_step(state, key, caller)
  }

  claim if succeeds and result is some(found) {
    state.versions.row(key) is some(version)
      and found.shows(
        version,
        labeling.is_labeled(state, key),
        seen_counts(state.results, key, version, caller),
        run,
      )
  }

  is_labeled = state.is_changed_after_looking(key)
  state.versions.read(key, version => {
    runs: List<RunNumber> = if run is some(only) { [only] } else { version.proposal.runs.keys() }
    sums =
      List.filled_by(version.open_steps(), i => state.results.sum_for(caller, key, i + 1, runs))
    spec seen = seen_counts(state.results, key, version, caller)
    prove every i, step in seen {
      (sums[i] is none) == (step is none)
        and (sums[i] else 0) == sum_of(step, runs_meant(version, run))
    }

    add_up(version, is_labeled, sums)
  }) else panic("a permit is a stored version")
}

// `seen` has each open step's count, or none if the reader isn't on record for it.
fn add_up(version: Version, is_labeled: Bool, seen: [Int?]) -> Summary? {
  if seen.all(count => count is none) { return none }
  Summary {
    count: seen.sum(count => count else 0),
    changed_after_looking: version.is_result_labeled(is_labeled, seen),
  }
}

// A summary and a result that are of the same steps have the same count and label.
pub proof fn agrees(
  summary: Summary,
  view: ResultView,
  version: Version,
  is_labeled: Bool,
  seen: [Counted?],
  run: RunNumber?,
) {
  require summary.shows(version, is_labeled, seen, run) and view.shows(version, is_labeled, seen)

  claim view.has_count(run, summary.count)
  claim view.changed_after_looking == summary.changed_after_looking

  if run is some(only) {
    sum_same(seen, step => sum_of(step, [only]), step => step?.by_run.get(only) else 0)
  }

  // A result's total is added up by run, in sorted order, and a summary's by step.
  runs = version.proposal.runs.keys()
  permutation_sum(view.runs.map(each => each.run), runs, number => {
    seen.sum(step => step?.by_run.get(number) else 0)
  })

  sum_by_rows_or_columns(
    seen,
    runs,
    (step, number) => step?.by_run.get(number) else 0,
    step => sum_of(step, runs),
    number => seen.sum(step => step?.by_run.get(number) else 0),
  )
}
