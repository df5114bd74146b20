// How the counts of the steps that someone has seen are added up and shown.
import json { Json }
import ./keys { VersionKey, number_of, plan_of }
import ./plan { Version }
import ./vault { Counted, RunNumber }

pub data RunCount is Json { run: RunNumber, count: Int }
pub data RegionCount is Json { name: Text, step: Int, count: Int, changed_after_looking: Bool }

pub data ResultView is Json {
  plan: Text,
  version: Int,
  changed_after_looking: Bool,
  total: Int,
  runs: List<RunCount>,
  regions: List<RegionCount>?,
}

// Whether this shows just what's in `seen`. The arguments are as for `of`.
pub spec fn ResultView.shows(self, version: Version, is_labeled: Bool, seen: [Counted?]) -> Bool {
  are_run_counts(@runs, version, seen)
    and @total == @runs.sum(each => each.count)
    and match @regions {
      none => version.proposal.regions.is_empty() and @changed_after_looking == is_labeled
      some(regions) => {
        not version.proposal.regions.is_empty()
          and are_region_counts(regions, version, seen, version.proposal.regions.size)
          and @changed_after_looking == any each in regions { each.changed_after_looking }
      }
    }
}

// Whether this is the result's count for `run`, or else its total.
pub spec fn ResultView.has_count(self, run: RunNumber?, count: Int) -> Bool {
  only = run else return count == @total
  every each in @runs {
    if each.run == only { each.count == count }
  }
}

// Each run is there once, with the sum of the steps that were seen.
spec fn are_run_counts(shown: [RunCount], version: Version, seen: [Counted?]) -> Bool {
  is_permutation(shown.map(each => each.run), version.proposal.runs.keys())
    and every each in shown {
      each.count == seen.sum(step => step?.by_run.get(each.run) else 0)
    }
}

// Of the regions before `end`, just those of the steps that were seen are there, in order.
spec fn are_region_counts(
  shown: [RegionCount],
  version: Version,
  seen: [Counted?],
  end: Int,
) -> Bool {
  regions = version.proposal.regions
  places = range_list(0, end)
    .filter(i => regions.get(i) is some(region) and seen.get(region.step - 1) is some(some(_)))
  shown.size == places.size and every i, each in shown { each.describes(version, places[i], seen) }
}

spec fn RegionCount.describes(self, version: Version, place: Int, seen: [Counted?]) -> Bool {
  region = version.proposal.regions.get(place) else return false
  @name == region.name
    and @step == region.step
    and seen.get(@step - 1) is some(some(counted))
    and counted.by_region.get(place) == @count
    and version.openings.get(@step - 1)?.is_labeled == @changed_after_looking
}

// `seen` has each open step's counts, or none if the reader isn't on record for it. `is_labeled` is
// about the version as it is now.
pub fn of(key: VersionKey, version: Version, is_labeled: Bool, seen: [Counted?]) -> ResultView {
  claim result.plan == plan_of(key) and result.version == number_of(key)
  claim result.shows(version, is_labeled, seen)

  runs = run_counts(version, seen)
  ResultView {
    plan: plan_of(key),
    version: number_of(key),
    changed_after_looking: version.is_result_labeled(is_labeled, seen),
    total: runs.sum(each => each.count),
    runs,
    regions: version.if_has_regions(() => region_counts(version, seen)),
  }
}

fn run_counts(version: Version, seen: [Counted?]) -> List<RunCount> {
  claim are_run_counts(result, version, seen)

  runs = version.proposal.runs.keys().sorted()
  runs.map(run => RunCount { run, count: run_count(run, seen) })
}

fn run_count(run: RunNumber, seen: [Counted?]) -> Int {
  claim result == seen.sum(step => step?.by_run.get(run) else 0)

  seen.sum(step => if step is some(counted) { counted.by_run[run] } else { 0 })
}

fn region_counts(version: Version, seen: [Counted?]) -> List<RegionCount> {
  claim are_region_counts(result, version, seen, version.proposal.regions.size)

  var counts = List<RegionCount>()
  for i, region in version.proposal.regions {
    // The claim holds of the regions so far.
    invariant are_region_counts(counts, version, seen, i)

    if seen.get(region.step - 1) is some(some(counted)) {
      counts.push(RegionCount {
        name: region.name,
        step: region.step,
        count: counted.by_region[i],
        changed_after_looking: version.openings[region.step - 1].is_labeled,
      })
    }
  }

  counts
}
