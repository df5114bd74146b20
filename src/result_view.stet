// How the counts of the steps that someone has seen are added up and shown.
import json { Json }
import ./plan { Version, VersionKey }
import ./vault { Counted, RunNumber }

pub data RunCount is Json { run: RunNumber, count: Int }
pub data RegionCount is Json { name: Text, step: Int, count: Int, changed_after_looking: Bool }

pub data ResultView is Json {
  plan: Text,
  version: Int,
  changed_after_looking: Bool,
  total: Int,
  runs: List<RunCount>,
  regions: List<RegionCount>?,
}

// `seen` has each open step's counts, or none if the reader isn't on record for it. `is_labeled` is
// about the version as it is now.
pub fn of(key: VersionKey, version: Version, is_labeled: Bool, seen: [Counted?]) -> ResultView {
  runs = version.proposal.runs.keys().sorted().map(run => {
    RunCount {
      run,
      count: seen.sum(step => if step is some(counted) { counted.by_run[run] } else { 0 }),
    }
  })

  regions = region_counts(version, seen)
  has_regions = not version.proposal.regions.is_empty()
  ResultView {
    plan: key.0,
    version: key.1,
    changed_after_looking: if has_regions {
      regions.any(each => each.changed_after_looking)
    } else {
      is_labeled
    },
    total: runs.sum(each => each.count),
    runs,
    regions: if has_regions { regions } else { none },
  }
}

fn region_counts(version: Version, seen: [Counted?]) -> List<RegionCount> {
  var counts = List<RegionCount>()
  for i, region in version.proposal.regions {
    if region.step <= seen.size and seen[region.step - 1] is some(counted) {
      counts.push(RegionCount {
        name: region.name,
        step: region.step,
        count: counted.by_region[i],
        changed_after_looking: version.openings[region.step - 1].is_labeled,
      })
    }
  }

  counts
}
