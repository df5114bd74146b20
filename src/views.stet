// How plans and their versions are shown. They name people, where the stored rows have ids.
import json { Json }
import ./consistency
import ./keys { VersionKey, number_of, plan_of }
import ./labeling
import ./plan { Stage, Version }
import ./region { Region }
import ./selection { Selection }
import ./state { State }

pub data PlanView is Json {
  id: Text,
  title: Text,
  group: Text,
  authors: List<Text>,
  invited: List<Text>,
  latest_version: Int,
  changed_after_looking: Bool,
}

pub fn plan(state: State, id: Str) -> PlanView {
  claim succeeds == (state.plans.row(id) is not none)

  // It shows the label if any of its versions has earned it.
  claim if succeeds and consistency.holds(state) {
    result.id == id
      and result.changed_after_looking == (state.plans.row(id)?.labeled_from is not none)
  }

  row = state.plan(id)
  PlanView {
    id,
    title: row.title,
    group: row.group,
    authors: row.authors.map(author => state.name_of(author)),
    invited: row.invitations.map((guest, _) => state.name_of(guest)),
    latest_version: row.latest,
    changed_after_looking: row.is_changed_after_looking(row.latest),
  }
}

pub data StageChangeView is Json { stage: Stage, by: Text, at: Moment }

pub data VersionView is Json {
  plan: Text,
  version: Int,
  is_latest: Bool,
  changed_after_looking: Bool,
  stage: Stage,
  description: Text,
  selection: Selection,
  runs: List<Int>,
  regions: List<Region>?,
  history: List<StageChangeView>,
  review_remarks: Text?,
  comments_close: Moment?,
  standing_objections: List<Int>,
}

pub fn version(state: State, key: VersionKey) -> VersionView {
  claim succeeds
    == (state.plans.row(plan_of(key)) is not none and state.versions.row(key) is not none)
  claim if succeeds {
    result.plan == plan_of(key) and result.version == number_of(key)
  }

  claim if succeeds {
    result.changed_after_looking == labeling.is_labeled(state, key)
  }

  // A reviewer is shown just what would run, and every objection that stands.
  claim if succeeds and state.versions.row(key) is some(stored) {
    result.selection == stored.proposal.selection
      and stored.proposal.has_just_runs(result.runs)
      and (result.regions else []) == stored.proposal.regions
      and result.standing_objections == stored.objections
  }

  (id, number) = key
  row = state.plan(id)
  found = state.version(key)
  Version { proposal, stage, history, review_remarks, comments_close, objections, .. } = found
  VersionView {
    plan: id,
    version: number,
    is_latest: number == row.latest,
    changed_after_looking: row.is_changed_after_looking(number),
    stage,
    description: proposal.description,
    selection: proposal.selection,
    runs: proposal.sorted_runs(),
    regions: found.if_has_regions(() => proposal.regions),
    history: history.map(change => StageChangeView {
      stage: change.stage,
      by: state.name_of(change.by),
      at: change.at,
    }),
    review_remarks,
    comments_close,
    standing_objections: objections,
  }
}
