// How plans and their versions are shown. They name people, where the stored rows have ids.
import json { Json }
import ./plan { Plan, Stage, Version, VersionKey }
import ./selection { Selection }
import ./state { State }

pub data PlanView is Json {
  id: Text,
  title: Text,
  group: Text,
  authors: List<Text>,
  invited: List<Text>,
  latest_version: Int,
  changed_after_looking: Bool,
}

pub fn plan(state: State, id: Str, row: Plan) -> PlanView {
  PlanView {
    id,
    title: row.title,
    group: row.group,
    authors: row.authors.map(author => state.name_of(author)),
    invited: row.invitations.map((guest, _) => state.name_of(guest)),
    latest_version: row.latest,
    changed_after_looking: row.is_changed_after_looking(row.latest),
  }
}

pub data StepView is Json { stage: Stage, by: Text, at: Moment }

pub data VersionView is Json {
  plan: Text,
  version: Int,
  is_latest: Bool,
  changed_after_looking: Bool,
  stage: Stage,
  description: Text,
  selection: Selection,
  runs: List<Int>,
  history: List<StepView>,
  review_remarks: Text?,
  comments_close: Moment?,
  standing_objections: List<Int>,
}

pub fn version(state: State, key: VersionKey) -> VersionView {
  (id, number) = key
  row = state.plan(id)
  Version { proposal, stage, history, review_remarks, comments_close, objections } =
    state.version(key)
  VersionView {
    plan: id,
    version: number,
    is_latest: number == row.latest,
    changed_after_looking: row.is_changed_after_looking(number),
    stage,
    description: proposal.description,
    selection: proposal.selection,
    runs: proposal.sorted_runs(),
    history: history.map(step => StepView {
      stage: step.stage,
      by: state.name_of(step.by),
      at: step.at,
    }),
    review_remarks,
    comments_close,
    standing_objections: objections,
  }
}
