// An analysis plan, and the versions that it goes through.
part steps

import json { Json }
import ./region { Region, StepNumber }
import ./selection { Event, meets_every_cut, Selection }
import ./vault { RunNumber }

pub const max_versions = 1_000

pub type GroupName = Text where 1 <= it.size <= 60
pub type Title = Text where 1 <= it.size <= 200
pub type Prose = Text where 1 <= it.size <= 10_000
pub type RunNumbers = Set<RunNumber> where 1 <= it.size <= 10_000
pub type VersionNumber = Int where 1 <= it <= max_versions

// People are named by the ids that they sign in with.
pub data Plan {
  title: Title,
  group: GroupName,
  founder: Text,
  authors: List<Text>,
  latest: VersionNumber,
  invitations: Map<Text, Text> = Map(),  // who is invited to be an author, and by whom
  labeled_from: VersionNumber? = none,   // the first version that was changed after looking
}

// The label covers every later version, whatever it selects. It doesn't reach back to a result that
// was obtained blind.
pub fn Plan.is_changed_after_looking(self, number: VersionNumber) -> Bool {
  @labeled_from is some(first) and first <= number
}

// What a version asks to do. It never changes, so that a review is of exactly what will run.
pub data Proposal {
  description: Prose,
  selection: Selection,
  runs: RunNumbers,
  regions: List<Region> = [],
} where regions.is_empty() or region.are_apart(regions, selection)

pub fn Proposal.step_count(self) -> StepNumber {
  claim every each in @regions { each.step <= result }
  claim result == 1 or any each in @regions { each.step == result }

  @regions.map(each => each.step).max() else 1
}

// Whether one of the steps from `first` to `last` would count this event.
pub spec fn Proposal.holds(self, event: Event, first: Int, last: Int) -> Bool {
  if @regions.is_empty() {
    return first <= 1 <= last and meets_every_cut(event, @selection)
  }

  any each in @regions { first <= each.step <= last and each.holds(event, @selection) }
}

// Selections that between them pick just the events of the steps from `first` to `last`.
pub fn Proposal.selections(self, first: Int, last: Int) -> List<Selection> {
  claim every event: Event {
    @holds(event, first, last) == any each in result { meets_every_cut(event, each) }
  }

  if @regions.is_empty() {
    return if first <= 1 <= last { [@selection] } else { [] }
  }

  @regions
    .filter(each => first <= each.step <= last)
    .map(each => @selection.narrowed(each.selection))
}

pub spec fn Proposal.has_just_runs(self, listed: [Int]) -> Bool {
  listed.size == @runs.size and every run: RunNumber { listed.has(run) == @runs.has(run) }
}

pub fn Proposal.sorted_runs(self) -> List<Int> {
  claim @has_just_runs(result)

  @runs.map(run => Int(run)).sorted()
}

pub type Stage = draft | in_review | rejected | in_comment | approved | partly_unblinded | unblinded
pub Stage is Json

// Who brought a version to a stage, and when.
pub data StageChange { stage: Stage, by: Text, at: Moment }

// Which reviewer let a step be opened, and when.
pub data Clearance { by: Text, at: Moment }

// When a step was opened, and whether its version was labeled by then.
pub data Opening { at: Moment, is_labeled: Bool }

pub data Version {
  proposal: Proposal,
  stage: Stage,
  history: List<StageChange>,
  review_remarks: Prose? = none,
  comments_close: Moment? = none,    // set as it passes review
  objections: List<Int> = [],        // the numbers of the comments whose objections still stand
  clearances: List<Clearance> = [],  // from step 2 on, since approval clears step 1
  openings: List<Opening> = [],      // one for each open step, if it has regions (steps.stet)
}

pub fn Version.new(take proposal: Proposal, by: Str, now: Moment) -> Version {
  Version { proposal, stage: :draft, history: [StageChange { stage: :draft, by, at: now }] }
}

pub fn Version.advance(edit self, stage: Stage, by: Str, now: Moment) {
  @stage = stage
  @history.push(StageChange { stage, by, at: now })
}

pub fn Version.is_past_comment_period(self, now: Moment) -> Bool {
  @comments_close is some(close) and now >= close
}

pub type CommentKind = remark | objection | settlement(Int)
pub data Comment { kind: CommentKind, text: Prose, by: Text, at: Moment }
