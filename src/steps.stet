// How far a version's steps have been opened, and how a version without regions differs.
//
// Such a version has just step 1, which holds its whole selection. Builds from before regions saved
// no `Opening` for it, and their data is still read as it is, so this build saves none either.
// Instead, its step is open once its stage is `unblinded`, its history says when that was, and its
// result has the version's own label, which is final by then. Its replies say nothing of steps.
part of plan

fn Version.has_regions(self) -> Bool { not @proposal.regions.is_empty() }

// For a reply's field about regions or steps, which is left out if there are no regions.
pub fn Version.if_has_regions<T: Owned>(self, field: fn() -> T) -> T? {
  if @has_regions() { field() } else { none }
}

// Steps open in order, so this is also the number of the last one that's open.
pub fn Version.open_steps(self) -> Size {
  if @has_regions() { return @openings.size }
  if @stage is :unblinded { 1 } else { 0 }
}

// The number of the last step that's cleared, in a version that has been approved.
pub fn Version.cleared_steps(self) -> Int { 1 + @clearances.size }

pub fn Version.open_next_step(edit self, is_labeled: Bool, by: Str, now: Moment) {
  is_last = @open_steps() + 1 >= @proposal.step_count()
  stage: Stage = if is_last { :unblinded } else { :partly_unblinded }
  if stage != @stage { @advance(stage, by, now) }
  if @has_regions() { @openings.push(Opening { at: now, is_labeled }) }
}

// When step 1 was opened, or none if it hasn't been.
pub fn Version.first_opened_at(self) -> Moment? {
  if @has_regions() { return @openings.first()?.at }
  @history.first_where(change => change.stage is :unblinded)?.at
}

// Whether a reader's result has the label. `is_labeled` is about the version as it is now, and
// `seen` has an item for each open step, which is none if the reader isn't on record for it.
pub fn Version.is_result_labeled<T>(self, is_labeled: Bool, seen: [T?]) -> Bool {
  if not @has_regions() { return is_labeled }
  @proposal.regions.any(each => {
    seen.get(each.step - 1) is some(some(_)) and @openings[each.step - 1].is_labeled
  })
}
