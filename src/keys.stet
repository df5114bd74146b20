// The keys of the stored tables. They're tuples, since the store would need an upgrade to read a
// record in their place, and a list's cursors would start again. So use these functions, or take a
// key apart with a pattern, and name its parts. Spec functions and the store's rules use patterns,
// so that they share nothing with the code that they check.
import ./plan { VersionNumber }

// A plan's id and a version's number.
pub type VersionKey = (Text, VersionNumber)

// A version's key, and the number of one of its steps.
pub type StepKey = (Text, VersionNumber, Int)

// A version's key, and a comment's number.
pub type CommentKey = (Text, VersionNumber, Int)

// A person's id, and the key of the step whose counts they've seen.
pub type LookKey = (Text, Text, VersionNumber, Int)

// Other claims call these too, so each has its own.
pub fn plan_of(version: VersionKey) -> read Text {
  claim result == version.0

  (id, _) = version
  id
}

pub fn number_of(version: VersionKey) -> VersionNumber {
  claim result == version.1

  (_, number) = version
  number
}

pub fn step_key(version: VersionKey, step: Int) -> StepKey {
  claim result == (version.0, version.1, step)

  (id, number) = version
  (id, number, step)
}

pub fn comment_key(version: VersionKey, comment: Int) -> CommentKey {
  claim result == (version.0, version.1, comment)

  (id, number) = version
  (id, number, comment)
}

pub fn look_key(person: Str, version: VersionKey, step: Int) -> LookKey {
  claim result == (person, version.0, version.1, step)

  (id, number) = version
  (person, id, number, step)
}
