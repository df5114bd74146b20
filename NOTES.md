# Notes

## Rules that must always hold

1. Hidden events affect no answer, except the counts of an approved version's open steps. An event is
   still hidden after it has been counted.
2. A plan is approved only after its working group's review and a full comment period, with every
   objection that was in time settled, and never by one of its authors.
3. What runs is exactly the selection and regions that were approved, on exactly the runs that were
   approved, and the record of that never changes.
4. Practice events never enter a final count.
5. A plan is labeled as changed after looking, for good, just if its latest version could select an event
   that an author has seen. That means that it shares a run with a result that an author is on record for,
   and that some event which an upload would accept could pass both selections. A version with regions
   selects just what its unopened ones hold, and a result just what those that the author is on record for
   hold. Nothing is released without this comparison, so an unlabeled count is always a blind one.
6. Nobody gets a step's counts, even within a sum, without being on record for that step. Someone goes on
   record only by their own look at that very version, or by being its author and a member as the step
   opens. No look is ever forgotten.
7. A released region keeps its count and its label, and so does a result without regions, through an
   upgrade too.
8. A plan's permits, and a run's, list every approval for it and nothing else, and say which were used,
   step by step.
9. A permit's count and label agree with the result that its reader would get, and neither appears
   without the other.
10. Only its authors change a plan, and joining them takes an invitation.
11. Reading a list changes nothing that's saved.
12. A step after the first opens only once a reviewer who isn't an author has seen every earlier step
    and cleared it.
13. No valid event could be in two regions of a version, and an event in none of them is never counted.
14. An opening is never refused for its size, whoever else is writing, and the service sets no limit on
    how many looks a plan's authors may have.

## Other rules that a user would notice

- An account can't be renamed or deleted, and its name can't be an e-mail address. The admin is trusted
  to admit only one account for each person.
- A working group exists while someone reviews for it. One reviewer's pass is enough, and the same or
  another reviewer gives the approval.
- An upload's `source` has to be `simulation` for the practice sample, and `detector` for a run.
- A plan names only runs that are already loaded, each once.
- Only a plan's latest version can move on. A revision ends an approval that hasn't been used, and the
  record shows that permit as `lapsed`.
- Any of the group's reviewers may clear a step. Like an approval, a clearance outlasts its reviewer's
  role. A step that lapses still shows who cleared it.
- An unblinding opens only the step that was next when it arrived. If another request opens that one first,
  it gets 409, even if the step after has been cleared by then.
- A version's history has an entry for each change of stage, so clearing a step adds none, and nor does
  opening one between the first and the last. A permit's own `opened_at` is step 1's.
- A comment period keeps the length that it began with. Remarks are taken until the version is approved.
  A comment's `at` is when it was saved, which may be after the close that it arrived in time for.
- Someone can join a plan only while its latest version is a draft, and while whoever invited them is
  still a member. What a dismissed author saw still counts.
- A dismissed member who repeats an idempotency key gets 409 `already_done`, in place of the first reply.
