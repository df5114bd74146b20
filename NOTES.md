# Notes

## Open questions about the spec

1. **What has someone "seen"?** Here, the events that were counted in a result that they were given.
   The other events of an opened run stay hidden. So a team that saw a count of zero, or that cuts
   away every event that it saw, can change its plan without earning the label, though the result
   did influence it. Should reopening a run be enough?
2. **May the label be shown before the revision is approved?** Here it is, so that reviewers have
   it. It's worked out only from events that an approved plan has already counted, which are taken
   to be no longer hidden. It does say a little more about those events than their count did.
3. **Can a brand-new plan be "changed after looking"?** Here it can, or a team could lose the label
   by copying its revision into a new plan. The cost is that an unrelated analysis is labeled too,
   if it selects an event that one of its authors saw earlier.

## Rules that must always hold

1. Nothing that anyone is told depends on a hidden event, until an approved plan opens it.
2. A plan is approved only after its working group's review and a full comment period, with no
   objection standing, and never by one of its authors.
3. What runs is exactly the selection that was approved, on exactly the runs that were approved, and
   the record of that never changes.
4. Practice events never enter a final count.
5. A revised plan that selects any event its authors have already seen is labeled as changed after
   looking, for good.
6. Nobody is given a result without going on record as having seen it.

## Other rules that a user would notice

- An account is of no use until the admin admits it. It can't be renamed or deleted. The admin is
  trusted to admit only one account for each person.
- The admin handles the real events, so can't be a member: they can't write, review, comment or look.
- A working group exists while someone reviews for it. One reviewer's pass is enough, and the same or
  another reviewer gives the approval.
- An upload's `source` has to be `simulation` for the practice sample, and `detector` for a run.
- A plan names only runs that are already loaded, each once.
- Only a plan's latest version can move on. A revision ends an approval that hasn't been used, and the
  record shows that permit as `lapsed`. Objections don't carry over, since the revision gets a whole
  comment period of its own.
- A comment period keeps the length that it began with. Objections close when it ends, and other
  comments when the version is approved.
- Someone can join a plan only while its latest version is a draft, and while whoever invited them is
  still a member. Nobody can leave one. What a dismissed author saw still counts.
- The label covers the version that earned it and every later one, but not an earlier result. It
  doesn't stop a plan from being approved.
- A first version that was submitted before its authors saw anything that it selects stays unlabeled,
  whatever they see while it waits. A revision is compared once more as it's unblinded.
- An approved version that selects over a million events is refused when it's unblinded, and has to be
  revised. That refusal isn't recorded as a look.
- A person may start 1,000 plans, and make 100 comments on each version. A plan may have 1,000
  versions, and 500 authors and invitations together. A title has up to 200 bytes, a group's name 60,
  and any other text 10,000.
