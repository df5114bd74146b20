# Notes

## Open questions about the spec

1. **What has someone "seen"?** Here, the events that were counted in a result that they were given.
   The other events of an opened run stay hidden. So a team that saw a count of zero, or that cuts
   away every event that it saw, can change its plan without earning the label, though the result
   did influence it. Should reopening a run be enough?
2. **May the label be shown before the revision is approved?** Here it is, so that reviewers have
   it. It's worked out only from events that an approved plan has already counted, which are taken
   to be no longer hidden. It does say a little more about those events than their count did.
3. **Can a brand-new plan be "changed after looking"?** Here it can, or a team could lose the label
   by copying its revision into a new plan. The cost is that an unrelated analysis is labeled too,
   if it selects an event that one of its authors saw earlier.

## Rules that must always hold

1. Nothing that anyone is told depends on a hidden event, until an approved plan opens it.
2. A plan is approved only after its working group's review and a full comment period, with no
   objection standing, and never by one of its authors.
3. What runs is exactly the selection that was approved, on exactly the runs that were approved, and
   the record of that never changes.
4. Practice events never enter a final count.
5. A revised plan that selects any event its authors have already seen is labeled as changed after
   looking, for good.
6. Nobody is given a result without going on record as having seen it.
