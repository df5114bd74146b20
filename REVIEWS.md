# Reviews

## 2027-01-08, at c176215

Two bugs, and both take sizes near the limits. I saw no wrong count or label, and no count that was given
off the record.

### Bugs, worst first

1. **An objection that's sent in time is refused as late if an opening is running, and the plan can then
   be approved.**
   - Input: `COMMENT_PERIOD=4s`, and 10,000 runs of 10,000 random events. Ann has an approved plan A on all
     of them, with 20 regions in step 1. Rae passes Ann's plan B, and Ann at once unblinds A. Half a second
     later, Bob posts `{"text":"no","is_objection":true}` to B's comments.
   - Right answer: 201, and then 409 `objection_stands` for B's approval. The service was up, and the
     objection reached it about 3.5 seconds before `comments_close`. Rule 2 gives a full comment period, and
     README.md said that an objection "is accepted while its period is open". With no opening, it gets 201.
   - What happened, in both of two tries: it waited for the opening (10 and 6 seconds), and got 409
     `comment_period_over`. B had no comments, and Rae's approval got 200. A 14-day period would lose just
     its last seconds, but the author chooses when to unblind.
2. **A member who has seen very many large results can no longer write or submit a large plan on new runs.**
   - Input: runs 1 to 20,000, of one event each. Others open 1,000 plans on runs 1 to 10,000, each with 20
     regions (energy from 0 to 1, 1 to 2 and so on) in 20 steps. Ann looks at each once. She then posts a
     plan with the selection `{}` on runs 10,001 to 20,000.
   - Right answer: 201, with no label. It's within every limit in README.md and NOTES.md, and Bob, who has
     seen nothing, gets 201 for the same body in 8 ms.
   - What happened: 422 `over_cpu` after a second, every time, and after a restart too. So did submitting
     the same plan, which she had drafted earlier. Looks are never forgotten, so it's for good. After 800
     such results it still worked, in 0.8 s, so few collaborations would get there.

### For the owner to decide

I tried each of these. Most are known gaps, and none is counted as a bug.

- **Restoring a backup forgets the looks since then.** Ann unblinded, and I went back to a copy of the data
  from just before. Her tighter revision on the same run was then released unlabeled. README.md advises a
  backup, and didn't warn of this.
- **A new account has seen nothing,** and a lost password calls for one. As `ann2`, Ann unblinded a tighter
  cut on a run that she had seen, with no label.
- **A list can show a short count, and `false` for a labeled result.** Rae, who had seen just step 1, read 1
  and false where Ann read 3 and true. Nothing in the permit says which steps its count covers. The admin
  got no count, though the ticket gives one to every reader. That's the open question in NOTES.md.
- **A version that will be labeled can still show `false`.** Bob looked at a result that overlapped his
  approved plan, which showed no label until he unblinded it.
- **An outage can use up a comment period.** After one, an objection got 409 and the approval got 200.
- **The first build's labels survive an upgrade, faults and all.** Its drafts on 2537 to 2538 GeV and on
  2538 to 2539 still read true and false, which tells any member a hidden event's energy. The second of two
  overlapping results that it released still shows false, now in the lists too.
- **An opening's time tells how full the runs are.** A plan that can select nothing (energy below 0), and so
  makes no later plan earn the label, took about 1 s on 10,000 full runs and 0.03 s on 10,000 empty ones.
- **Look-alike names are accepted,** such as `ann` with a Cyrillic or a full-width first letter.

### What else I tried, with no fault

- Numbers at and past their limits, exponents, nulls, repeated JSON keys, odd run, step and comment numbers,
  29 odd names, 10,000 control characters as a text, and bad cursors.
- A run's list as a stranger, an unadmitted account, the admin, and members who had seen none, some or all
  of the steps. Starting with a member's name as `ADMIN_NAME`.
- Repeating an unblinding's idempotency key while it ran, after `kill -9`, after a dismissal, and after an
  upgrade straight from the first build's data.
- 100 million events: counts against my own, six openings at once, reads meanwhile, and `kill -9` during one.
- A journal that's cut short and a second server on the same data, which are refused, and data behind a link.

### What's called proved

In a scratch copy, `stet prove` passed with these four slips together. README.md now names those gaps, and
bug 1's.

- The handler of `GET V` always sends `changed_after_looking` as false.
- The handler of `approve` refuses every version after the first.
- The handler of `result` sends version 1's for version 2.
- A look at any version also puts its caller on record for version 1, if that's open. That could earn a
  label that isn't deserved. With this slip alone, `stet test` passed too. I didn't try the scripts on it.

## 2027-01-08, a second review, at ad3fcd5

One more bug, at the largest size. I saw no wrong count, no lost data, and no count that was given off the
record. The code hasn't changed since the review above, so I didn't try its two bugs again.

### The bug

1. **A large opening is refused if anyone else writes, or just logs in, soon after it starts.**
   - Input: 10,000 runs of 10,000 events, with random energies from 0 to 25 GeV. Ann has an approved plan on
     all of them, with the selection `{}` and 20 regions in step 1 (energy from 0 to 1, 1 to 2 and so on). She
     unblinds it. A second later, Bob sends one `POST /login`.
   - Right answer: 201 with the counts. Rule 14 says that an opening is never refused for its size, and the
     ticket for regions names this very size. README.md says that other writes wait meanwhile, and that an
     opening is given an hour. With nobody else there, the same request got 201 and the right total in 15 s.
   - What happened: Bob got 200 after 10 s, and Ann got 503 `unavailable` after 15 s. Her permit stayed
     `unused`, and no look was saved. The log said "a change wasn't saved, because it took more than 10 s and
     other writers that were waiting went first".
   - It was refused in all 23 tries that had one other write in about its first second, on one core too. A new
     draft does it, and so do a write that itself gets 403 and a stranger's `POST /join`. A retry fails the
     same way, so anyone who can reach the service can keep such a plan from being opened.
   - It depends on the machine's speed. Here the opening succeeded if the other write came 4.6 s or more after
     it began, or with 10 regions (7 s). Two openings at once, with no other write, both succeeded.

### For the owner to decide

I tried each of these. They follow the written rules, so none is counted as a bug.

- **A dismissed author goes on record for results that open after they've left, which labels other teams'
  plans.** Bob joined Ann's plan and Cy's, which overlap, and was dismissed before either was submitted. Ann
  unblinded, and Bob got 403 for her result. Cy had seen nothing, but her result was labeled, for good.
- **One person can cost another their blind result.** Bob joined Ann's plan on run 2. Without him, she revised
  it to add run 3, and had it approved and unblinded. His own plan on run 3, approved earlier, was then released
  labeled. Likewise a guest who has seen an overlapping result labels a plan as they join, with no warning.
- **A typo in a draft labels the plan for good.** A revision named a seen run by mistake. The next one put it
  right, and was still labeled, though neither was ever submitted.
- **The same events under a second run number count as unseen,** as they would if a run were reprocessed, or
  loaded again to mend an upload. Bob unblinded the first, and his tighter revision on the second was unlabeled.
- **A revision that changes nothing drops every objection.** It was approved after its own comment period, with
  Bob's objections to version 1 never settled.
- **`unblind` ignores its body,** where a comment refuses an unknown field. `{"step":2,"dry_run":true}` opened
  step 1, for good.
- **The bug above lets an author time an opening again and again, with no look on record.** In five tries
  each, I couldn't tell plans that select all, half and none of the events apart (11 to 15 s).

### What else I tried, with no fault

- The largest opening with 40 callers running trials, on one core, with a client that hangs up, with SIGTERM,
  and queued behind its author's dismissal. After the races above and `kill -9`, every draft and opening that
  got 201 was there, and no opening that had only got 503.
- Writes that fail at a limit on file size: each of 60 openings got 201 and was kept, or 507 and stayed blind.
  Filling 1 GB of memory with drafts until they got 507: an objection, an opening and a restart still worked.
- An upgrade of 30 results of about a million events each from the first build, killed six times on the way.
  The lists of permits had the same pages and cursors as in the last build, and counts that match the results.
- A plan with 1,000 versions of 10,000 runs, 64 callers reading 200 permits of 20 steps at once, and a restart
  with 1,200 approved versions of 10,000 runs (15 s).
- A plan with 500 authors, who between them had 3 million looks. A revision took 0.6 s, and that time grew in
  step with the looks.
- Idempotency keys with the largest results, with another body, after readmission, and on signing up, logging in
  and changing a password. Eight sign-ups for one name at once, and ended sessions after a restart.
- Misspelled and mistyped objections, odd values of `COMMENT_PERIOD`, very large run numbers, a full run that's
  deeply indented, HEAD on a result, events and secrets in the log, and README.md's example.
