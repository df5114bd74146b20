# Reviews

## 2027-01-08, at c176215

Two bugs, and both take sizes near the limits. I saw no wrong count or label, and no count that was given
off the record.

### Bugs, worst first

1. **An objection that's sent in time is refused as late if an opening is running, and the plan can then
   be approved.**
   - Input: `COMMENT_PERIOD=4s`, and 10,000 runs of 10,000 random events. Ann has an approved plan A on all
     of them, with 20 regions in step 1. Rae passes Ann's plan B, and Ann at once unblinds A. Half a second
     later, Bob posts `{"text":"no","is_objection":true}` to B's comments.
   - Right answer: 201, and then 409 `objection_stands` for B's approval. The service was up, and the
     objection reached it about 3.5 seconds before `comments_close`. Rule 2 gives a full comment period, and
     README.md said that an objection "is accepted while its period is open". With no opening, it gets 201.
   - What happened, in both of two tries: it waited for the opening (10 and 6 seconds), and got 409
     `comment_period_over`. B had no comments, and Rae's approval got 200. A 14-day period would lose just
     its last seconds, but the author chooses when to unblind.
2. **A member who has seen very many large results can no longer write or submit a large plan on new runs.**
   - Input: runs 1 to 20,000, of one event each. Others open 1,000 plans on runs 1 to 10,000, each with 20
     regions (energy from 0 to 1, 1 to 2 and so on) in 20 steps. Ann looks at each once. She then posts a
     plan with the selection `{}` on runs 10,001 to 20,000.
   - Right answer: 201, with no label. It's within every limit in README.md and NOTES.md, and Bob, who has
     seen nothing, gets 201 for the same body in 8 ms.
   - What happened: 422 `over_cpu` after a second, every time, and after a restart too. So did submitting
     the same plan, which she had drafted earlier. Looks are never forgotten, so it's for good. After 800
     such results it still worked, in 0.8 s, so few collaborations would get there.

### For the owner to decide

I tried each of these. Most are known gaps, and none is counted as a bug.

- **Restoring a backup forgets the looks since then.** Ann unblinded, and I went back to a copy of the data
  from just before. Her tighter revision on the same run was then released unlabeled. README.md advises a
  backup, and didn't warn of this.
- **A new account has seen nothing,** and a lost password calls for one. As `ann2`, Ann unblinded a tighter
  cut on a run that she had seen, with no label.
- **A list can show a short count, and `false` for a labeled result.** Rae, who had seen just step 1, read 1
  and false where Ann read 3 and true. Nothing in the permit says which steps its count covers. The admin
  got no count, though the ticket gives one to every reader. That's the open question in NOTES.md.
- **A version that will be labeled can still show `false`.** Bob looked at a result that overlapped his
  approved plan, which showed no label until he unblinded it.
- **An outage can use up a comment period.** After one, an objection got 409 and the approval got 200.
- **The first build's labels survive an upgrade, faults and all.** Its drafts on 2537 to 2538 GeV and on
  2538 to 2539 still read true and false, which tells any member a hidden event's energy. The second of two
  overlapping results that it released still shows false, now in the lists too.
- **An opening's time tells how full the runs are.** A plan that can select nothing (energy below 0), and so
  makes no later plan earn the label, took about 1 s on 10,000 full runs and 0.03 s on 10,000 empty ones.
- **Look-alike names are accepted,** such as `ann` with a Cyrillic or a full-width first letter.

### What else I tried, with no fault

- Numbers at and past their limits, exponents, nulls, repeated JSON keys, odd run, step and comment numbers,
  29 odd names, 10,000 control characters as a text, and bad cursors.
- A run's list as a stranger, an unadmitted account, the admin, and members who had seen none, some or all
  of the steps. Starting with a member's name as `ADMIN_NAME`.
- Repeating an unblinding's idempotency key while it ran, after `kill -9`, after a dismissal, and after an
  upgrade straight from the first build's data.
- 100 million events: counts against my own, six openings at once, reads meanwhile, and `kill -9` during one.
- A journal that's cut short and a second server on the same data, which are refused, and data behind a link.

### What's called proved

In a scratch copy, `stet prove` passed with these four slips together. README.md now names those gaps, and
bug 1's.

- The handler of `GET V` always sends `changed_after_looking` as false.
- The handler of `approve` refuses every version after the first.
- The handler of `result` sends version 1's for version 2.
- A look at any version also puts its caller on record for version 1, if that's open. That could earn a
  label that isn't deserved. With this slip alone, `stet test` passed too. I didn't try the scripts on it.
