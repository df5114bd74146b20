# Neutrino Data Unblinding

Physicists can fool themselves by tuning an analysis until the data shows what they hoped for. To avoid
that, neutrino researchers fix their selection rules before they see the real events. This HTTP service
holds them to it. It keeps the detector's events hidden, takes each analysis plan through review and a
comment period, and only then counts the events that the plan selects. That last part is called
unblinding.

The service also records which detector runs each plan was allowed to open, and who has seen each result.
If a plan could select an event that one of its authors has already seen, it gets the label
`changed_after_looking`, for good.

## From a draft to a result

An admin admits people to the collaboration and loads the events. The admin knows those events, so can't
be a member, and can't write, review, comment on or look at an analysis. Members then work like this:

1. An analyst tries a selection on the practice sample, whose events are made up.
2. They write a plan, which has that selection and a list of runs, and submit it.
3. A reviewer for the plan's working group passes it or rejects it.
4. Any member may object to it during the comment period.
5. A reviewer approves it, once that period is over and every objection is settled.
6. An author unblinds it, and gets the count for each run.

So each version of a plan goes through these stages, and a revision starts again as a draft:

    draft -> in_review -> in_comment -> approved -> (partly_unblinded) -> unblinded
                 \-> rejected

To try this, build the server and start it on an empty folder, with a comment period of two seconds:

```sh
stet build
DATA=$(mktemp -d) ADMIN_NAME=keeper ADMIN_PASSWORD='a long secret' COMMENT_PERIOD=2s tmp/main
```

Then run these commands in another shell. Each call prints its reply.

```sh
url=http://127.0.0.1:8080
field() { sed "s/.*\"$1\":\"\([^\"]*\)\".*/\1/"; }
token() { curl -s $url/$1 --json "{\"name\":\"$2\",\"password\":\"a long secret\"}" | field token; }
call() { curl -s -w '\n' -X $2 $url$3 -H "Authorization: Bearer $1" --json "$4"; }
keeper=$(token login keeper) ann=$(token join ann) rae=$(token join rae)

# The admin admits Ann as an analyst and Rae as a reviewer, and loads the events.
call $keeper PUT /people/ann '{"reviews":[]}'
call $keeper PUT /people/rae '{"reviews":["diffuse"]}'
events='[{"energy_gev":2500,"zenith_deg":131.5,"charge_pe":410,"track_score":0.93}]'
call $keeper PUT /practice '{"source":"simulation","events":'$events'}'
call $keeper PUT /runs/1 '{"source":"detector","events":'$events'}'

# Ann tries her cuts on the practice sample, and then writes a plan and submits it.
cuts='"selection":{"energy_gev":{"at_least":1000},"zenith_deg":{"at_least":90,"below":170}}'
call $ann POST /practice/trials "{$cuts}"
draft='"description":"Upgoing tracks","runs":[1],'$cuts
plan=/plans/$(call $ann POST /plans '{"title":"Flux","group":"diffuse",'"$draft}" | field plan)
call $ann POST $plan/versions/1/submit

# Rae passes it, waits for the comment period to end, and approves it.
call $rae POST $plan/versions/1/review '{"verdict":"pass","remarks":"Sound"}'
sleep 2
call $rae POST $plan/versions/1/approve

# Ann unblinds it. The reply has "total":1.
call $ann POST $plan/versions/1/unblind

# She has now seen that event, so her revision has "changed_after_looking":true.
call $ann POST $plan/versions "{$draft}"
```

## What's proved, and what's only tested

The service is written in Stet, whose compiler can prove that a rule holds for every input. It proves these:

- Hidden events affect no answer except the counts of an approved version, and those go only to someone
  who is on record as having seen them.
- A version is approved only after it has passed review and its comment period has closed, with no objection
  standing, and never by one of its authors.
- A result counts exactly the events that the approved selection picks from the approved runs. No practice
  event is counted.
- A count is released with the label if its plan could select an event that an author had already seen. No
  plan gets the label for any other reason, and none loses it.
- The record has every approval, and says which were used. It never forgets who has seen a result.

The proofs trust the server library's store and sign-in, and some cover only data that this build saved.
Many are about the functions that the routes call, so it's only tested that a route reads its request
correctly and sends that function's answer. It's also only tested that an older build's data opens, that
the largest requests finish in time, and that the rules survive a race, a crash or a power loss.
[The proofs in detail](#the-proofs-in-detail) says exactly where each one stops.

To check all of it, run `stet prove --thorough` and then `stet test --thorough --scripts`.

## Running a server

`ADMIN_NAME` and `ADMIN_PASSWORD` make the admin's account. `COMMENT_PERIOD` is from a second to a year, and
is `14d` if it isn't set. `HOST` and `PORT` say where to listen (127.0.0.1:8080), and `DATA` is the folder
for the data (`data`). That folder holds the hidden events unencrypted, so keep analysts away from it and
from its backups.

Data from an older build is upgraded as it's opened. A build from before regions can't open it after
that, so take a backup first. A page cursor for someone's looks starts again after the upgrade.

## Routes

Bodies are JSON, and a refusal is `{"error": CODE, "message": …}`. A list takes `?limit=` and `?from=`,
and returns `{items, next}`. A write about plans or data that repeats an `Idempotency-Key` header gets
the first reply. Uploading a run, inviting and looking ignore that header, and are safe to repeat.
Submitting, approving, clearing, unblinding, looking and joining a plan take no body, or an empty JSON
object. Any other body, or any query parameter, gets 400 and changes nothing.
`V` stands for `/plans/:id/versions/:number`.

| Route | Who | What |
|-|-|-|
| `POST /join`, `/login` | anyone | `{name, password}`, for a bearer `token` |
| `POST /logout`, `/password` | signed in | The second takes `{password, new_password}` |
| `PUT`, `DELETE /people/:name` | admin | Admits someone, with the working groups they review for (`{reviews}`), or dismisses them |
| `PUT /practice`, `/runs/:run` | admin | `{source, events}`. The practice sample can be replaced, and a run can't |
| `GET /people`, `/runs`, `/practice`, `/plans`, `/plans/:id`, `V`, `V/comments` | member, admin | Shows them, but nothing of a run's events |
| `POST /practice/trials` | member, admin | Counts what `{selection, regions?}` picks from the practice sample |
| `POST /plans` | member | `{title, group, description, selection, runs, regions?}` |
| `POST /plans/:id/versions` | author | Revises it, with `{description, selection, runs, regions?}` |
| `PUT`, `DELETE /plans/:id/invitations/:name` | author | Invites a co-author, or withdraws that |
| `POST /plans/:id/authors` | invited | Joins the plan |
| `POST V/submit` | author | Sends a draft for review |
| `POST V/review` | reviewer | `{verdict, remarks}`. `pass` starts the comment period, and `reject` ends the version |
| `POST V/comments` | member | `{text, is_objection}` |
| `POST V/comments/:objection/settle` | objector, reviewer | Withdraws or overrules it, with `{text}` |
| `POST V/approve` | reviewer | Once the period is over, and no objection stands |
| `POST V/unblind` | author | Runs the selection, or its next step, and returns the count for each run and the total |
| `POST V/look` | member | Returns that result, and records that they've seen it |
| `GET V/result` | member on record | Returns it again |
| `POST V/steps/:step/clear` | reviewer on record | Lets the next step be opened |
| `GET /plans/:id/permits`, `/runs/:run/permits` | member, admin | Which version was allowed to open which runs, by whom, and whether it did, with the counts that the caller has seen |
| `GET /people/:name/looks` | member, admin | The results that someone has seen |

An event has the four values in the example, each with up to four decimal places. A selection may cut
on any of them, by `at_least`, `below` or both.

An opening takes effect when it's saved, after its count. So a revision or its caller's dismissal during the
count refuses it, and a look then counts toward its label.

## The label

A plan, even a brand-new one, is labeled if it **could** select an event that an author has seen. That
means that it shares a run with a result that they're on record as having seen, and some valid event could
pass both selections. What the run really holds makes no difference, so the label can show before approval.
Cuts that only touch, such as `below` 1000 and `at_least` 1000, share no event.

A plan is compared with what its authors have seen as it's written, revised, joined, submitted or
unblinded. A look alone labels nothing, so an approved version may show no label until it's unblinded.
The label covers the version that earned it and every later one, but not an earlier result. It doesn't
stop a plan from being approved.

## When an objection is in time

An objection is in time if it arrives before `comments_close`, however long it then waits to be saved, up
to an hour. It has arrived once the server has read all of it and checked its token. That leaves a margin,
which is usually a few milliseconds whatever openings are running, so allow a second. An approval has to
arrive after the close, and can't overtake an objection that was in time.

## Regions and steps

A plan, a revision or a trial may have `regions`, a list of 1 to 20:

    "regions": [{"name":"control", "step":1, "selection":{"energy_gev":{"below":1000}}},
                {"name":"signal", "step":2, "selection":{"energy_gev":{"at_least":1000}}}]

A region holds the events that pass both its own selection and the version's, and events in no region
are never counted. Names have to be distinct and of 1 to 60 bytes, steps numbered from 1 with none
skipped, and no valid event may fit two regions. A revision doesn't inherit them.

- **Opening.** Approval clears step 1, and each `unblind` opens the next step, or gives 409
  `not_cleared`. A reviewer who has looked at every open step clears the next. A revision ends the
  unopened steps for good.
- **Results.** An opening puts the authors who are members then on record for that step, and a look puts
  the caller on record for the steps that are open then. Readmission records nothing, so a returning author
  has to look, to get the steps that they missed. A result covers just the steps that its caller is on record
  for, even in its total and its runs' counts. It adds `regions`, each `{name, step, count,
  changed_after_looking}`.
- **The record.** A person's looks have an entry for each `step`. A permit adds `steps`, each
  `{step, status, cleared_by, cleared_at, opened_at}`, with the status `waiting`, `unused`, `opened` or
  `lapsed`.
- **The label.** Each opening first compares the version's unopened regions with the regions that its
  authors are on record for. A region is labeled just if its version is when it opens, and a result if
  any region in it is.

Without regions, no reply has these fields, and one unblinding opens everything.

## Counts in the lists of permits

An `opened` permit has `count` and `changed_after_looking`, **for a reader who is on record as having
seen its result.** They're what `GET V/result` would give that reader: the `total` in a plan's list, the
run's own count in a run's list, and the result's label. So they cover just the steps that the reader has
seen, and the count is short of the full one if `steps` shows a later one as `opened`.

Reading a list records no look. Anyone else, including the admin, gets the permit with neither field, as
everyone does for one that's `unused` or `lapsed`. A member who wants the numbers asks to `look` first.

## Limits

**The label can be too strict.**

- Of two approved plans that could share an event, an analyst gets only the first that they unblind without
  the label. That labels some plans that were honestly frozen, since the service can't tell whether one
  count led to the choice to unblind another.
- A mistyped run in a draft can label the plan for good, even if that draft is never submitted.
- A co-author can widen a shared plan, and so cost someone their blind result. Every author who is a member
  goes on record when it's unblinded, which counts against their other plans.

**The label can be missed.**

- The same events under a second run number count as unseen.
- "Seen" means on record as having seen. The service can't know what people tell each other outside it.
- Restoring a backup forgets the looks and openings since it was taken.
- The admin can't reset a password or remove another admin, since whoever knows the events mustn't be able
  to act as a member. Someone who loses their password needs a new account, which has no record of what
  they've seen.

**Review and the record have gaps.**

- Even a revision that changes nothing drops every objection. It gets a whole comment period of its own, in
  which members have to object again.
- A comment period runs by the calendar, even while the service is down, so an outage can use up the time
  to object. Members can still post remarks after it, and a reviewer can hold back approval.
- No list shows which author opened a step between the first and the last.
- Look-alike names are accepted, such as `ann` with a Cyrillic first letter.
- An unblinding's time tells roughly how large the runs are. An author can time a cleared step's count
  without opening it, by reusing an idempotency key. Plans that select none, half and all of the events
  took the same time when that was measured.

**Sizes are limited.**

- A run has up to 10,000 events, and a plan up to 10,000 runs. A version may select all of those events.
- A plan may have 1,000 versions, and 500 authors and invitations together.
- A person may start 1,000 plans, write 2,000 versions in all, and make 100 comments on each version.
  Settling an objection counts as a comment, but is allowed past that limit.
- A title has up to 200 bytes, a group's name 60, and any other text 10,000.

**Large collaborations need memory and time.**

- Events are kept in memory. With 10,000 full runs, the server took 3.3 GB and restarted in 5 seconds. One
  member's versions can take about 900 MB more, and each open step keeps a count for each of its runs.
- Unblinding all of those runs took about a second, and 8 to 15 seconds for 20 regions in one step. Other
  writes go on meanwhile. Openings take turns on all but one core, and each is given an hour.
- The service sets no limit on looks, but there's an estimated ceiling of 25 million among one plan's
  authors. Other writes wait while a plan is compared with those looks, and the store drops a write that
  keeps others waiting for 10 seconds, with 503. A comparison took 0.2 seconds for someone who had seen
  1,000 results of 20 steps on 10,000 runs, and 4 seconds for 500 authors with 10 million looks between them.

## The proofs in detail

Each rule below is proved, except where it says otherwise. They share these gaps:

- The proofs trust the server library's store and sign-in. They say nothing of a request that panics, or
  runs out of time or memory, so one that the rules allow can still be refused for that.
- Where a rule says what a reply shows, or that a request is accepted, that's proved of the function that
  the route calls. That the route asks it about the right version, and sends its answer unchanged as JSON,
  is only tested.
- A sentence marked † holds for data that began empty under this build. Nothing checks it on data that an
  older build saved.

**Hidden events**

- Only four routes can reach a run's events, or a whole result: uploading a run, `unblind`, `look` and
  `result`. The two lists of permits can reach a result's counts, and no event. Apart from those, the
  store only checks that none has changed. The compiler checks this of every route, and refuses a call
  of any function that's added to src/hidden.stet. It wouldn't notice that file making a table's field
  public, or giving it out through a trait.
- Those four routes tell nothing of the events but the counts of an approved version's open steps, by run
  and by region. If the events were different in any other way, as in an unopened step, each would send
  the same reply or refusal, and save the same apart from the events themselves (src/blindness.stet). A
  refusal to unblind is the same even if the counts would differ.
- `unblind` and `look` are proved to send that reply or refusal unchanged. For uploading and `result`
  that's only tested, by comparing the replies of two servers whose events differ. Another test shows
  that repeating an upload's idempotency key confirms no guess.
- A permit tells nothing of the events but the counts that its reader has seen. That's proved of one
  permit, and only tested of a whole page.
- An unblinding reads as many runs as it names. Nothing else covers timing, or how full the server is.

**Approval**

- No route can skip a stage. Approval comes after a review whose verdict was `pass`, after the closing
  time that the review set, and with no objection standing. Whoever reviews or approves is at that time a
  reviewer for the plan's working group, and not one of its authors. That the period's length is
  `COMMENT_PERIOD` is only tested.
- Steps open one at a time, and only in a plan's latest version. A step after the first opens only once
  it's cleared, by a reviewer for the group who isn't an author, and is on record for every earlier step.
- Regions are accepted just if their names are distinct, no step is skipped, and no valid event could be
  in two. That a plan, a revision and a trial each get this check is only tested, as are a trial's counts.
- Only an author who is still a member can revise a plan or invite someone, and joining takes a
  member's invitation. That a version is saved with the cuts, regions and runs that were sent is only
  tested.
- A member's objection to the latest version is accepted, and recorded as theirs, if they have a comment
  to spare and the period was still open when it arrived. One that arrives later is refused. An approval
  first waits for the comments that arrived before it. That an objection is given the right time, and that
  this wait lasts until it's saved, is only tested.
- An objection stands, and holds up approval, until a comment settles it.† Only the objector or a reviewer
  can do that.
- Submitting, reviewing, approving, clearing and unblinding are accepted whenever the rules allow them.
  So is looking.† For unblinding, they have to allow the same step both as it's counted and as it's saved.

**Results and permits**

- A run is saved with the events that were uploaded for it. An opening counts exactly the events of
  each approved run that pass every cut and are in one of its step's regions, if there are any. So it
  counts none twice, and none from the practice sample. Each region's count is exact too. It counts before
  it saves. The count that it saves is proved to come from data that the store gave it, and to stay exact
  through every later change. That the store then gives the write that same data, or a later state of it,
  is only tested.
- A result has the regions of just the steps that its caller is on record for, in the version's order.
  Each run's count is the sum of just those steps, and the total is the sum of the runs' counts. That it
  equals the sum of the regions' is only tested.
- Upgrading a result that kept its events gives it the same runs and counts. That an older build's data
  opens, with the same results, labels, looks and permits, and with counts in its lists, is only tested.
- A route gets a result only for its own caller, and only if they're on record as having seen it.
  An opening puts just the authors who are members on record, for just its step. A look puts just its
  caller there, for just the open steps of the version that it names. No other route records a look.
- A plan's permits are drawn from exactly its approved versions, and a run's from exactly the approved
  versions that name it.† Each has the right approver, times and status, and in a plan's list the right
  runs.† It says `opened` just if there's a result.† Each of its steps has the right status, reviewer and
  times.† That the handlers send all of these, each on one page, is only tested.
- A permit has a count and a label just if the member who reads it would be given its result, and they're
  that result's. Neither appears without the other. The compiler checks that reading a list saves nothing.
  That a plan's list asks for the total, and a run's for its own run, is only tested.
- Runs, a version's selection, regions and runs, comments, clearances, and an open step's counts never
  change, and nor does a released region's label. A version's history only gains the stage that was just
  reached. No plan loses an author or its label, and no look is forgotten. These rules, the order of
  stages and steps, and who may clear a step or settle an objection are also checked on every write.

**The label**

- Any route that writes, revises, joins, submits or unblinds a plan labels it if its unopened steps could
  select an event that an author has seen. That includes any event that was really counted for them.
  Nothing is compared between those moments, so a later look earns the label only at the next of them.
- No route releases a region, or a result without regions, unlabeled if one of its authors had seen
  anything that could share an event with it.† Earlier builds did, and those results stay as they were.
- No route labels a plan for any other reason, so a new label says nothing about hidden events. One that
  the first build gave still can.
- A version shows the label just if it or an earlier one earned it, and so does a result without regions.
  A plan shows it if any version did.† No version loses it, and none gains it once it's `unblinded`.†
- A region shows the label just if its version had it when it opened,† and a result just if one of its
  regions does.

Also only tested: that other valid requests succeed, the limits other than on a person's versions, who
may read and comment, which bodies and queries are refused, that large openings and comparisons finish in
time, what a repeated idempotency key gets, and what happens in a race, a crash or a power loss.
Four tests compare counts, steps, labels and permits with plain models.

`stet test` leaves out the scripts in slow/, which try the largest sizes. Run each like this:

    stet build
    PROGRAM=tmp/main DATA=$(mktemp -d) PORT=8099 URL=http://127.0.0.1:8099 stet run slow/full_runs.stet
