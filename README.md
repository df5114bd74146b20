# Neutrino Data Unblinding

An HTTP service that approves physicists' analysis plans before they see the real data, and records
exactly which detector runs each plan has been allowed to open. Each version of a plan goes through
these stages, and a revision starts again as a draft:

    draft -> in_review -> in_comment -> approved -> unblinded
                 \-> rejected

A plan, even a brand-new one, is labeled `changed_after_looking` if it **could** select an event that
an author has seen. That means that it shares a run with a result that they're on record as having
seen, and some valid event could pass both selections. What the run really holds makes no difference,
so the label can show before approval. Cuts that only touch, such as `below` 1000 and `at_least` 1000,
share no event.

Every version, even a first one, is compared once more as it's unblinded, with what its authors had
seen before then. So of two approved plans that could share an event, an analyst gets only the first
that they unblind without the label. **That labels some plans that were honestly frozen,** since the
service can't tell whether one count led to the choice to unblind another.

## Running it

    stet build
    ADMIN_NAME=keeper ADMIN_PASSWORD='a long secret' COMMENT_PERIOD=2s tmp/main

`COMMENT_PERIOD` is from a second to a year, and is `14d` if it isn't set. `HOST` and `PORT` say where
to listen (127.0.0.1:8080), and `DATA` is the folder for the data (`data`). That folder holds the hidden
events unencrypted, so keep analysts away from it and from its backups.

Data from an older build is upgraded as it's opened. A build whose results kept copies of their events
can't open it after that, so take a backup first.

In another shell, this takes one plan from start to finish:

```sh
url=http://127.0.0.1:8080
field() { sed "s/.*\"$1\":\"\([^\"]*\)\".*/\1/"; }
token() { curl -s $url/$1 --json "{\"name\":\"$2\",\"password\":\"a long secret\"}" | field token; }
call() { curl -s -w '\n' -X $2 $url$3 -H "Authorization: Bearer $1" ${4:+--json "$4"}; }
keeper=$(token login keeper) ann=$(token join ann) rae=$(token join rae)

call $keeper PUT /people/ann '{"reviews":[]}'
call $keeper PUT /people/rae '{"reviews":["diffuse"]}'
events='[{"energy_gev":2500,"zenith_deg":131.5,"charge_pe":410,"track_score":0.93}]'
call $keeper PUT /practice '{"source":"simulation","events":'$events'}'
call $keeper PUT /runs/1 '{"source":"detector","events":'$events'}'

cuts='"selection":{"energy_gev":{"at_least":1000},"zenith_deg":{"at_least":90,"below":170}}'
call $ann POST /practice/trials "{$cuts}"
draft='"description":"Upgoing tracks","runs":[1],'$cuts
plan=/plans/$(call $ann POST /plans '{"title":"Flux","group":"diffuse",'"$draft}" | field plan)
call $ann POST $plan/versions/1/submit
call $rae POST $plan/versions/1/review '{"verdict":"pass","remarks":"Sound"}'
sleep 2
call $rae POST $plan/versions/1/approve
call $ann POST $plan/versions/1/unblind       # "total":1
call $ann POST $plan/versions "{$draft}"      # "changed_after_looking":true
```

## Routes

Bodies are JSON, and a refusal is `{"error": CODE, "message": …}`. A list takes `?limit=` and `?from=`,
and returns `{items, next}`. A write about plans or data that repeats an `Idempotency-Key` header gets
the first reply. Uploading a run, inviting and looking ignore that header, and are safe to repeat.
`V` stands for `/plans/:id/versions/:number`.

| Route | Who | What |
|-|-|-|
| `POST /join`, `/login` | anyone | `{name, password}`, for a bearer `token` |
| `POST /logout`, `/password` | signed in | The second takes `{password, new_password}` |
| `PUT`, `DELETE /people/:name` | admin | Admits someone, with the working groups they review for (`{reviews}`), or dismisses them |
| `PUT /practice`, `/runs/:run` | admin | `{source, events}`. The practice sample can be replaced, and a run can't |
| `GET /people`, `/runs`, `/practice`, `/plans`, `/plans/:id`, `V`, `V/comments` | member, admin | Shows them, but nothing of a run's events |
| `POST /practice/trials` | member, admin | Counts what `{selection}` picks from the practice sample |
| `POST /plans` | member | `{title, group, description, selection, runs}` |
| `POST /plans/:id/versions` | author | Revises it, with `{description, selection, runs}` |
| `PUT`, `DELETE /plans/:id/invitations/:name` | author | Invites a co-author, or withdraws that |
| `POST /plans/:id/authors` | invited | Joins the plan |
| `POST V/submit` | author | Sends a draft for review |
| `POST V/review` | reviewer | `{verdict, remarks}`. `pass` starts the comment period, and `reject` ends the version |
| `POST V/comments` | member | `{text, is_objection}` |
| `POST V/comments/:objection/settle` | objector, reviewer | Withdraws or overrules it, with `{text}` |
| `POST V/approve` | reviewer | Once the period is over, and no objection stands |
| `POST V/unblind` | author | Runs the selection, and returns the count for each run and the total |
| `POST V/look` | member | Returns that result, and records that they've seen it |
| `GET V/result` | member on record | Returns it again |
| `GET /plans/:id/permits`, `/runs/:run/permits` | member, admin | Which version was allowed to open which runs, by whom, and whether it did |
| `GET /people/:name/looks` | member, admin | The results that someone has seen |

An event has the four values in the example, each with up to four decimal places. A selection may cut
on any of them, by `at_least`, `below` or both.

A run has up to 10,000 events, and a plan up to 10,000 runs. A version may select all of them. Events
are kept in memory. With 10,000 full runs, the server took 3.3 GB and restarted in 5 seconds.
Unblinding them all took 0.3 seconds, during which other writes wait, and it's stopped after 10. One
member's versions can take up to 900 MB more. The gate leaves out the script that fills every run:

    stet build
    PROGRAM=tmp/main DATA=$(mktemp -d) PORT=8099 URL=http://127.0.0.1:8099 stet run slow/full_runs.stet

## Limits that are by design

- A comment period runs by the calendar, even while the service is down, so an outage can use up the
  time to object. Members can still post remarks after it, and a reviewer can hold back approval.
- The admin can't reset a password or remove another admin, since whoever knows the events mustn't be
  able to act as a member. Someone who loses their password needs a new account, which has no record
  of what they've seen.

## What's proved, and what's only tested

The proofs trust the server library's store and sign-in, and say nothing of a request that panics, or
runs out of time or memory. One about a reply's fields stops before they're written as JSON, which is
only tested. Those marked † start from an empty store, and show that every change keeps them true.
Nothing checks them on data that an older build saved.

**Hidden events**

- Only four routes can reach a run's events, or a result's counts: uploading a run, `unblind`,
  `look` and `result`. Apart from those, the store only checks that none has changed. The compiler
  checks this of every route, and refuses a call of any function that's added to src/hidden.stet. It
  wouldn't notice that file making a table's field public, or giving it out through a trait.
- Those four tell nothing of them but an approved version's counts. src/blindness.stet proves that in
  two worlds whose events differ in any other way, each sends the same reply or refusal, and saves the
  same in every other table. A refusal to unblind is the same even if the counts would differ.
- That proof starts at the one function that each handler calls. `unblind` and `look` are proved to
  pass on just what that function returned or failed with, through the store's write. For the other
  two handlers that's only tested, by comparing the whole server's replies on every route in two such
  worlds. Another test shows that repeating an upload's idempotency key confirms no guess.
- An unblinding reads as many runs as it names. Its time still tells roughly how large the runs are.
  Nothing else covers timing, or how full the server is.

**Approval**

- No route can skip a step. Approval comes after a review whose verdict was `pass`, after the closing
  time that the review set, and with no objection standing. Each is by someone who then reviews for the
  plan's working group, and isn't one of its authors. That the period's length is `COMMENT_PERIOD` is
  only tested.
- Only an author who is still a member can revise a plan or invite someone, and joining takes a
  member's invitation. That a version is saved with the cuts and runs that were sent is only tested.
- A member's objection to the latest version is accepted while its period is open, if they have a
  comment to spare, and is recorded as theirs. It stands, and holds up approval, until a comment
  settles it.† Only they or a reviewer can do that.
- Submitting, reviewing, approving, unblinding and looking† are accepted whenever the rules allow them.

**Results and permits**

- A run is saved with the events that were uploaded for it. A result counts exactly the events of each
  approved run that pass every cut, so none from the practice sample. Its total is the sum of the
  counts.
- Upgrading a result that kept its events gives it the same runs and counts. That an older build's data
  opens, with the same results, labels, looks and permits, is only tested.
- A route gets a result only for its own caller, and only if they're on record as having seen it.
  Unblinding puts every author on record. Nobody else is put there, except by their own request.
- A plan's permits are drawn from exactly its approved versions, and a run's from exactly the approved
  versions that name it. Each has the right approver, times and status, and in a plan's list the right
  runs. It says `opened` just if there's a result.† That the handlers send all of these, each on one
  page, is only tested.
- Runs, a version's selection and runs, comments and results never change. A version's history only
  gains the step that was just taken. No plan loses an author or its label, and no look is forgotten.
  These rules, the order of the steps and who may settle an objection are also checked on every write.

**The label**

- Any route that writes, revises, joins, submits or unblinds a plan labels it if it could select an
  event that an author has seen. That includes any plan that selects an event that was really counted
  for them.
- No route releases a result unlabeled if one of its authors had seen a result that could share an
  event with it.† Earlier builds did, and those results stay as they were.
- No route labels a plan for any other reason, so a new label says nothing about hidden events.
- A version and its result show the label just if that version or an earlier one earned it. A plan
  shows it if any version did.† No version loses it, and no released result gains it.†

Also only tested: that other valid requests succeed, the limits other than on a person's versions, who
may read and comment, what a repeated idempotency key gets, and what happens in a race, a crash or a
power loss. Three tests compare counts, labels and permits with plain models. Nothing can know what
people tell each other outside the service.
