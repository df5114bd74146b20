// Running an approved selection on the hidden events, and giving out the counts. The three routes
// that do so only call an `answer_` function, which blindness.stet covers. Put any new logic there.
import cores
import error
import json { Json }
import server/http { Attempt, Created, Reply, Request, Response, SignedIn }
import server/rules
import server/saved_state { Database, Tx }
import server/slots
import server/store
import server/verbs { Verbs }
import ./access
import ./consistency
import ./hidden { Recordings }
import ./labeling
import ./no_input { NoInput }
import ./paging { Listing, Wanted }
import ./plan { Version, VersionKey, VersionNumber }
import ./result_view { ResultView }
import ./results { Results }
import ./state { database, Person, State }
import ./unsaved_count { UnsavedCount }
import ./vault { Counted, Vault }

pub fn add_routes(edit router: http.Router<Text>) {
  router.write("POST /plans/:id/versions/:number/look", post_look)
  router.read("GET /plans/:id/versions/:number/result", show_result)
  router.read("GET /people/:name/looks", list_looks)
}

pub fn add_unhurried_routes(edit router: http.Router<Text>) {
  router.write("POST /plans/:id/versions/:number/unblind", post_unblinding)
}

// The two routes that write send just what their `answer_` function returned or failed with. These
// say that nothing is added after the write, and its closure's claims say so of the rest.
spec fn is_reply_of_write(reply: Response) -> Bool {
  last Database<State>.write returned written and identical(written, reply)
}

spec fn is_failure_of_write(refusal: error.Error) -> Bool {
  any Database<State>.write failed same { identical(same, refusal) }
}

fn post_unblinding(
  caller: SignedIn<Text>,
  request: Request,
  id: Str,
  number: VersionNumber,
  _: NoInput,
) -> Response {
  claim if succeeds { is_reply_of_write(result) }
  claim if fails error.Error(refusal) { is_failure_of_write(refusal) }

  // Counting can take many seconds, and every other writer would wait if the write did it. Even a
  // refusal goes on to the write, where a repeated idempotency key gets its first reply.
  counting = count_first(request, (id, number), caller.id)
  database.write(request, caller, (state, tx) => {
    claim if succeeds { has_seen_a_step(state, (id, number), caller) }
    claim if succeeds {
      state.versions.row((id, number)) is some(version)
        and state.results.looks.row((tx.user_id, id, number, version.open_steps())) is not none
    }

    claim if succeeds { labeling.records_only_team(old state, state, (id, number)) }
    claim if succeeds {
      last answer_unblinding returned reply and identical(reply, result)
    }

    claim if fails refusal {
      any answer_unblinding failed same { identical(same, refusal) }
    }

    answer_unblinding(edit state, tx, caller, (id, number), counting)
  })
}

// Counts take turns, and leave a core for other reads. The server would drop a request if too many
// were waiting for one.
fn count_first(request: Request, key: VersionKey, by: Str) -> Attempt<UnsavedCount> {
  // This comes before the wait, or the request could open a step that's cleared after it was sent.
  on_arrival = database.state()
  made = slots.run_when_free("counting", () => max(cores.count() - 1, 1), forever, () => {
    saved_state.read(request, on_arrival, state => count_next_step(state, key, by))
  }) catch refusal {
    return :refused(refusal)
  }

  :passed(made else return :refused(error.unavailable()))
}

// Whether `by` is an author of this latest version, and its next step is cleared.
pub spec fn may_unblind(state: State, key: VersionKey, by: Str) -> Bool {
  version = state.versions.row(key) else return false
  access.may_act_as_author(state, key.0, by)
    and (state.is_latest_at(key, :approved) or state.is_latest_at(key, :partly_unblinded))
    and version.open_steps() <= version.clearances.size
}

// Returns the version, if `by` may open its next step.
fn check_may_unblind(state: State, key: VersionKey, by: Str) -> Version {
  _ = access.as_author(state, key.0, by)
  is_under_way = state.version(key).stage is :partly_unblinded
  version = state.latest_at(key, if is_under_way { :partly_unblinded } else { :approved })
  next = version.open_steps() + 1
  if next > version.cleared_steps() {
    fail error.conflict("a reviewer has to clear step {next} first", code: "not_cleared")
  }

  version
}

pub fn count_next_step(state: State, key: VersionKey, by: Str) -> UnsavedCount {
  // Hidden events are read only for an approved version, with its own proposal, and for its next
  // step.
  claim before Vault.open(_, proposal, step) {
    may_unblind(state, key, by)
      and state.versions.row(key) is some(approved)
      and approved.proposal == proposal
      and step == approved.open_steps() + 1
  }

  claim succeeds == may_unblind(state, key, by)
  claim if succeeds {
    result.is_from(state) and is_of_next_step(result, state, key)
  }

  version = check_may_unblind(state, key, by)
  UnsavedCount(state.vault, version.proposal, (key.0, key.1, version.open_steps() + 1))
}

spec fn is_of_next_step(made: UnsavedCount, state: State, key: VersionKey) -> Bool {
  made.key.0 == key.0 and made.key.1 == key.1 and made.key.2 == labeling.open_steps(state, key) + 1
}

// Whether `by` may still open the step that was counted.
spec fn may_release(
  state: State,
  key: VersionKey,
  by: Str,
  counting: Attempt<UnsavedCount>,
) -> Bool {
  may_unblind(state, key, by) and counting is :passed(made) and is_of_next_step(made, state, key)
}

pub fn answer_unblinding(
  edit state: State,
  tx: Tx,
  caller: SignedIn<Text>,
  key: VersionKey,
  counting: Attempt<UnsavedCount>,
) -> Response {
  // A refusal saves no look, so one that hung on a count would give it away off the record.
  claim if tx.user_id == caller.id { succeeds == may_release(old state, key, caller.id, counting) }
  claim if succeeds { result.status == 201 }
  claim if succeeds { labeling.records_only_team(old state, state, key) }

  // Other writers wait for this, and the store drops a write that keeps them for 10 seconds. So its
  // time mustn't grow with the events.
  claim never uses Recordings.expose

  unblind(edit state, key, counting, tx.user_id, tx.now)
  Created(result_for(state, key, caller)).respond()
}

// Opens the version's next step. Other writes may have come since it was counted, so this checks
// everything again.
pub fn unblind(
  edit state: State,
  key: VersionKey,
  counting: Attempt<UnsavedCount>,
  by: Str,
  now: Moment,
) {
  claim succeeds == may_release(old state, key, by, counting)
  claim if fails { identical(state, old state) }

  // The step counts just the detector's events that it holds.
  spec opened = labeling.open_steps(old state, key) + 1
  claim if succeeds and counting is :passed(made) and made.is_from(old state) {
    (old state).versions.row(key) is some(approved)
      and state.results.counted_by((key.0, key.1, opened)) is some(counted)
      and (old state).vault.yields_exactly(approved.proposal, opened, counted)
      and consistency.is_rightly_counted(state, (key.0, key.1, opened))
  }

  // Just the authors who are members go on record.
  claim if succeeds { labeling.records_only_team(old state, state, key) }
  claim if succeeds {
    state.plans.row(key.0) is some(team) and every author in team.authors {
      if access.is_member(state, author) {
        state.results.looks.row((author, key.0, key.1, opened)) is not none
      }
    }
  }

  claim if succeeds { labeling.is_rightly_labeled(old state, state, key.0) }

  var version = check_may_unblind(state, key, by)
  next = version.open_steps() + 1
  made = match counting {
    :passed(found) => found
    :refused(refusal) => fail refusal
  }

  // Another request opened the step that was counted. This one mustn't open the step after it.
  if made.key != (key.0, key.1, next) {
    fail error.conflict("step {next} wasn't cleared when you asked", code: "not_cleared")
  }

  proof unsaved_count.still_holds(made, state)

  // The authors may have seen more since they submitted it, and chosen it for that. This comes
  // before their new looks, so that its own result doesn't count against it.
  labeling.compare_with_seen(edit state, key.0)

  version.open_next_step(state.plan(key.0).is_changed_after_looking(key.1), by, now)
  state.versions.put(key, version)
  state.results.release((key.0, key.1, next), made.expose())

  // A team talks, so what one of them sees, they all have. That leaves out anyone who has left.
  present = members_among(state.people, state.plan(key.0).authors)
  state.results.record_looks(present.map(author => (author, key.0, key.1, next)), now)
}

// This is given just the people, so that blindness.stet's proofs know that it reads no event.
fn members_among(people: store.Table<Text, Person>, ids: [Text]) -> List<Text> {
  claim every id: Text {
    result.has(id) == (ids.has(id) and people.row(id)?.is_active == true)
  }

  ids.filter(id => people.get(id) is some(person) and person.is_active)
}

// Anyone in the collaboration may see a result, at the price of going on record.
fn post_look(
  caller: SignedIn<Text>,
  request: Request,
  id: Str,
  number: VersionNumber,
  _: NoInput,
) -> Response {
  claim if succeeds { is_reply_of_write(result) }
  claim if fails error.Error(refusal) { is_failure_of_write(refusal) }

  // A second look changes nothing, and keeping its long reply for each key would fill memory.
  actor = rules.caller(caller).ignore_idempotency_key()
  database.write(request, actor, (state, tx) => {
    claim if succeeds { has_seen_a_step(state, (id, number), caller) }
    claim if succeeds { has_seen_open_steps(state, (id, number), tx.user_id) }
    claim if succeeds {
      labeling.records_only_own_look(old state, state, (id, number), tx.user_id)
    }

    claim if succeeds { last answer_look returned reply and identical(reply, result) }
    claim if fails refusal {
      any answer_look failed same { identical(same, refusal) }
    }

    answer_look(edit state, tx, caller, (id, number))
  })
}

spec fn has_seen_open_steps(state: State, key: VersionKey, by: Text) -> Bool {
  every i in 0..labeling.open_steps(state, key) {
    state.results.looks.row((by, key.0, key.1, i + 1)) is not none
  }
}

pub fn answer_look(edit state: State, tx: Tx, caller: SignedIn<Text>, key: VersionKey) -> Response {
  claim if consistency.holds(old state) and tx.user_id == caller.id {
    succeeds
      == (access.is_member(state, caller.id)
        and state.versions.row(key)?.stage is some(:partly_unblinded | :unblinded))
  }

  claim if succeeds { result.status == 200 }
  claim if succeeds { has_seen_open_steps(state, key, tx.user_id) }

  // So no refusal, which saves no look, can tell a count.
  claim before Results.counts_for { access.is_member(old state, tx.user_id) }

  access.permit_collaborator(state, tx.user_id)
  open_steps = check_is_open(state, key)
  state.results.record_looks(
    List.filled_by(open_steps, i => (tx.user_id, key.0, key.1, i + 1)),
    tx.now,
  )
  http.json_of(200, result_for(state, key, caller))
}

fn show_result(
  caller: SignedIn<Text>,
  request: Request,
  id: Str,
  number: VersionNumber,
) -> ResultView {
  database.read(request, state => answer_result(state, caller, (id, number)))
}

pub fn answer_result(state: State, caller: SignedIn<Text>, key: VersionKey) -> ResultView {
  access.permit_collaborator(state, caller.id)
  _ = check_is_open(state, key)
  result_for(state, key, caller)
}

// Returns how many of its steps are open.
fn check_is_open(state: State, key: VersionKey) -> Size {
  open_steps = state.version(key).open_steps()
  if open_steps == 0 {
    fail error.conflict("this version hasn't been unblinded", code: "still_blind")
  }

  open_steps
}

pub spec fn has_seen_a_step(state: State, key: VersionKey, caller: SignedIn<Text>) -> Bool {
  any i in 0..labeling.open_steps(state, key) {
    state.results.counts_seen(caller, key, i + 1) is not none
  }
}

fn result_for(state: State, key: VersionKey, caller: SignedIn<Text>) -> ResultView {
  claim succeeds == (has_seen_a_step(state, key, caller) and state.plans.row(key.0) is not none)
  claim if succeeds { result.plan == key.0 and result.version == key.1 }
  claim if succeeds and state.versions.row(key) is some(stored) {
    result.shows(
      stored,
      labeling.is_labeled(state, key),
      seen_counts(state.results, key, stored, caller),
    )
  }

  version = state.version(key)
  seen = seen_counts(state.results, key, version, caller)
  if seen.all(counted => counted is none) {
    fail error.forbidden("ask to look at this result, which is recorded", code: "not_looked")
  }

  result_view.of(key, version, state.plan(key.0).is_changed_after_looking(key.1), seen)
}

// Each open step's counts, or none if the caller isn't on record for it.
pub fn seen_counts(
  results: Results,
  key: VersionKey,
  version: Version,
  caller: SignedIn<Text>,
) -> List<Counted?> {
  claim result.size == version.open_steps()
  claim every i, counts in result { identical(counts, results.counts_seen(caller, key, i + 1)) }

  List.filled_by(version.open_steps(), i => results.counts_for(caller, key, i + 1))
}

data LookView is Json { plan: Text, version: Int, step: Int?, at: Moment }

fn list_looks(
  caller: SignedIn<Text>,
  request: Request,
  name: Str,
  wanted: Wanted,
) -> Listing<LookView> {
  member = database.members().by_name(name)
  database.read(request, state => {
    access.permit_reading(state, caller)
    rows = state.results.looks.all().under(error.found(member).id)
    paging.listing(rows.page(wanted.from, wanted.limit, ((_, id, version, step), at) => {
      is_whole = state.versions.read((id, version), row => row.proposal.regions.is_empty())
        else panic("a look is only recorded at a version, and none is ever removed")
      LookView { plan: id, version, step: if is_whole { none } else { step }, at }
    }))
  })
}
