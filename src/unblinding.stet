// Opening a version's next step. The route has counting.stet count the step, and then its write
// only calls `answer_unblinding`. blindness.stet covers both halves, so put any new logic in one of
// them.
import error
import server/http { Attempt, Created, Reply, Request, Response, SignedIn }
import server/saved_state { Database, Tx }
import server/store
import server/verbs { Verbs }
import ./access
import ./blindness { is_failure_of_write, is_reply_of_write }
import ./consistency
import ./counting { count_first, is_of_next_step }
import ./hidden { Recordings }
import ./keys { VersionKey, look_key, plan_of, step_key }
import ./labeling
import ./looks
import ./no_input { NoInput }
import ./plan { Version, VersionNumber }
import ./result_reading { has_seen_a_step, result_for }
import ./state { database, Person, State }
import ./unsaved_count { UnsavedCount }

pub fn add_unhurried_routes(edit router: http.Router<Text>) {
  router.write("POST /plans/:id/versions/:number/unblind", post_unblinding)
}

fn post_unblinding(
  caller: SignedIn<Text>,
  request: Request,
  id: Str,
  number: VersionNumber,
  _: NoInput,
) -> Response {
  claim if succeeds { is_reply_of_write(result) }
  claim if fails error.Error(refusal) { is_failure_of_write(refusal) }

  // What the write saves was counted on a state that the store gave. `State.rules` proves that the
  // count then holds of every later state, and `unblind` that it saves exact counts if so.
  claim before answer_unblinding(_, _, _, _, handed) {
    if handed is :passed(made) {
      any Database<State>.state returned saved { made.is_from(saved) }
    }
  }

  // Even a refusal goes on to the write, where a repeated idempotency key gets its first reply.
  attempt = count_first(request, database.state(), (id, number), caller.id)
  database.write(request, caller, (state, tx) => {
    claim if succeeds { has_seen_a_step(state, (id, number), caller) }
    claim if succeeds {
      state.versions.row((id, number)) is some(version)
        and state.results.looks.row((tx.user_id, id, number, version.open_steps())) is not none
    }

    claim if succeeds and attempt is :passed(made) and made.is_from(old state) {
      consistency.is_rightly_counted(state, (id, number, (old state).open_steps((id, number)) + 1))
    }

    claim if succeeds { looks.records_only_team(old state, state, (id, number)) }
    claim if succeeds {
      last answer_unblinding returned reply and identical(reply, result)
    }

    claim if fails refusal {
      any answer_unblinding failed same { identical(same, refusal) }
    }

    answer_unblinding(edit state, tx, caller, (id, number), attempt)
  })
}

// Whether `by` is an author of this latest version, and its next step is cleared.
pub spec fn may_unblind(state: State, key: VersionKey, by: Str) -> Bool {
  (id, _) = key
  version = state.versions.row(key) else return false
  access.may_act_as_author(state, id, by)
    and (state.is_latest_at(key, :approved) or state.is_latest_at(key, :partly_unblinded))
    and version.open_steps() <= version.clearances.size
}

// Returns the version, if `by` may open its next step.
pub fn check_may_unblind(state: State, key: VersionKey, by: Str) -> Version {
  _ = access.as_author(state, plan_of(key), by)
  is_under_way = state.version(key).stage is :partly_unblinded
  version = state.latest_at(key, if is_under_way { :partly_unblinded } else { :approved })
  next = version.open_steps() + 1
  if next > version.cleared_steps() {
    fail error.conflict("a reviewer has to clear step {next} first", code: "not_cleared")
  }

  version
}

// Whether `by` may still open the step that was counted.
spec fn may_release(
  state: State,
  key: VersionKey,
  by: Str,
  attempt: Attempt<UnsavedCount>,
) -> Bool {
  may_unblind(state, key, by) and attempt is :passed(made) and is_of_next_step(made, state, key)
}

pub fn answer_unblinding(
  edit state: State,
  tx: Tx,
  caller: SignedIn<Text>,
  key: VersionKey,
  attempt: Attempt<UnsavedCount>,
) -> Response {
  // A refusal saves no look, so one that hung on a count would give it away off the record.
  claim if tx.user_id == caller.id { succeeds == may_release(old state, key, caller.id, attempt) }
  claim if succeeds { result.status == 201 }
  claim if succeeds { looks.records_only_team(old state, state, key) }

  // Other writers wait for this, and the store drops a write that keeps them for 10 seconds. So its
  // time mustn't grow with the events.
  claim never uses Recordings.expose

  unblind(edit state, key, attempt, tx.user_id, tx.now)
  Created(result_for(state, key, caller)).respond()
}

// Opens the version's next step. Other writes may have come since it was counted, so this checks
// everything again.
pub fn unblind(
  edit state: State,
  key: VersionKey,
  attempt: Attempt<UnsavedCount>,
  by: Str,
  now: Moment,
) {
  claim succeeds == may_release(old state, key, by, attempt)
  claim if fails { identical(state, old state) }

  // The step counts just the detector's events that it holds.
  spec opened = (old state).open_steps(key) + 1
  claim if succeeds and attempt is :passed(made) and made.is_from(old state) {
    (old state).versions.row(key) is some(approved)
      and state.results.counted_by(step_key(key, opened)) is some(counted)
      and (old state).vault.yields_exactly(approved.proposal, opened, counted)
      and consistency.is_rightly_counted(state, step_key(key, opened))
  }

  // Just the authors who are members go on record.
  claim if succeeds { looks.records_only_team(old state, state, key) }
  claim if succeeds {
    state.plans.row(plan_of(key)) is some(team) and every author in team.authors {
      if access.is_member(state, author) {
        state.results.looks.row(look_key(author, key, opened)) is not none
      }
    }
  }

  claim if succeeds { labeling.is_rightly_labeled(old state, state, plan_of(key)) }

  var version = check_may_unblind(state, key, by)
  next = version.open_steps() + 1
  made = match attempt {
    :passed(found) => found
    :refused(refusal) => fail refusal
  }

  // Another request opened the step that was counted. This one mustn't open the step after it.
  if made.version != key or made.step != next {
    fail error.conflict("step {next} wasn't cleared when you asked", code: "not_cleared")
  }

  proof unsaved_count.still_holds(made, state)

  // The authors may have seen more since they submitted it, and chosen it for that. This comes
  // before their new looks, so that its own result doesn't count against it.
  labeling.compare_with_seen(edit state, plan_of(key))

  version.open_next_step(state.is_changed_after_looking(key), by, now)
  state.versions.put(key, version)
  state.results.release(step_key(key, next), made.expose())

  // A team talks, so what one of them sees, they all have. That leaves out anyone who has left.
  present = members_among(state.people, state.plan(plan_of(key)).authors)
  state.results.record_looks(present.map(author => look_key(author, key, next)), now)
}

// This is given just the people, so that blindness.stet's proofs know that it reads no event.
fn members_among(people: store.Table<Text, Person>, ids: [Text]) -> List<Text> {
  claim every id: Text {
    result.has(id) == (ids.has(id) and people.row(id)?.is_active == true)
  }

  ids.filter(id => people.get(id) is some(person) and person.is_active)
}
