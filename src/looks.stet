// The record of who has seen which step: taking a look, listing someone's looks, and what a change
// may add to it. `post_look` only calls `answer_look`, which blindness.stet covers, so put any new
// logic there.
import error
import json { Json }
import server/http { Request, Response, SignedIn }
import server/rules
import server/saved_state { Tx }
import server/verbs { Verbs }
import ./access
import ./blindness { is_failure_of_write, is_reply_of_write }
import ./consistency
import ./keys { LookKey, VersionKey, look_key }
import ./no_input { NoInput }
import ./paging { Listing, Wanted }
import ./plan { VersionNumber }
import ./result_reading { check_is_open, has_seen_a_step, result_for }
import ./results { Results }
import ./state { database, State }

pub fn add_routes(edit router: http.Router<Text>) {
  router.write("POST /plans/:id/versions/:number/look", post_look)
  router.read("GET /people/:name/looks", list_looks)
}

// Anyone in the collaboration may see a result, at the price of going on record.
fn post_look(
  caller: SignedIn<Text>,
  request: Request,
  id: Str,
  number: VersionNumber,
  _: NoInput,
) -> Response {
  claim if succeeds { is_reply_of_write(result) }
  claim if fails error.Error(refusal) { is_failure_of_write(refusal) }

  // A second look changes nothing, and keeping its long reply for each key would fill memory.
  actor = rules.caller(caller).ignore_idempotency_key()
  database.write(request, actor, (state, tx) => {
    claim if succeeds { has_seen_a_step(state, (id, number), caller) }
    claim if succeeds { has_seen_open_steps(state, (id, number), tx.user_id) }
    claim if succeeds {
      records_only_own_look(old state, state, (id, number), tx.user_id)
    }

    claim if succeeds { last answer_look returned reply and identical(reply, result) }
    claim if fails refusal {
      any answer_look failed same { identical(same, refusal) }
    }

    answer_look(edit state, tx, caller, (id, number))
  })
}

spec fn has_seen_open_steps(state: State, key: VersionKey, by: Text) -> Bool {
  (id, number) = key
  every i in 0..state.open_steps(key) {
    state.results.looks.row((by, id, number, i + 1)) is not none
  }
}

pub fn answer_look(edit state: State, tx: Tx, caller: SignedIn<Text>, key: VersionKey) -> Response {
  claim if consistency.holds(old state) and tx.user_id == caller.id {
    succeeds
      == (access.is_member(state, caller.id)
        and state.versions.row(key)?.stage is some(:partly_unblinded | :unblinded))
  }

  claim if succeeds { result.status == 200 }
  claim if succeeds { has_seen_open_steps(state, key, tx.user_id) }

  // So no refusal, which saves no look, can tell a count.
  claim before Results.counts_for { access.is_member(old state, tx.user_id) }

  access.permit_collaborator(state, tx.user_id)
  open_steps = check_is_open(state, key)
  state.results.record_looks(
    List.filled_by(open_steps, i => look_key(tx.user_id, key, i + 1)),
    tx.now,
  )
  http.json_of(200, result_for(state, key, caller))
}

data LookView is Json { plan: Text, version: Int, step: Int?, at: Moment }

fn list_looks(
  caller: SignedIn<Text>,
  request: Request,
  name: Str,
  wanted: Wanted,
) -> Listing<LookView> {
  member = database.members().by_name(name)
  database.read(request, state => {
    access.permit_reading(state, caller)
    rows = state.results.looks.all().under(error.found(member).id)
    paging.listing(rows.page(wanted.from, wanted.limit, ((_, id, version, step), at) => {
      shown = state.versions.read((id, version), row => row.if_has_regions(() => step))
        else panic("a look is only recorded at a version, and none is ever removed")
      LookView { plan: id, version, step: shown, at }
    }))
  })
}

// Whether a change that `by` made left this look alone, or else had reason to record it. A look
// that nobody took would earn a label that isn't deserved.
pub spec fn is_look_kept_or_taken(before: State, after: State, look: LookKey, by: Str) -> Bool {
  if after.results.looks.row(look) == before.results.looks.row(look) { return true }
  (person, id, number, step) = look
  was = before.versions.row((id, number)) else return false
  version = after.versions.row((id, number)) else return false
  is_author = after.plans.row(id) is some(row) and row.authors.has(person)
  before.people.row(person)?.is_active == true
    and 1 <= step <= version.open_steps()
    and (person == by or (is_author and step > was.open_steps()))
}

// Whether the only looks that a change recorded are this person's, at this version.
spec fn records_only_own_look(before: State, after: State, key: VersionKey, by: Str) -> Bool {
  every look: LookKey {
    (person, id, number, _) = look
    after.results.looks.row(look) == before.results.looks.row(look)
      or (person == by and (id, number) == key)
  }
}

// Whether the only looks that a change recorded are at this version's next step, by its authors who
// were members.
pub spec fn records_only_team(before: State, after: State, key: VersionKey) -> Bool {
  every look: LookKey {
    (person, id, number, step) = look
    after.results.looks.row(look) == before.results.looks.row(look)
      or ((id, number) == key
        and access.may_act_as_author(before, id, person)
        and step == before.open_steps(key) + 1)
  }
}
