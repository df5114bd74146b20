// Running an approved selection on the hidden events, and giving out the counts. The three routes
// that do so only call an `answer_` function, which blindness.stet covers. Put any new logic there.
import error
import json { Json }
import server/http { Created, Reply, Request, Response, SignedIn }
import server/rules
import server/saved_state { Database, Tx }
import server/verbs { Verbs }
import ./access
import ./consistency
import ./looking
import ./paging { Listing, Wanted }
import ./plan { VersionKey, VersionNumber }
import ./results { Results, RunCount }
import ./state { database, State }
import ./vault { Vault }

pub fn add_routes(edit router: http.Router<Text>) {
  // On a slow machine, the largest plan can take more than the second that a change usually gets.
  router.with(http.Options { cpu: 10s }, group => {
    group.write("POST /plans/:id/versions/:number/unblind", post_unblinding)
  })

  router.write("POST /plans/:id/versions/:number/look", post_look)
  router.read("GET /plans/:id/versions/:number/result", show_result)
  router.read("GET /people/:name/looks", list_looks)
}

// The two routes that write send just what their `answer_` function returned or failed with. These
// say that nothing is added after the write, and its closure's claims say so of the rest.
spec fn is_reply_of_write(reply: Response) -> Bool {
  last Database<State>.write returned written and identical(written, reply)
}

spec fn is_failure_of_write(refusal: error.Error) -> Bool {
  any Database<State>.write failed same { identical(same, refusal) }
}

fn post_unblinding(
  caller: SignedIn<Text>,
  request: Request,
  id: Str,
  number: VersionNumber,
) -> Response {
  claim if succeeds { is_reply_of_write(result) }
  claim if fails error.Error(refusal) { is_failure_of_write(refusal) }

  database.write(request, caller, (state, tx) => {
    claim if succeeds {
      state.results.looks.row((caller.id, id, number, 1)) is not none
    }

    claim if succeeds {
      last answer_unblinding returned reply and identical(reply, result)
    }

    claim if fails refusal {
      any answer_unblinding failed same { identical(same, refusal) }
    }

    answer_unblinding(edit state, tx, caller, (id, number))
  })
}

spec fn may_unblind(state: State, key: VersionKey, by: Str) -> Bool {
  access.may_act_as_author(state, key.0, by) and state.is_latest_at(key, :approved)
}

pub fn answer_unblinding(
  edit state: State,
  tx: Tx,
  caller: SignedIn<Text>,
  key: VersionKey,
) -> Response {
  // A refusal saves no look, so one that hung on a count would give it away off the record.
  claim if tx.user_id == caller.id { succeeds == may_unblind(old state, key, caller.id) }
  claim if succeeds { result.status == 201 }

  unblind(edit state, key, tx.user_id, tx.now)
  Created(result_for(state, key, caller)).respond()
}

pub fn unblind(edit state: State, key: VersionKey, by: Str, now: Moment) {
  // Hidden events are read only for an approved version, with its own selection and runs.
  claim before Vault.open(_, selection, runs) {
    (old state).versions.row(key) is some(approved)
      and approved.stage is :approved
      and approved.proposal.selection == selection
      and approved.proposal.runs == runs
  }

  // The result counts just the detector's events that this version selects.
  claim if succeeds {
    (old state).versions.row(key) is some(approved)
      and state.results.counted_by((key.0, key.1, 1)) is some(counted)
      and (old state).vault.yields(approved.proposal.selection, approved.proposal.runs, counted)
  }

  claim if succeeds {
    state.plans.row(key.0) is some(team) and every author in team.authors {
      state.results.looks.row((author, key.0, key.1, 1)) is not none
    }
  }

  claim if succeeds { looking.is_rightly_labeled(old state, state, key.0) }

  row = access.as_author(state, key.0, by)
  var version = state.latest_at(key, :approved)

  // The authors may have seen more since they submitted it, and chosen it for that. This comes
  // before their new looks, so that its own result doesn't count against it.
  looking.compare_with_seen(edit state, key.0)

  counted = state.vault.open(version.proposal.selection, version.proposal.runs)
  version.advance(:unblinded, by, now)
  state.versions.put(key, version)
  state.results.release((key.0, key.1, 1), counted)

  // A team talks, so what one of them sees, they all have.
  state.results.record_looks(row.authors, (key.0, key.1, 1), now)
}

// Anyone in the collaboration may see a result, at the price of going on record.
fn post_look(caller: SignedIn<Text>, request: Request, id: Str, number: VersionNumber) -> Response {
  claim if succeeds { is_reply_of_write(result) }
  claim if fails error.Error(refusal) { is_failure_of_write(refusal) }

  // A second look changes nothing, and keeping its long reply for each key would fill memory.
  actor = rules.caller(caller).ignore_idempotency_key()
  database.write(request, actor, (state, tx) => {
    claim if succeeds {
      state.results.looks.row((caller.id, id, number, 1)) is not none
    }

    claim if succeeds { last answer_look returned reply and identical(reply, result) }
    claim if fails refusal {
      any answer_look failed same { identical(same, refusal) }
    }

    answer_look(edit state, tx, caller, (id, number))
  })
}

pub fn answer_look(edit state: State, tx: Tx, caller: SignedIn<Text>, key: VersionKey) -> Response {
  claim if consistency.holds(old state) and tx.user_id == caller.id {
    succeeds
      == (access.is_member(state, caller.id) and state.versions.row(key)?.stage is some(:unblinded))
  }

  claim if succeeds { result.status == 200 }

  // So no refusal, which saves no look, can tell a count.
  claim before Results.counts_for { access.is_member(old state, tx.user_id) }

  access.permit_collaborator(state, tx.user_id)
  check_is_unblinded(state, key)
  state.results.record_looks([tx.user_id], (key.0, key.1, 1), tx.now)
  http.json_of(200, result_for(state, key, caller))
}

fn show_result(
  caller: SignedIn<Text>,
  request: Request,
  id: Str,
  number: VersionNumber,
) -> ResultView {
  database.read(request, state => answer_result(state, caller, (id, number)))
}

pub fn answer_result(state: State, caller: SignedIn<Text>, key: VersionKey) -> ResultView {
  access.permit_collaborator(state, caller.id)
  check_is_unblinded(state, key)
  result_for(state, key, caller)
}

fn check_is_unblinded(state: State, key: VersionKey) {
  if state.version(key).stage is not :unblinded {
    fail error.conflict("this version hasn't been unblinded", code: "still_blind")
  }
}

pub data ResultView is Json {
  plan: Text,
  version: Int,
  changed_after_looking: Bool,
  total: Int,
  runs: List<RunCount>,
}

fn result_for(state: State, key: VersionKey, caller: SignedIn<Text>) -> ResultView {
  claim succeeds
    == (state.results.looks.row((caller.id, key.0, key.1, 1)) is not none
      and state.results.counted_by((key.0, key.1, 1)) is not none
      and state.plans.row(key.0) is not none)
  claim if succeeds { result.plan == key.0 and result.version == key.1 }
  claim if succeeds {
    result.changed_after_looking == looking.is_labeled(state, key)
  }

  // It has each run's count once, and its total is of all the events that were counted.
  claim if succeeds and state.results.counted_by((key.0, key.1, 1)) is some(counted) {
    is_permutation(result.runs, counted.by_run.map((run, count) => RunCount { run, count }))
      and result.total == result.runs.sum(each => each.count)
      and result.total == counted.by_run.values().sum()
  }

  runs = state.results.counts_for(caller, (key.0, key.1, 1))
    else fail error.forbidden("ask to look at this result, which is recorded", code: "not_looked")
  ResultView {
    plan: key.0,
    version: key.1,
    changed_after_looking: state.plan(key.0).is_changed_after_looking(key.1),
    total: runs.sum(each => each.count),
    runs,
  }
}

data LookView is Json { plan: Text, version: Int, at: Moment }

fn list_looks(
  caller: SignedIn<Text>,
  request: Request,
  name: Str,
  wanted: Wanted,
) -> Listing<LookView> {
  member = database.members().by_name(name)
  database.read(request, state => {
    access.permit_reading(state, caller)
    rows = state.results.looks.all().under(error.found(member).id)
    paging.listing(rows.page(wanted.from, wanted.limit, ((_, id, version, _), at) => {
      LookView { plan: id, version, at }
    }))
  })
}
