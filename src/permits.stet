// The record of which runs each plan has been allowed to open. A permit is just an approved
// version, so the record can't disagree with what's enforced.
import error
import json { Json }
import server/http { Request, SignedIn }
import server/store
import server/verbs { Verbs }
import ./access
import ./consistency
import ./paging { Listing, Wanted }
import ./plan { Version, VersionKey }
import ./state { database, State }
import ./vault { RunNumber }

pub fn add_routes(edit router: http.Router<Text>) {
  router.read("GET /plans/:id/permits", list_for_plan)
  router.read("GET /runs/:run/permits", list_for_run)
}

// A permit lapses if its version is revised before it's used.
type Status = unused | opened | lapsed

data Permit is Json {
  plan: Text,
  version: Int,
  status: Status,
  approved_by: Text,
  approved_at: Moment,
  opened_at: Moment?,
  runs: List<Int>? = none,  // left out of a run's own list
}

spec fn was_approved(version: Version) -> Bool {
  version.stage is :approved | :partly_unblinded | :unblinded
}

// Whether the permit tells the truth about this version. It's `opened` just if there's a result.
spec fn Permit.describes(self, state: State, key: VersionKey, version: Version) -> Bool {
  has_result = state.results.counted_by((key.0, key.1, 1)) is not none
  @plan == key.0
    and @version == key.1
    and (@status is :opened) == has_result
    and (@status is :unused)
      == (version.stage is :approved and state.plans.row(key.0)?.latest == key.1)
    and (any step in version.history {
      step.stage is :approved
        and step.at == @approved_at
        and state.people.row(step.by)?.name == @approved_by
    })
    and match @opened_at {
      some(at) if version.openings.first() is some(first) => has_result and first.at == at
      some(at) => any step in version.history { step.stage is :unblinded and step.at == at }
      none => not has_result
    }
}

spec fn is_stored(state: State, key: VersionKey, version: Version) -> Bool {
  consistency.holds(state) and identical(state.versions.row(key), some(version))
}

// Returns none if the version was never approved.
fn permit(state: State, key: VersionKey, version: Version) -> Permit? {
  claim if is_stored(state, key, version) { (result is not none) == was_approved(version) }
  claim if is_stored(state, key, version) and result is some(found) {
    found.describes(state, key, version)
  }

  approval = try version.history.first_where(step => step.stage is :approved)
  opened_at = version.openings.first()?.at
    else version.history.first_where(step => step.stage is :unblinded)?.at
  is_latest = state.plans.get(key.0)?.latest == key.1
  Permit {
    plan: key.0,
    version: key.1,
    status: if opened_at is not none { :opened } else if is_latest { :unused } else { :lapsed },
    approved_by: state.name_of(approval.by),
    approved_at: approval.at,
    opened_at,
  }
}

fn permit_with_runs(state: State, key: VersionKey, version: Version) -> Permit? {
  claim if is_stored(state, key, version) { (result is not none) == was_approved(version) }
  claim if is_stored(state, key, version) and result is some(found) {
    found.describes(state, key, version)
      and found.runs is some(runs)
      and version.proposal.has_just_runs(runs)
  }

  Permit { ..try permit(state, key, version), runs: version.proposal.sorted_runs() }
}

fn versions_of_plan(state: State, id: Str) -> store.Iter<VersionKey, Version> {
  claim result.plan.is_exact and not result.plan.is_limited
  claim every key: VersionKey {
    identical(result.plan.rows.get(key), if key.0 == id { state.versions.row(key) } else { none })
  }

  state.versions.all().under(id)
}

fn versions_approved_for(
  state: State,
  run: RunNumber,
) -> store.Iter<VersionKey, Version, store.InMemory, store.ByIndex<VersionKey>> {
  claim result.plan.is_exact and not result.plan.is_limited
  claim every key: VersionKey {
    if state.versions.row(key) is some(version)
        and was_approved(version)
        and version.proposal.runs.has(run) {
      identical(result.plan.rows.get(key), some(version))
    } else {
      not result.plan.rows.has(key)
    }
  }

  state.versions.all_with_key(it => it.permitted_run, run)
}

fn list_for_plan(
  caller: SignedIn<Text>,
  request: Request,
  id: Str,
  wanted: Wanted,
) -> Listing<Permit> {
  database.read(request, state => {
    access.permit_reading(state, caller)
    if not state.plans.has(id) { fail error.not_found() }
    rows = versions_of_plan(state, id)
    paging.listing(
      rows.page(wanted.from, wanted.limit, (key, version) => permit_with_runs(state, key, version))
    )
  })
}

fn list_for_run(
  caller: SignedIn<Text>,
  request: Request,
  run: RunNumber,
  wanted: Wanted,
) -> Listing<Permit> {
  database.read(request, state => {
    access.permit_reading(state, caller)
    if not state.runs.has(run) { fail error.not_found() }
    rows = versions_approved_for(state, run)
    paging.listing(
      rows.page(wanted.from, wanted.limit, (key, version) => permit(state, key, version))
    )
  })
}
