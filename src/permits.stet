// The record of which runs each plan has been allowed to open. A permit is just an approved
// version, so the record can't disagree with what's enforced.
import error
import json { Json }
import server/http { Request, SignedIn }
import server/verbs { Verbs }
import ./access
import ./paging { Listing, Wanted }
import ./plan { Version, VersionKey }
import ./state { database, State }
import ./vault { RunNumber }

pub fn add_routes(edit router: http.Router<Text>) {
  router.read("GET /plans/:id/permits", list_for_plan)
  router.read("GET /runs/:run/permits", list_for_run)
}

// A permit lapses if its version is revised before it's used.
type Status = unused | opened | lapsed

data Permit is Json {
  plan: Text,
  version: Int,
  status: Status,
  approved_by: Text,
  approved_at: Moment,
  opened_at: Moment?,
  runs: List<Int>? = none,  // left out of a run's own list
}

// Returns none if the version was never approved.
fn permit(state: State, key: VersionKey, version: Version) -> Permit? {
  approval = try version.history.first_where(step => step.stage is :approved)
  opened_at = version.history.first_where(step => step.stage is :unblinded)?.at
  is_latest = state.plans.get(key.0)?.latest == key.1
  Permit {
    plan: key.0,
    version: key.1,
    status: if opened_at is not none { :opened } else if is_latest { :unused } else { :lapsed },
    approved_by: state.name_of(approval.by),
    approved_at: approval.at,
    opened_at,
  }
}

fn list_for_plan(
  caller: SignedIn<Text>,
  request: Request,
  id: Str,
  wanted: Wanted,
) -> Listing<Permit> {
  database.read(request, state => {
    access.permit_reading(state, caller)
    if not state.plans.has(id) { fail error.not_found() }
    paging.listing(
      state.versions.all().under(id).page(wanted.from, wanted.limit, (key, version) => {
        Permit { ..try permit(state, key, version), runs: version.proposal.sorted_runs() }
      })
    )
  })
}

fn list_for_run(
  caller: SignedIn<Text>,
  request: Request,
  run: RunNumber,
  wanted: Wanted,
) -> Listing<Permit> {
  database.read(request, state => {
    access.permit_reading(state, caller)
    if not state.runs.has(run) { fail error.not_found() }
    rows = state.versions.all_with_key(it => it.permitted_run, run)
    paging.listing(
      rows.page(wanted.from, wanted.limit, (key, version) => permit(state, key, version))
    )
  })
}
