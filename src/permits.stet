// The record of which runs each plan has been allowed to open. A permit is just an approved
// version, so the record can't disagree with what's enforced.
import error
import format
import json { Json }
import server/http { Request, SignedIn }
import server/store
import server/verbs { Verbs }
import ./access
import ./consistency
import ./keys { VersionKey, number_of, plan_of }
import ./labeling
import ./paging { Listing, Wanted }
import ./plan { Clearance, Version }
import ./result_reading
import ./state { database, State }
import ./summary
import ./vault { RunNumber }

pub fn add_routes(edit router: http.Router<Text>) {
  router.read("GET /plans/:id/permits", list_for_plan)
  router.read("GET /runs/:run/permits", list_for_run)
}

// A permit lapses if its version is revised before it's used.
pub type Status = unused | opened | lapsed

pub data Permit is Json {
  plan: Text,
  version: Int,
  status: Status,
  approved_by: Text,
  approved_at: Moment,
  opened_at: Moment?,
  runs: List<Int>? = none,   // left out of a run's own list
  steps: List<StepPermit>?,  // left out if there are no regions
}

// A permit as one reader gets it. The other two fields are left out unless that reader is on record
// as having seen some of its result.
pub type ShownPermit {
  pub readonly permit: format.Flat<Permit>,
  pub readonly count: Int?,
  pub readonly changed_after_looking: Bool?,
}
  claim (@count is none) == (@changed_after_looking is none)

ShownPermit is Json

pub type StepStatus = waiting | unused | opened | lapsed

pub data StepPermit {
  step: Int,
  status: StepStatus,
  cleared_by: Text?,
  cleared_at: Moment?,
  opened_at: Moment?,
}

StepPermit is Json { writes_null = true }

spec fn was_approved(version: Version) -> Bool {
  version.stage is :approved | :partly_unblinded | :unblinded
}

// Whether the permit tells the truth about this version. It's `opened` just if there's a result.
spec fn Permit.describes(self, state: State, key: VersionKey, version: Version) -> Bool {
  (id, number) = key
  has_result = state.results.counted_by((id, number, 1)) is not none
  @plan == id
    and @version == number
    and (@status is :opened) == has_result
    and (@status is :unused)
      == (version.stage is :approved and state.plans.row(id)?.latest == number)
    and (any change in version.history {
      change.stage is :approved
        and change.at == @approved_at
        and state.people.row(change.by)?.name == @approved_by
    })
    and match @opened_at {
      some(at) if version.openings.first() is some(first) => has_result and first.at == at
      some(at) => any change in version.history { change.stage is :unblinded and change.at == at }
      none => not has_result
    }
    and match @steps {
      none => version.proposal.regions.is_empty()
      some(steps) => {
        not version.proposal.regions.is_empty()
          and steps.size == version.proposal.step_count()
          and steps[0].cleared_by == @approved_by
          and steps[0].cleared_at == @approved_at
          and every i, each in steps { each.step == i + 1 and each.describes(state, key, version) }
      }
    }
}

// The same for a step, which is `opened` just if it has counts.
spec fn StepPermit.describes(self, state: State, key: VersionKey, version: Version) -> Bool {
  (id, number) = key
  if @step < 1 { return false }
  has_counts = state.results.counted_by((id, number, @step)) is not none
  is_replaced = state.plans.row(id)?.latest != number
  (@status is :opened) == has_counts
    and (@status is :lapsed) == (is_replaced and not has_counts)
    and (@status is :waiting) == (not is_replaced and @cleared_at is none)
    and @opened_at == version.openings.get(@step - 1)?.at
    and (@step == 1 or match version.clearances.get(@step - 2) {
      some(given) => @cleared_by == state.people.row(given.by)?.name and @cleared_at == given.at
      none => @cleared_by is none and @cleared_at is none
    })
}

spec fn is_stored(state: State, key: VersionKey, version: Version) -> Bool {
  consistency.holds(state) and identical(state.versions.row(key), some(version))
}

// Returns none if the version was never approved.
fn permit(state: State, key: VersionKey, version: Version) -> Permit? {
  claim if is_stored(state, key, version) { (result is not none) == was_approved(version) }
  claim if is_stored(state, key, version) and result is some(found) {
    found.describes(state, key, version)
  }

  (id, number) = key
  approval = try version.history.first_where(change => change.stage is :approved)
  opened_at = version.first_opened_at()
  is_latest = state.plans.get(id)?.latest == number
  Permit {
    plan: id,
    version: number,
    status: if opened_at is not none { :opened } else if is_latest { :unused } else { :lapsed },
    approved_by: state.name_of(approval.by),
    approved_at: approval.at,
    opened_at,
    steps: version.if_has_regions(() => {
      clearances = [Clearance { by: approval.by, at: approval.at }] + version.clearances
      List.filled_by(version.proposal.step_count(), i => {
        step_permit(state, i + 1, clearances.get(i), version.openings.get(i)?.at, is_latest)
      })
    }),
  }
}

fn step_permit(
  state: State,
  step: Int,
  clearance: Clearance?,
  opened_at: Moment?,
  is_latest: Bool,
) -> StepPermit {
  StepPermit {
    step,
    status: step_status(opened_at is not none, is_latest, clearance is not none),
    cleared_by: clearance.map(given => state.name_of(given.by)),
    cleared_at: clearance?.at,
    opened_at,
  }
}

table step_status(is_open: Bool, is_latest: Bool, is_cleared: Bool) -> StepStatus {
  true  | _     | _     => :opened
  false | false | _     => :lapsed
  false | true  | true  => :unused
  false | true  | false => :waiting
}

fn permit_with_runs(state: State, key: VersionKey, version: Version) -> Permit? {
  claim if is_stored(state, key, version) { (result is not none) == was_approved(version) }
  claim if is_stored(state, key, version) and result is some(found) {
    found.describes(state, key, version)
      and found.runs is some(runs)
      and version.proposal.has_just_runs(runs)
  }

  Permit { ..try permit(state, key, version), runs: version.proposal.sorted_runs() }
}

fn versions_of_plan(state: State, id: Str) -> store.Iter<VersionKey, Version> {
  claim result.plan.is_exact and not result.plan.is_limited
  claim every key: VersionKey {
    identical(
      result.plan.rows.get(key),
      if plan_of(key) == id { state.versions.row(key) } else { none },
    )
  }

  state.versions.all().under(id)
}

fn versions_approved_for(
  state: State,
  run: RunNumber,
) -> store.Iter<VersionKey, Version, store.InMemory, store.ByIndex<VersionKey>> {
  claim result.plan.is_exact and not result.plan.is_limited
  claim every key: VersionKey {
    if state.versions.row(key) is some(version)
        and was_approved(version)
        and version.proposal.runs.has(run) {
      identical(result.plan.rows.get(key), some(version))
    } else {
      not result.plan.rows.has(key)
    }
  }

  state.versions.all_with_key(it => it.permitted_run, run)
}

pub fn show(
  state: State,
  caller: SignedIn<Text>,
  take listed: Permit,
  run: RunNumber?,
) -> ShownPermit {
  claim if succeeds { identical(result.permit.value, old listed) }

  seen = summary.of(state, caller, (listed.plan, listed.version), run)
  ShownPermit {
    permit: format.Flat(listed),
    count: seen?.count,
    changed_after_looking: seen?.changed_after_looking,
  }
}

// A member's permit has the count and label of their result, and neither if they'd be refused one.
// This is only a proof, and nothing calls it.
pub fn agrees_with_result(
  state: State,
  caller: SignedIn<Text>,
  listed: Permit,
  key: VersionKey,
  run: RunNumber?,
) -> ProofOnly<Bool> {
  proved require access.is_member(state, caller.id)
    and plan_of(key) == listed.plan
    and number_of(key) == listed.version
  claim if state.plans.row(plan_of(key)) is not none { succeeds and result }

  shown = show(state, caller, listed, run)
  view = result_reading.answer_result(state, caller, key) catch _ {
    return proof_only(shown.count is none and shown.changed_after_looking is none)
  }

  if shown.count is some(count) and shown.changed_after_looking is some(label) {
    version = state.version(key)
    proof summary.agrees(
      summary.Summary { count, changed_after_looking: label },
      view,
      version,
      labeling.is_labeled(state, key),
      result_reading.seen_counts(state.results, key, version, caller),
      run,
    )
  }

  proof_only(
    shown.count is some(count)
      and view.has_count(run, count)
      and shown.changed_after_looking == view.changed_after_looking
  )
}

// A page also ends once its items take too much memory. So counts are added after that's settled,
// where they can't move its end.
fn show_page(
  state: State,
  caller: SignedIn<Text>,
  page: store.Page<Permit>,
  run: RunNumber?,
) -> Listing<ShownPermit> {
  Listing { items: page.items.map(listed => show(state, caller, listed, run)), next: page.next }
}

fn list_for_plan(
  caller: SignedIn<Text>,
  request: Request,
  id: Str,
  wanted: Wanted,
) -> Listing<ShownPermit> {
  database.read(request, state => {
    access.permit_reading(state, caller)
    if not state.plans.has(id) { fail error.not_found() }
    rows = versions_of_plan(state, id)
    page =
      rows.page(wanted.from, wanted.limit, (key, version) => permit_with_runs(state, key, version))
    show_page(state, caller, page, none)
  })
}

fn list_for_run(
  caller: SignedIn<Text>,
  request: Request,
  run: RunNumber,
  wanted: Wanted,
) -> Listing<ShownPermit> {
  database.read(request, state => {
    access.permit_reading(state, caller)
    if not state.runs.has(run) { fail error.not_found() }
    rows = versions_approved_for(state, run)
    page = rows.page(wanted.from, wanted.limit, (key, version) => permit(state, key, version))
    show_page(state, caller, page, run)
  })
}
