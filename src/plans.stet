// Writing a plan, and revising it.
import error
import json { Json }
import server/http { Created, Reply, Request, Response, SignedIn }
import server/verbs { Verbs }
import ./access
import ./labeling
import ./paging { Listing, Wanted }
import ./plan { GroupName, Plan, Proposal, Prose, RunNumbers, Title, Version, VersionNumber }
import ./region { Regions }
import ./selection { Selection }
import ./state { database, State }
import ./views { PlanView, VersionView }

const max_plans_per_founder = 1_000

// Versions stay in memory for good, and the largest takes 450 KB.
const max_versions_per_writer = 2_000

pub fn add_routes(edit router: http.Router<Text>) {
  router.read("GET /plans", list)
  router.read("GET /plans/:id", show)
  router.read("GET /plans/:id/versions/:number", show_version)
}

pub fn add_unhurried_routes(edit router: http.Router<Text>) {
  // These have room for the longest list of runs.
  router.with(http.Options { max_body: 500_000 }, group => {
    // allow(mass-assignment): every cut of a selection is its author's to set
    group.write("POST /plans", create)

    // allow(mass-assignment): as above
    group.write("POST /plans/:id/versions", revise)
  })
}

fn list(caller: SignedIn<Text>, request: Request, wanted: Wanted) -> Listing<PlanView> {
  database.read(request, state => {
    access.permit_reading(state, caller)
    paging.listing(
      state.plans.all().page(wanted.from, wanted.limit, (id, _) => views.plan(state, id))
    )
  })
}

fn show(caller: SignedIn<Text>, request: Request, id: Str) -> PlanView {
  database.read(request, state => {
    access.permit_reading(state, caller)
    views.plan(state, id)
  })
}

fn show_version(
  caller: SignedIn<Text>,
  request: Request,
  id: Str,
  number: VersionNumber,
) -> VersionView {
  database.read(request, state => {
    access.permit_reading(state, caller)
    views.version(state, (id, number))
  })
}

data NewPlan is Json {
  title: Title,
  group: GroupName,
  description: Prose,
  selection: Selection,
  runs: RunNumbers,
  regions: Regions?,
}

fn create(caller: SignedIn<Text>, request: Request, new: NewPlan) -> Response {
  regions = region.checked(new.regions, new.selection)
  proposal = Proposal {
    description: new.description,
    selection: new.selection,
    runs: new.runs,
    regions,
  }

  database.write(request, caller, (state, tx) => {
    id = tx.new_id()
    start_plan(edit state, id, new.title, new.group, proposal, tx.user_id, tx.now)
    Created(views.version(state, (id, 1))).respond()
  })
}

data Revision is Json {
  description: Prose,
  selection: Selection,
  runs: RunNumbers,
  regions: Regions?,
}

fn revise(caller: SignedIn<Text>, request: Request, id: Str, new: Revision) -> Response {
  regions = region.checked(new.regions, new.selection)
  proposal = Proposal {
    description: new.description,
    selection: new.selection,
    runs: new.runs,
    regions,
  }

  database.write(request, caller, (state, tx) => {
    number = add_version(edit state, id, proposal, tx.user_id, tx.now)
    Created(views.version(state, (id, number))).respond()
  })
}

pub fn start_plan(
  edit state: State,
  id: Str,
  title: Title,
  group: GroupName,
  proposal: Proposal,
  by: Str,
  now: Moment,
) {
  claim if succeeds { labeling.is_rightly_labeled(old state, state, id) }

  access.permit_collaborator(state, by)
  if not state.people.all().any(row => row.value().reviews.has(group)) {
    fail error.conflict("nobody reviews for that working group", code: "no_such_group")
  }

  if state.plans.count_by(it => it.founder, by) >= max_plans_per_founder {
    fail error.conflict("you have started too many plans", code: "too_many_plans")
  }

  check_has_version_to_spare(state, by)
  check_runs_are_loaded(state, proposal)
  state.plans.insert(id, Plan { title, group, founder: by, authors: [by], latest: 1 })
  state.versions.insert((id, 1), Version(proposal, by, now))

  // Otherwise a revision could shed the label by posing as a new plan.
  labeling.compare_with_seen(edit state, id)
}

// The new version starts as a draft, however far the one that it replaces had got.
pub fn add_version(
  edit state: State,
  id: Str,
  proposal: Proposal,
  by: Str,
  now: Moment,
) -> VersionNumber {
  claim if succeeds { labeling.is_rightly_labeled(old state, state, id) }

  row = access.as_author(state, id, by)
  number = VersionNumber.of(row.latest + 1)
    else fail error.conflict("the plan has too many versions", code: "too_many_versions")
  check_has_version_to_spare(state, by)
  check_runs_are_loaded(state, proposal)
  state.plans.put(id, Plan { ..row, latest: number })
  state.versions.insert((id, number), Version(proposal, by, now))
  labeling.compare_with_seen(edit state, id)
  number
}

fn check_has_version_to_spare(state: State, by: Str) {
  if state.versions.count_by(it => it.writer, by) >= max_versions_per_writer {
    fail error.conflict("you have written too many versions", code: "too_many_versions")
  }
}

// Otherwise a plan could be approved for a run whose events were still to be decided.
fn check_runs_are_loaded(state: State, proposal: Proposal) {
  for run in proposal.runs {
    if not state.runs.has(run) {
      fail error.conflict("run {run} hasn't been loaded", code: "no_such_run")
    }
  }
}
