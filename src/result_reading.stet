// Giving a result to someone who is on record for it. The route only calls `answer_result`, which
// blindness.stet covers, so put any new logic there.
import error
import server/http { Request, SignedIn }
import server/verbs { Verbs }
import ./access
import ./keys { VersionKey, number_of, plan_of }
import ./labeling
import ./plan { Version, VersionNumber }
import ./result_view { ResultView }
import ./results { Results }
import ./state { database, State }
import ./vault { Counted }

pub fn add_routes(edit router: http.Router<Text>) {
  router.read("GET /plans/:id/versions/:number/result", show_result)
}

fn show_result(
  caller: SignedIn<Text>,
  request: Request,
  id: Str,
  number: VersionNumber,
) -> ResultView {
  database.read(request, state => answer_result(state, caller, (id, number)))
}

pub fn answer_result(state: State, caller: SignedIn<Text>, key: VersionKey) -> ResultView {
  access.permit_collaborator(state, caller.id)
  _ = check_is_open(state, key)
  result_for(state, key, caller)
}

// Returns how many of its steps are open.
pub fn check_is_open(state: State, key: VersionKey) -> Size {
  open_steps = state.version(key).open_steps()
  if open_steps == 0 {
    fail error.conflict("this version hasn't been unblinded", code: "still_blind")
  }

  open_steps
}

pub spec fn has_seen_a_step(state: State, key: VersionKey, caller: SignedIn<Text>) -> Bool {
  any i in 0..state.open_steps(key) { state.results.counts_seen(caller, key, i + 1) is not none }
}

pub fn result_for(state: State, key: VersionKey, caller: SignedIn<Text>) -> ResultView {
  claim succeeds
    == (has_seen_a_step(state, key, caller) and state.plans.row(plan_of(key)) is not none)
  claim if succeeds {
    result.plan == plan_of(key) and result.version == number_of(key)
  }

  claim if succeeds and state.versions.row(key) is some(stored) {
    result.shows(
      stored,
      labeling.is_labeled(state, key),
      seen_counts(state.results, key, stored, caller),
    )
  }

  version = state.version(key)
  seen = seen_counts(state.results, key, version, caller)
  if seen.all(counted => counted is none) {
    fail error.forbidden("ask to look at this result, which is recorded", code: "not_looked")
  }

  result_view.of(key, version, state.is_changed_after_looking(key), seen)
}

// Each open step's counts, or none if the caller isn't on record for it.
pub fn seen_counts(
  results: Results,
  key: VersionKey,
  version: Version,
  caller: SignedIn<Text>,
) -> List<Counted?> {
  claim result.size == version.open_steps()
  claim every i, counts in result { identical(counts, results.counts_seen(caller, key, i + 1)) }

  List.filled_by(version.open_steps(), i => results.counts_for(caller, key, i + 1))
}
