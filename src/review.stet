// Submitting a version, its review by the working group, its approval, and clearing its steps.
import error
import json { Json }
import settings
import server/http { Request, Response, SignedIn }
import server/saved_state { Database }
import server/verbs { Verbs }
import ./access
import ./arrivals
import ./keys { VersionKey, plan_of }
import ./labeling
import ./no_input { NoInput }
import ./plan { Clearance, Prose, Stage, VersionNumber }
import ./state { database, State }
import ./views

pub fn add_routes(edit router: http.Router<Text>) {
  router.write("POST /plans/:id/versions/:number/review", post_review)
  router.write("POST /plans/:id/versions/:number/approve", post_approval)
  router.write("POST /plans/:id/versions/:number/steps/:step/clear", post_clearance)
}

pub fn add_unhurried_routes(edit router: http.Router<Text>) {
  router.write("POST /plans/:id/versions/:number/submit", post_submission)
}

// How long the collaboration has to comment, which main provides.
pub data CommentPeriod { length: Duration } where length >= 1s

pub fn read_comment_period() -> CommentPeriod {
  length = settings.duration("COMMENT_PERIOD") else (14 * 24h)
  if not (1s <= length <= 366 * 24h) {
    fail settings.invalid("COMMENT_PERIOD", "must be from a second to a year")
  }

  CommentPeriod { length }
}

fn post_submission(
  caller: SignedIn<Text>,
  request: Request,
  id: Str,
  number: VersionNumber,
  _: NoInput,
) -> Response {
  database.write(request, caller, (state, tx) => {
    submit(edit state, (id, number), tx.user_id, tx.now)
    http.json_of(200, views.version(state, (id, number)))
  })
}

pub fn submit(edit state: State, key: VersionKey, by: Str, now: Moment) {
  claim succeeds
    == (access.may_act_as_author(old state, plan_of(key), by)
      and (old state).is_latest_at(key, :draft))
  claim if succeeds { labeling.is_rightly_labeled(old state, state, plan_of(key)) }

  _ = access.as_author(state, plan_of(key), by)
  var version = state.latest_at(key, :draft)
  version.advance(:in_review, by, now)
  state.versions.put(key, version)
  labeling.compare_with_seen(edit state, plan_of(key))
}

pub type Verdict = pass | reject
pub data Review is Json { verdict: Verdict, remarks: Prose }

fn post_review(
  caller: SignedIn<Text>,
  request: Request,
  id: Str,
  number: VersionNumber,
  review: Review,
) -> Response {
  period = settings.Given<CommentPeriod>.get()
  database.write(request, caller, (state, tx) => {
    claim if succeeds and state.versions.row((id, number)) is some(version) {
      version.stage == if review.verdict is :pass { Stage.in_comment } else { Stage.rejected }
    }

    record_review(edit state, (id, number), review, period, tx.user_id, tx.now)
    http.json_of(200, views.version(state, (id, number)))
  })
}

pub fn record_review(
  edit state: State,
  key: VersionKey,
  review: Review,
  period: CommentPeriod,
  by: Str,
  now: Moment,
) {
  claim succeeds
    == (access.may_review(old state, plan_of(key), by)
      and (old state).is_latest_at(key, :in_review))
  claim if succeeds and review.verdict is :pass {
    state.versions.row(key)?.comments_close == now + period.length
  }

  access.permit_reviewing(state, plan_of(key), by)
  var version = state.latest_at(key, :in_review)
  version.review_remarks = review.remarks
  match review.verdict {
    :reject => version.advance(:rejected, by, now)
    :pass => {
      version.advance(:in_comment, by, now)
      version.comments_close = now + period.length
    }
  }

  state.versions.put(key, version)
}

fn post_approval(
  caller: SignedIn<Text>,
  request: Request,
  id: Str,
  number: VersionNumber,
  _: NoInput,
) -> Response {
  claim before Database<State>.write {
    any arrivals.wait_for_comments(key) returned _ { key == (id, number) }
  }

  asked = arrivals.wait_for_comments((id, number))
  database.write(request, caller, (state, tx) => {
    approve(edit state, (id, number), tx.user_id, asked, tx.now)
    http.json_of(200, views.version(state, (id, number)))
  })
}

// Approval is a stage that's saved, and not just the passing of time, so the clock can't undo it.
pub fn approve(edit state: State, key: VersionKey, by: Str, asked: Moment, now: Moment) {
  claim succeeds
    == (access.may_review(old state, plan_of(key), by)
      and (old state).is_latest_at(key, :in_comment)
      and (old state).versions.row(key) is some(was)
      and was.objections.is_empty()
      and was.comments_close is some(close)
      and close <= asked
      and close <= now)

  access.permit_reviewing(state, plan_of(key), by)
  var version = state.latest_at(key, :in_comment)

  // A request from before the close hasn't waited for every objection that's in time.
  if not version.is_past_comment_period(min(asked, now)) {
    fail error.conflict("the comment period hasn't ended", code: "comment_period_open")
  }

  if not version.objections.is_empty() {
    fail error.conflict("an objection has to be settled first", code: "objection_stands")
  }

  version.advance(:approved, by, now)
  state.versions.put(key, version)
}

fn post_clearance(
  caller: SignedIn<Text>,
  request: Request,
  id: Str,
  number: VersionNumber,
  step: Int,
  _: NoInput,
) -> Response {
  database.write(request, caller, (state, tx) => {
    clear(edit state, (id, number), step, tx.user_id, tx.now)
    http.json_of(200, views.version(state, (id, number)))
  })
}

spec fn may_clear(state: State, key: VersionKey, step: Int, by: Text) -> Bool {
  (id, number) = key
  version = state.versions.row(key) else return false
  access.may_review(state, id, by)
    and state.is_latest_at(key, :partly_unblinded)
    and step == version.open_steps() + 1
    and step == version.clearances.size + 2
    and every earlier in 1..=version.open_steps() {
      state.results.looks.row((by, id, number, earlier)) is not none
    }
}

fn clear(edit state: State, key: VersionKey, step: Int, by: Str, now: Moment) {
  claim succeeds == may_clear(old state, key, step, by)

  access.permit_reviewing(state, plan_of(key), by)
  var version = state.latest_at(key, :partly_unblinded)
  if step != version.open_steps() + 1 or step != version.cleared_steps() + 1 {
    fail error.conflict("step {step} isn't waiting to be cleared next", code: "wrong_stage")
  }

  access.permit_clearing(state, key, step, by)
  version.clearances.push(Clearance { by, at: now })
  state.versions.put(key, version)
}
