// The collaboration's comment period, and the objections that are raised in it.
import error
import json { Json }
import server/http { Created, Reply, Request, Response, SignedIn }
import server/verbs { Verbs }
import ./access
import ./arrivals
import ./keys { VersionKey, comment_key }
import ./paging { Listing, Wanted }
import ./plan { Comment, Prose, VersionNumber }
import ./state { database, State }

// For each person, on each version.
const max_comments = 100

pub fn add_routes(edit router: http.Router<Text>) {
  router.read("GET /plans/:id/versions/:number/comments", list)
  router.write("POST /plans/:id/versions/:number/comments/:objection/settle", post_settlement)

  // An objection that gave up waiting for other writes would be lost.
  router.with(http.Options { time_limit: 1h }, group => {
    group.write("POST /plans/:id/versions/:number/comments", post_comment)
  })
}

data CommentView is Json {
  comment: Int,
  by: Text,
  at: Moment,
  text: Text,
  is_objection: Bool,
  settles: Int?,
}

fn view(state: State, number: Int, comment: Comment) -> CommentView {
  CommentView {
    comment: number,
    by: state.name_of(comment.by),
    at: comment.at,
    text: comment.text,
    is_objection: comment.kind is :objection,
    settles: if comment.kind is :settlement(objection) { objection } else { none },
  }
}

fn list(
  caller: SignedIn<Text>,
  request: Request,
  id: Str,
  number: VersionNumber,
  wanted: Wanted,
) -> Listing<CommentView> {
  database.read(request, state => {
    access.permit_reading(state, caller)
    if not state.versions.has((id, number)) { fail error.not_found() }
    rows = state.comments.all().under((id, number))
    paging.listing(
      rows.page(wanted.from, wanted.limit, ((_, _, comment), row) => view(state, comment, row))
    )
  })
}

data NewComment is Json { text: Prose, is_objection: Bool = false }

fn post_comment(
  caller: SignedIn<Text>,
  request: Request,
  id: Str,
  number: VersionNumber,
  new: NewComment,
) -> Response {
  arrivals.receive_comment((id, number), arrived => database.write(request, caller, (state, tx) => {
    // Only its arrival decides whether an objection is in time, however long it waits to be saved.
    claim if may_object(old state, (id, number), tx.user_id, arrived) { succeeds }
    claim if succeeds
        and new.is_objection
        and state.versions.row((id, number))?.comments_close is some(close) {
      arrived < close
    }

    claim if succeeds and new.is_objection {
      is_newest_objection(state, (id, number), tx.user_id, new.text)
    }

    add_comment(edit state, (id, number), new, tx.user_id, arrived, tx.now)
  }))
}

fn add_comment(
  edit state: State,
  key: VersionKey,
  new: NewComment,
  by: Str,
  arrived: Moment,
  now: Moment,
) -> Response {
  access.permit_collaborator(state, by)
  var version = state.latest_at(key, :in_comment)

  // The discussion may go on until approval, so that a last-minute objection can be answered.
  if new.is_objection and version.is_past_comment_period(arrived) {
    fail error.conflict("it's too late to object", code: "comment_period_over")
  }

  (id, number) = key
  if state.comments.count_by(it => it.writer, (id, number, by)) >= max_comments {
    fail error.conflict("you have too many comments here", code: "too_many_comments")
  }

  kind: plan.CommentKind = if new.is_objection { :objection } else { :remark }
  comment = Comment { kind, text: new.text, by, at: now }
  added = append(edit state, key, comment)
  if new.is_objection {
    version.objections.push(added)
    state.versions.put(key, version)
  }

  Created(view(state, added, comment)).respond()
}

// Whether this is a member with comments to spare, and the latest version's period is still open.
spec fn may_object(state: State, key: VersionKey, by: Text, now: Moment) -> Bool {
  (id, number) = key
  version = state.versions.row(key) else return false
  access.is_member(state, by)
    and state.is_latest_at(key, :in_comment)
    and version.comments_close is some(close)
    and now < close
    and state.comments.rows_with(it => it.writer, (id, number, by)).size() < 100
}

// Whether the version's newest standing objection is this one.
spec fn is_newest_objection(state: State, key: VersionKey, by: Str, text: Str) -> Bool {
  (id, number) = key
  newest = state.versions.row(key)?.objections.last() else return false
  comment = state.comments.row((id, number, newest)) else return false
  comment.kind is :objection and comment.by == by and comment.text == text
}

data Settlement is Json { text: Prose }

// Withdraws the caller's own objection, or overrules someone else's.
fn post_settlement(
  caller: SignedIn<Text>,
  request: Request,
  id: Str,
  number: VersionNumber,
  objection: Int,
  new: Settlement,
) -> Response {
  database.write(request, caller, (state, tx) => {
    access.permit_settling(state, (id, number), objection, tx.user_id)
    var version = state.latest_at((id, number), :in_comment)
    if not version.objections.has(objection) {
      fail error.conflict("that isn't a standing objection", code: "not_standing")
    }

    version.objections.retain(each => each != objection)
    state.versions.put((id, number), version)
    comment = Comment { kind: :settlement(objection), text: new.text, by: tx.user_id, at: tx.now }
    added = append(edit state, (id, number), comment)
    Created(view(state, added, comment)).respond()
  })
}

// Returns the comment's number, which counts from 1 in each version.
fn append(edit state: State, key: VersionKey, comment: Comment) -> Int {
  number = state.comments.count_under(key) + 1
  state.comments.insert(comment_key(key, number), comment)
  number
}
