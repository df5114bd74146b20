// Adding authors to a plan. It takes both an invitation and their consent, since an author is held
// to have seen the plan's later results, and can't review it. Nobody is ever taken off a plan.
import error
import server/http { Request, Response, SignedIn }
import server/rules
import server/verbs { Verbs }
import ./access
import ./labeling
import ./no_input { NoInput }
import ./state { database, State }
import ./views

const max_authors_and_invited = 500

pub fn add_routes(edit router: http.Router<Text>) {
  router.write("PUT /plans/:id/invitations/:name", invite)
  router.write("DELETE /plans/:id/invitations/:name", withdraw_invitation)
}

pub fn add_unhurried_routes(edit router: http.Router<Text>) {
  router.write("POST /plans/:id/authors", accept_invitation)
}

fn invite(caller: SignedIn<Text>, request: Request, id: Str, name: Str) -> Response {
  // A second invitation changes nothing, and keeping its long reply for each key would fill memory.
  actor = rules.caller(caller).ignore_idempotency_key()
  database.write(request, actor, (state, tx) => {
    add_invitation(edit state, id, tx.members.by_name(name)?.id, tx.user_id)
    http.json_of(200, views.plan(state, id))
  })
}

// `account` is none if nobody has the name that was asked for.
fn add_invitation(edit state: State, id: Str, account: Text?, by: Str) {
  var row = access.as_author(state, id, by)
  guest = error.found(account)
  if not state.is_collaborator(guest) { fail error.not_found() }
  if row.authors.has(guest) {
    fail error.conflict("they're an author", code: "already_an_author")
  }

  row.invitations[guest] = by
  if row.authors.size + row.invitations.size > max_authors_and_invited {
    fail error.conflict("the plan has too many authors", code: "too_many_authors")
  }

  state.plans.put(id, row)
}

fn withdraw_invitation(caller: SignedIn<Text>, request: Request, id: Str, name: Str) -> Response {
  database.write(request, caller, (state, tx) => {
    remove_invitation(edit state, id, tx.members.by_name(name)?.id, tx.user_id)
    http.empty(204)
  })
}

fn remove_invitation(edit state: State, id: Str, account: Text?, by: Str) {
  var row = access.as_author(state, id, by)
  _ = error.found(row.invitations.swap_remove(error.found(account)))
  state.plans.put(id, row)
}

fn accept_invitation(caller: SignedIn<Text>, request: Request, id: Str, _: NoInput) -> Response {
  database.write(request, caller, (state, tx) => {
    add_author(edit state, id, tx.user_id)
    http.json_of(200, views.plan(state, id))
  })
}

pub fn add_author(edit state: State, id: Str, by: Str) {
  claim if succeeds { labeling.is_rightly_labeled(old state, state, id) }

  var row = access.as_invited(state, id, by)

  // Any later, and the version's own reviewer could become its author.
  _ = state.latest_at((id, row.latest), :draft)
  _ = row.invitations.swap_remove(by)
  row.authors.push(by)
  state.plans.put(id, row)
  labeling.compare_with_seen(edit state, id)
}
