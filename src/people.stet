// The routes for who is in the collaboration, and who reviews for each working group.
import error
import json { Json }
import server/http { Request, Response, SignedIn, Staff }
import server/verbs { Verbs }
import ./access
import ./paging { Listing, Wanted }
import ./state { database, GroupNames, Person }

pub fn add_routes(edit router: http.Router<Text>) {
  router.read("GET /people", list)
  router.write("PUT /people/:name", admit)
  router.write("DELETE /people/:name", dismiss)
}

data PersonView is Json { name: Text, reviews: List<Text>, is_active: Bool }

fn view(person: Person) -> PersonView {
  PersonView {
    name: person.name,
    reviews: person.reviews.map(group => copy group).sorted(),
    is_active: person.is_active,
  }
}

fn list(caller: SignedIn<Text>, request: Request, wanted: Wanted) -> Listing<PersonView> {
  database.read(request, state => {
    access.permit_reading(state, caller)
    paging.listing(state.people.all().page(wanted.from, wanted.limit, (_, person) => view(person)))
  })
}

data Admission is Json { reviews: GroupNames }

// Admits the owner of an account, or changes which groups they review for.
fn admit(caller: Staff<Text>, request: Request, name: Str, admission: Admission) -> Response {
  database.write(request, caller, (state, tx) => {
    member = error.found(tx.members.by_name(name))
    access.permit_admitting(member.role)
    person = Person { name: member.name, reviews: admission.reviews, is_active: true }
    state.people.put(member.id, person)
    http.json_of(200, view(person))
  })
}

fn dismiss(caller: Staff<Text>, request: Request, name: Str) -> Response {
  database.write(request, caller, (state, tx) => {
    member = error.found(tx.members.by_name(name))
    person = error.found(state.people.get(member.id))
    state.people.put(member.id, Person { ..person, reviews: Set(), is_active: false })
    tx.withhold_stored_responses(member.id)
    http.empty(204)
  })
}
