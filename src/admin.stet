// The admin's routes, which enroll people and give them tokens.
import codec
import error
import json { Json }
import server/auth
import server/http { Created, Reply, Request, Response, Staff }
import server/verbs { Verbs }
import ./access
import ./paging { Page, PageRequest }
import ./people { Job, Person, PersonName }
import ./state { database }

pub fn add_routes(edit router: http.Router<Text>) {
  router.read("GET /people", list)
  router.write("POST /people", enroll)
  router.write("PUT /people/:id", reassign)
  router.write("POST /people/:id/token", replace_token)
  router.write("DELETE /people/:id", dismiss)
}

data PersonForm is Json { name: PersonName, job: Job }
data PersonView is Json { id: Text, name: Text, job: Job }

fn view(id: Str, person: Person) -> PersonView {
  PersonView { id, name: person.name, job: person.job }
}

fn list(_: Staff<Text>, request: Request, wanted: PageRequest) -> Page<PersonView> {
  database.read(request, state => {
    page = state.people.all().page(wanted.from, wanted.limit, (id, person) => view(id, person))
    Page { items: page.items, next: page.next }
  })
}

fn enroll(admin: Staff<Text>, request: Request, form: PersonForm) -> Response {
  token = auth.new_token()
  database.write(request, admin, (state, tx) => {
    access.permit_admin(tx)
    id = tx.new_id()
    token_hash = codec.hex(token.hash)
    person = Person { name: form.name, job: form.job, token_hash, assigned_at: tx.now }
    state.people.insert(id, person)
    Created(view(id, person)).respond().with_token("token", token)
  })
}

fn reassign(admin: Staff<Text>, request: Request, id: Str, form: PersonForm) -> Response {
  database.write(request, admin, (state, tx) => {
    access.permit_admin(tx)
    var person = error.found(state.people.get(id))
    person.name = form.name
    if person.job != form.job {
      if person.job.sells_in() != form.job.sells_in() { person.moved_at = tx.now }
      person.job = form.job
      person.assigned_at = tx.now
      tx.withhold_stored_responses(id)
    }

    state.people.put(id, person)
    http.json_of(200, view(id, person))
  })
}

// For a token that's lost or stolen, or a new handset. The old token stops working, and
// nothing is sellable until the new one reports.
fn replace_token(admin: Staff<Text>, request: Request, id: Str) -> Response {
  token = auth.new_token()
  database.write(request, admin, (state, tx) => {
    access.permit_admin(tx)
    var person = error.found(state.people.get(id))
    person.token_hash = codec.hex(token.hash)
    state.people.put(id, person)
    state.note_new_token(id)
    http.json_of(200, view(id, person)).with_token("token", token)
  })
}

fn dismiss(admin: Staff<Text>, request: Request, id: Str) -> Response {
  database.write(request, admin, (state, tx) => {
    access.permit_admin(tx)
    _ = error.found(state.people.get(id))
    state.people.remove(id)
    state.note_dismissal(id)
    state.sales.forget_agent(id)
    http.empty(204)
  })
}
