// The admin's routes, which enroll people and give them tokens.
import codec
import json { Json }
import server/auth
import server/http { Created, Reply, Request, Response, Staff }
import server/verbs { Verbs }
import ./people { Job, Person, PersonName }
import ./state { database }

pub fn add_routes(edit router: http.Router<Text>) { router.write("POST /people", enroll) }

data PersonForm is Json { name: PersonName, job: Job }
data PersonView is Json { id: Text, name: Text, job: Job }

fn view(id: Str, person: Person) -> PersonView {
  PersonView { id, name: person.name, job: person.job }
}

fn enroll(admin: Staff<Text>, request: Request, form: PersonForm) -> Response {
  token = auth.new_token()
  database.write(request, admin, (state, tx) => {
    id = tx.new_id()
    token_hash = codec.hex(token.hash)
    person = Person { name: form.name, job: form.job, token_hash, assigned_at: tx.now }
    state.people.insert(id, person)
    Created(view(id, person)).respond().with_token("token", token)
  })
}
