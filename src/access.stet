// Who a caller is, and what they may do.
import codec
import error
import server/auth
import server/config
import server/http
import server/saved_state { Tx }
import ./people { Agent, Job, Territory }
import ./state { database, State }

// Everyone else has role 0, and their job is looked up each time that it matters.
pub const admin_role = 1

pub fn sign_in(admin: config.Tokens, request: http.SignInRequest) -> auth.SignIn<Text> {
  if auth.verify_token(request.bearer(), admin) is some(proof) {
    return auth.by_proof(proof, admin_role)
  }

  auth.by_hash(request.bearer(), hash => {
    (id, _) =
      database.state().people.find(it => it.token_hash, codec.hex(hash)) else return :unknown
    :found(id, 0)
  })
}

pub table Action | for_managers: Bool | for_supervisors: Bool {
  see_catalog    | true               | true
  publish        | true               | false
  see_agents     | false              | true
}

fn job_allows(job: Job, district: Str, action: Action) -> Bool {
  match job {
    :manager(territory) => territory.covers(district) and action.for_managers
    :supervisor(territory) => territory.covers(district) and action.for_supervisors
    :agent(_) => false
  }
}

spec fn has_district(territory: Territory, district: Str) -> Bool {
  any each in territory.districts { each == district }
}

pub spec fn manages(state: State, user_id: Str, district: Str) -> Bool {
  state.people.row(user_id)?.job is some(:manager(territory)) and has_district(territory, district)
}

pub spec fn supervises(state: State, user_id: Str, district: Str) -> Bool {
  state.people.row(user_id)?.job is some(:supervisor(territory))
    and has_district(territory, district)
}

pub fn may(state: State, user_id: Str, district: Str, action: Action) -> Bool {
  claim result == match action {
    :publish => manages(state, user_id, district)
    :see_agents => supervises(state, user_id, district)
    :see_catalog => manages(state, user_id, district) or supervises(state, user_id, district)
  }

  state.people.get(user_id) is some(person) and job_allows(person.job, district, action)
}

pub fn permit(state: State, user_id: Str, district: Str, action: Action) {
  if not may(state, user_id, district, action) { fail error.forbidden() }
}

// A staff route has tested this already, but the proofs of `State.rules` can't see that.
pub fn permit_admin(tx: Tx) {
  if tx.role != admin_role { fail error.forbidden() }
}

// Fails unless the user is an agent.
pub fn agent(state: State, user_id: Str) -> Agent {
  claim succeeds == (state.people.row(user_id)?.job is some(:agent(_)))
  claim if succeeds {
    state.people.row(user_id) is some(person)
      and person.job == :agent(result.posting)
      and person.assigned_at == result.assigned_at
  }

  person = state.people.get(user_id) else fail error.forbidden()
  :agent(posting) = person.job else fail error.forbidden()
  Agent { posting, assigned_at: person.assigned_at }
}
