// These tests break each rule in `State.rules` on purpose. The routes never do, so nothing else
// would notice if a rule were weakened.
import ./people { Job, Posting }

fn person(name: Str, take job: Job) -> Person {
  Person { name: "Someone", job, token_hash: name, assigned_at: Moment.epoch() }
}

fn staffed() -> State {
  var state = State {}
  state.people.put("asha", person("asha", :agent(Posting { district: "sitapur", language: "hi" })))
  state
}

fn is_allowed(user_id: Str, make_edit: fn(edit State)) -> Bool {
  before = staffed()
  role = if user_id == "admin" { access.admin_role } else { 0 }
  var after = copy before, tx = saved_state.fake_tx(user_id, Moment.epoch(), role)
  make_edit(edit after)
  saved_state.run_rules(before, after, edit tx)
  tx.broken_rule is none
}

test "only the admin changes people" {
  expect is_allowed("admin", state => state.people.remove("asha"))
  expect not is_allowed("asha", state => state.people.remove("asha"))
}
