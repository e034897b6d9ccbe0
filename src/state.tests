// These tests break each rule in `State.rules` on purpose. The routes never do, so nothing else
// would notice if a rule were weakened.
import time
import ./people { Job, Posting, Territory }
import ./plans { Draft, Terms, Wording }
import ./urgency { Notice }

const routine = Notice { urgency: :routine, at: Moment.epoch() }

fn person(name: Str, take job: Job) -> Person {
  Person { name: "Someone", job, token_hash: name, assigned_at: Moment.epoch() }
}

fn staffed() -> State {
  var state = State {}
  state.people.put("asha", person("asha", :agent(Posting { district: "sitapur", language: "hi" })))
  state.people.put("meera", person("meera", :manager(Territory { districts: ["sitapur"] })))
  state.people.put("sunil", person("sunil", :supervisor(Territory { districts: ["sitapur"] })))
  add_report(edit state, "asha", 5)
  state.people.put("gita", person("gita", :agent(Posting { district: "gonda", language: "hi" })))
  add_trail(edit state, "gita", 5)
  add_plan(edit state, "gonda", "r99")
  add_sales(edit state, "asha", "sitapur", 3)
  state
}

fn add_sales(edit state: State, agent: Str, district: Str, total: u8) {
  now = Moment.epoch()
  state.sales.record(agent, district, time.date(now), [("r99", total)], now)
}

fn add_report(edit state: State, agent: Str, report_number: Size) {
  state.handsets.put(agent, Handset {
    report_number,
    reported_at: Moment.epoch(),
    max_bytes: 0,
    holds: Map(),
  })
}

fn add_trail(edit state: State, agent: Str, last_number: Size) {
  state.trails.put(agent, Trail { last_number, last: :unclear, named: none })
}

fn add_plan(edit state: State, district: Str, name: Str, languages: Int = 0) {
  draft = Draft { terms: Terms { validity_days: 28 }, price_paise: 19_900, commission_paise: 600 }
  var plan = plans.publish(none, draft, routine.at)
  for i in 0..languages {
    plan.translate("l{i}", Wording { name: "Pack", description: "" }, routine)
  }

  state.set_plan(district, name, plan, Moment.epoch())
}

fn is_allowed(user_id: Str, make_edit: fn(edit State)) -> Bool {
  before = staffed()
  role = if user_id == "admin" { access.admin_role } else { 0 }
  var after = copy before, tx = saved_state.fake_tx(user_id, Moment.epoch(), role)
  make_edit(edit after)
  saved_state.run_rules(before, after, edit tx)
  tx.broken_rule is none
}

test "only the admin changes people" {
  expect is_allowed("admin", state => state.people.remove("sunil"))
  expect not is_allowed(each("asha", "sunil"), state => state.people.remove("sunil"))
}

test "only a district's managers change its plans" {
  expect is_allowed("meera", state => add_plan(edit state, "sitapur", "r199"))
  expect not is_allowed("meera", state => add_plan(edit state, "gonda", "r199"))
  expect not is_allowed(
    each("sunil", "asha", "admin", ""),
    state => add_plan(edit state, "sitapur", "r199"),
  )
}

test "a catalog stays within its quotas" {
  expect is_allowed("meera", state => for i in 0..1_000 { add_plan(edit state, "sitapur", "p{i}") })
  expect not is_allowed(
    "meera",
    state => for i in 0..1_001 { add_plan(edit state, "sitapur", "p{i}") },
  )
  expect is_allowed("meera", state => add_plan(edit state, "sitapur", "r199", languages: 50))
  expect not is_allowed("meera", state => add_plan(edit state, "sitapur", "r199", languages: 51))
}

test "a report is replaced only by the same agent's later one" {
  expect is_allowed("asha", state => add_report(edit state, "asha", 6))
  expect not is_allowed("asha", state => add_report(edit state, "asha", 4))

  // She has only a trail.
  expect not is_allowed("gita", state => add_report(edit state, "gita", 4))
  expect not is_allowed(each("sunil", "admin"), state => add_report(edit state, "asha", 6))
  expect not is_allowed("asha", state => state.handsets.remove("asha"))
  expect not is_allowed(each("asha", "sunil"), state => state.note_new_token("asha"))
  expect not is_allowed("admin", state => {
    state.note_new_token("asha")
    _ = state.handsets.update("asha", it => { it.report_number = 6 })
  })
}

test "what an agent acknowledged lasts until they report or leave" {
  leaves = each(true, false)
  expect leaves == is_allowed("admin", state => {
    if leaves { state.people.remove("asha") }
    state.handsets.remove("asha")
  })
}

test "what an agent may name is replaced only by their own later report" {
  agent = each("asha", "gita")  // Asha's report is from an earlier build, and left no trail.
  expect is_allowed(agent, state => add_trail(edit state, agent, 6))
  expect not is_allowed(agent, state => add_trail(edit state, agent, 4))
  expect not is_allowed(each("sunil", "admin"), state => add_trail(edit state, agent, 6))
  expect is_allowed("admin", state => state.trails.remove("gita"))
  expect not is_allowed("gita", state => state.trails.remove("gita"))
}

test "a report can't be named or sold by once its token is gone" {
  (agent, forgets) = (each("asha", "gita"), each(true, false))
  expect forgets == is_allowed("admin", state => {
    _ = state.people.update(agent, it => { it.token_hash = "another" })
    if forgets { state.note_new_token(agent) }
  })

  expect not is_allowed("admin", state => state.people.remove("gita"))
}

test "a version never changes its meaning" {
  key = staffed().parts.all().keys()[each(0..3)]
  expect is_allowed("meera", state => _ =
    state.parts.update(key, part => { part.replaced_at = Moment.epoch() }))
  expect not is_allowed("meera", state => _ =
    state.parts.update(key, part => { part.kind = :price(1) }))
  expect not is_allowed("meera", state => state.parts.remove(key))
}

test "a sale counts only for the agent who reports it, in their own district" {
  expect is_allowed("asha", state => add_sales(edit state, "asha", "sitapur", 4))
  expect not is_allowed("asha", state => add_sales(edit state, "asha", "gonda", 4))
  expect not is_allowed("asha", state => add_sales(edit state, "bina", "sitapur", 4))
  expect not is_allowed(
    each("meera", "admin"),
    state => add_sales(edit state, "asha", "sitapur", 4),
  )
}

test "an agent's totals are forgotten only with the agent, so that a repeat can't count again" {
  expect not is_allowed("admin", state => state.sales.forget_agent("asha"))
  expect not is_allowed("asha", state => {
    state.sales.forget_agent("asha")
    add_sales(edit state, "asha", "sitapur", 3)
  })

  expect is_allowed("admin", state => {
    state.people.remove("asha")
    state.note_dismissal("asha")
    state.sales.forget_agent("asha")
  })
}
