// Runs generated steps on the real server and on a model of each of two districts, and compares
// what handsets and supervisors are told.
import json
import time
import server/scenarios { Reply, TestClient, wait }
import ./drawn { Of2, Of3, Of4 }
import ./model { Edition, Held, Model, languages, parts_in, plan_names }
import ./phone { Phone, counts, phone_of, plenty, warning_of, withdrawals_due }
import ./scene {
  agent_form, amount_form, manager_of, plan_form, supervisor_of, the_admin, translation_form,
  with_server,
}

with scenarios

type Limit = Int where 0 <= it <= 600

// A catalog is changed in the district of the agent `near`, so that someone is there to notice.
type Step =
  | publish(near: Of2, plan: Of3, terms: Of2, price: Of2, urgency: Of3)
  | amend(near: Of2, plan: Of3, part: Of4, value: Of2, urgency: Of3)
  | withdraw(near: Of2, plan: Of3)
  | sync(agent: Of2, limit: Limit, is_reply_lost: Bool, is_short: Bool)
  | lose_part(agent: Of2, plan: Of3, part: Of4)
  | sell(agent: Of2, plan: Of3, count: Of4, is_short: Bool, warnings: Bool)
  | wait(days: Of4)
  | reassign(agent: Of2, district: Of2, language: Of2)
  | replace_token(agent: Of2, is_new_handset: Bool)

const urgencies: [Str] = ["routine", "high", "critical"]

data District { name: Text, manager: TestClient, supervisor: TestClient, model: Model = Model {} }

data Agent {
  phone: Phone,
  language: Text,
  district: Of2 = 0,
  posted_ms: Int = 0,
  held: Held = Map(),
  acknowledged: Held = Map(),
  has_new_token: Bool = false,  // and no report under it has been acknowledged
  already_sold: List<Text> = [],
  counted: Map<(Text, Int), Int> = Map(),  // the highest total reported, by plan and day
  selling: Set<Text> = Set(),              // by the handset's rule in README.md
  made_sellable: Set<Text> = Set(),        // by any report since the handset got the plan
}

data World { districts: List<District>, agents: List<Agent> }

fn District.path(self, plan: Str) -> Text { "/districts/{@name}/plans/{plan}" }

fn District.publish(edit self, plan: Str, days: Int, price: Int, urgency: Int) {
  expect @manager.put(@path(plan), plan_form(price, days, urgencies[urgency])).status() is 200 | 201

  // New terms drop only the translation that isn't published with them.
  if @model.current(plan, "terms")?.days != days { @model.set(plan, "ur", none) }

  for (part, value) in [("terms", days), ("price", price), ("commission", 600), ("hi", -1)] {
    @model.set(plan, part, Edition { days, value }, urgency)
  }
}

fn District.amend(edit self, plan: Str, part: Str, value: Int, urgency: Int) {
  days = @model.current(plan, "terms")?.days else return
  terms = @manager.get(@path(plan)).text_at("terms_version")
  reply = if languages.has(part) {
    @manager.put(
      "{@path(plan)}/translations/{part}",
      translation_form(terms, "{value}", urgencies[urgency]),
    )
  } else {
    @manager.put("{@path(plan)}/{part}", amount_form(terms, value, urgencies[urgency]))
  }

  expect reply.status() == 200
  @model.set(plan, part, Edition { days, value }, urgency)
}

fn District.withdraw(edit self, plan: Str) {
  _ = @manager.delete(@path(plan))
  for part in parts_in("hi") + ["ur"] { @model.set(plan, part, none) }
}

fn Agent.sync(edit self, model: Model, limit: Limit, is_reply_lost: Bool, is_short: Bool) {
  queue = model.queue(@held, @already_sold, @language, @posted_ms)
  everything = @phone.report(plenty, is_short).body
  var scratch = copy @phone
  expect scratch.store(everything) == queue.join(" ")

  var fitting = "", sent = List<Text>(), is_withdrawal_left = false
  var next_bytes: Int? = none
  for at, line in everything.lines() {
    is_withdrawal = queue[at].starts_with("-")
    if fitting.size + line.size + 1 <= limit and (is_withdrawal or not is_withdrawal_left) {
      fitting.add("{line}\n")
      sent.push(queue[at])
    } else {
      if is_withdrawal { is_withdrawal_left = true }
      if next_bytes is none { next_bytes = line.size + 1 }
    }
  }

  reply = @phone.report(limit, is_short)
  expect reply.body == fitting and reply.header("changes-left") == "{queue.size - sent.size}"
  if next_bytes is some(size) { expect reply.header("next-bytes") == "{size}" }
  expect withdrawals_due(reply) == queue.count(change => change.starts_with("-"))

  // A warning takes 20 bytes and a price 44, so it's the smallest limits that get most warnings.
  for room in [limit, limit % 90] { @check_warnings(model, queue, room, is_short) }
  @acknowledge(model)
  if is_reply_lost { return }

  @start_selling(reply)
  _ = @phone.store(reply.body)
  for change in sent {
    plan = change.trim_prefix("-")
    @held.retain(((name, _), _) => name != plan)
    if change != plan {
      @stop_selling(plan)
      continue
    }

    for part in parts_in(@language) {
      @held[(plan, part)] = model.current(plan, part) else panic("it's on offer")
    }
  }
}

fn Agent.acknowledge(edit self, model: Model) {
  @acknowledged = @held
  @has_new_token = false
  @already_sold = model.left_selling(@held, @already_sold, @language)
  for plan in plan_names {
    if model.can_sell(@held, plan, @language) { @made_sellable.add(plan) }
  }
}

// The handset goes by nothing but its report and the reply.
fn Agent.start_selling(edit self, reply: Reply) {
  withdrawn = reply.body.lines().filter_map(line => json.parse(line).at("withdraw").opt_text())
  if withdrawn.size < withdrawals_due(reply) { return }
  for plan, versions in @phone.holds {
    is_whole = [0, 1, 3].all(part => versions[part] is not none)
    if is_whole and not withdrawn.has(plan) { @selling.add(plan) }
  }

  // It never starts selling a plan that no report has made sellable.
  expect @selling.difference(@made_sellable).is_empty()
}

fn Agent.stop_selling(edit self, plan: Str) {
  _ = @selling.swap_remove(plan)
  _ = @made_sellable.swap_remove(plan)
}

// A report that asks for warnings gets the reply of one that doesn't, and then those that fit.
fn Agent.check_warnings(edit self, model: Model, queue: [Text], limit: Int, is_short: Bool) {
  plain = @phone.report(limit, is_short)
  var scratch = copy @phone, expected = copy plain.body
  sent = scratch.store(plain.body)
  for plan in queue {
    if plan.starts_with("-") or sent.words().has(plan) { continue }
    line = warning_of(plan)
    if model.is_due_warning(@held, @already_sold, plan, @language)
        and expected.size + line.size <= limit {
      expected.add(line)
    }
  }

  warned = @phone.report(limit, is_short, warnings: true)
  expect warned.body == expected and counts(warned) == counts(plain)
}

fn Agent.lose_part(edit self, plan: Str, part: Of4) {
  edit versions = @phone.holds.get(plan) else return
  versions[part] = none
  if versions.all(version => version is none) { _ = @phone.holds.swap_remove(plan) }
  for language in languages { _ = @held.swap_remove((plan, parts_in(language)[part])) }
  if parts_in(@language)[part] != "commission" { @stop_selling(plan) }
}

// The sale is reported at once, and again in each later report.
fn Agent.sell(edit self, edit model: Model, plan: Str, count: Int, is_short: Bool, warnings: Bool) {
  if not model.can_sell(@held, plan, @language) { return }
  day = time.Date.of(2027, 3, 1)?.plus_days(model.day()) else panic("that's a date")
  @phone.sell(plan, count, "{day}")
  _ = @phone.report(0, is_short, warnings)
  @acknowledge(model)

  edit counted = @counted.get_or_insert((plan, model.day()), 0)
  rise = max(@phone.sales["{day}"][plan] - counted, 0)
  counted += rise
  model.sales.get_or_insert((plan, model.day()), 0) += rise
}

// The agent always gets a new name, and sometimes nothing else.
fn World.reassign(edit self, at: Of2, district: Of2, language: Str) {
  edit agent = @agents[at]
  now_ms = @districts[district].model.now_ms
  form = agent_form("Agent {now_ms}", @districts[district].name, language)
  expect the_admin().put("/people/{agent.phone.id}", form).status() == 200
  if agent.district != district or agent.language != language { agent.posted_ms = now_ms }
  agent.district = district
  agent.language = language
}

fn Agent.replace_token(edit self, is_new_handset: Bool) {
  @phone.replace_token()
  @has_new_token = true
  @already_sold.clear()
  if is_new_handset {
    @held.clear()
    @phone.holds.clear()
    @phone.sales.clear()
    for plan in plan_names { @stop_selling(plan) }
  }
}

fn World.check_supervisors_view(self, district: Of2) {
  District { name, supervisor, model, .. } = @districts[district]
  views = json.parse(supervisor.get("/districts/{name}/agents").json_at("items"))
  agents = @agents.filter(agent => agent.district == district)
  expect views.root().items().map(view => view.at("id").text()) == agents.map(it => it.phone.id)
  for at, agent in agents {
    (view, held, language) = (views.root().item(at), agent.acknowledged, agent.language)
    expect view.at("language").text() == language
    expect view.at("can_sell").json() == json.encode(
      plan_names.filter(plan => not agent.has_new_token and model.can_sell(held, plan, language))
    )
    expect view.at("outdated_terms").json()
      == json.encode(plan_names.filter(plan => model.has_outdated_terms(held, plan, language)))
    shown = view.at("outdated_prices").items().map(it => {
      (it.at("plan").text(), it.at("held_paise").opt_int(), it.at("current_paise").opt_int())
    })

    expect shown == plan_names.filter(plan => model.is_outdated(held, plan, language)).map(plan => {
      (Text(plan), model.known(held, plan, "price")?.value, model.price_on_offer(plan, language))
    })
  }

  for wanted in [true, false] {
    kept = agents.filter(
      agent => wanted == plan_names.any(plan => {
        model.is_outdated(agent.acknowledged, plan, agent.language)
          or model.has_outdated_terms(agent.acknowledged, plan, agent.language)
      })
    )

    page = json.parse(supervisor.get("/districts/{name}/agents?outdated={wanted}").body)
    expect page.at("items").items().map(view => view.at("id").text()) == kept.map(it => it.phone.id)
  }
}

fn World.district_of(self, agent: Of2) -> edit District { @districts[@agents[agent].district] }

fn World.run(edit self, step: Step) {
  match step {
    :publish(near, plan, terms, price, urgency) =>
      @district_of(near).publish(plan_names[plan], 28 + terms, 100 + price, urgency)
    :amend(near, plan, part, value, urgency) => @district_of(near)
      .amend(plan_names[plan], ["price", "commission", "hi", "ur"][part], 100 + value, urgency)
    :withdraw(near, plan) => @district_of(near).withdraw(plan_names[plan])
    :sync(at, limit, is_reply_lost, is_short) => {
      edit agent = @agents[at]
      agent.sync(@districts[agent.district].model, limit, is_reply_lost, is_short)
    }
    :lose_part(at, plan, part) => @agents[at].lose_part(plan_names[plan], part)
    :sell(at, plan, count, is_short, warnings) => {
      edit agent = @agents[at]
      agent.sell(edit @districts[agent.district].model, plan_names[plan], count, is_short, warnings)
    }
    :wait(days) => @wait(25h * days)
    :reassign(at, district, language) => @reassign(at, district, languages[language])
    :replace_token(at, is_new_handset) => @agents[at].replace_token(is_new_handset)
  }

  @wait(1ms)
}

fn World.wait(edit self, duration: Duration) {
  wait(duration)
  for edit district in @districts { district.model.now_ms += duration.ms() }
}

fn new_world() -> World {
  var world = World {
    districts: ["sitapur", "gonda"].map(name => District {
      name,
      manager: manager_of(name),
      supervisor: supervisor_of(name),
    }),
    agents: languages.map(language => Agent {
      phone: phone_of(language, language: language),
      language,
    }),
  }

  // Random steps would seldom get this far by themselves. Gonda has one of Sitapur's plans at a
  // later price, one with other terms, and lacks the third.
  for (plan, days, price) in [("b", 29, 100), ("a", 28, 100), ("a", 28, 101)] {
    world.districts[1].publish(plan, days, price, 0)
    world.wait(1ms)
  }

  for plan in 0..3 {
    world.run(:publish(0, plan, 0, 0, 0))
    world.run(:amend(0, plan, 3, 0, 0))
  }

  for agent in 0..2 { world.run(:sync(agent, 600, false, false)) }
  world
}

type Steps = List<Step> where it.size <= 40

test "handsets and supervisors are told what the model says" (steps: Steps) {
  set_time_limit(120s)
  with_server(() => {
    var world = new_world()
    for step in steps[..] + [:sync(0, 600, false, false), :sync(1, 600, false, true)] {
      world.run(step)
      for district in 0..2 { world.check_supervisors_view(district) }
    }
  })
}
