// Runs generated steps on the real server and on the model, and compares what handsets and
// supervisors are told.
import json
import time
import server/scenarios { TestClient, wait }
import ./model { Edition, Held, Model, parts_in, plan_names }
import ./phone { Phone, phone_of, plenty }
import ./scene { amount_form, manager_of, plan_form, supervisor_of, translation_form, with_server }

with scenarios

type Of2 = Int where 0 <= it < 2
type Of3 = Int where 0 <= it < 3
type Of4 = Int where 0 <= it < 4
type Limit = Int where 0 <= it <= 600

type Step =
  | publish(plan: Of3, terms: Of2, price: Of2, urgency: Of3)
  | amend(plan: Of3, part: Of4, value: Of2, urgency: Of3)
  | withdraw(plan: Of3)
  | sync(agent: Of2, limit: Limit, is_reply_lost: Bool)
  | lose_part(agent: Of2, plan: Of3, part: Of4)
  | sell(agent: Of2, plan: Of3, count: Of4)
  | wait(days: Of4)

const languages: [Str] = ["hi", "ur"]
const urgencies: [Str] = ["routine", "high", "critical"]

data World {
  model: Model,
  manager: TestClient,
  supervisor: TestClient,
  phones: List<Phone>,
  held: List<Held>,
}

fn path(plan: Str) -> Text { "/districts/sitapur/plans/{plan}" }

fn World.publish(edit self, plan: Str, days: Int, price: Int, urgency: Int) {
  expect @manager.put(path(plan), plan_form(price, days, urgencies[urgency])).status() is 200 | 201
  if @model.current(plan, "terms")?.days != days {
    for language in languages { @model.set(plan, language, none) }
  }

  for (part, value) in [("terms", days), ("price", price), ("commission", 600), ("hi", -1)] {
    @model.set(plan, part, Edition { days, value }, urgency)
  }
}

fn World.amend(edit self, plan: Str, part: Str, value: Int, urgency: Int) {
  days = @model.current(plan, "terms")?.days else return
  terms = @manager.get(path(plan)).text_at("terms_version")
  reply = if languages.has(part) {
    @manager.put(
      "{path(plan)}/translations/{part}",
      translation_form(terms, "{value}", urgencies[urgency]),
    )
  } else {
    @manager.put("{path(plan)}/{part}", amount_form(terms, value, urgencies[urgency]))
  }

  expect reply.status() == 200
  @model.set(plan, part, Edition { days, value }, urgency)
}

fn World.sync(edit self, agent: Of2, limit: Limit, is_reply_lost: Bool) {
  language = languages[agent]
  queue = @model.queue(@held[agent], language)
  everything = @phones[agent].report(plenty).body
  var scratch = copy @phones[agent]
  expect scratch.store(everything) == queue.join(" ")

  var fitting = "", sent = List<Text>(), is_withdrawal_left = false
  for at, line in everything.lines() {
    is_withdrawal = queue[at].starts_with("-")
    if fitting.size + line.size + 1 <= limit and (is_withdrawal or not is_withdrawal_left) {
      fitting.add("{line}\n")
      sent.push(queue[at])
    } else if is_withdrawal {
      is_withdrawal_left = true
    }
  }

  reply = @phones[agent].report(limit)
  expect reply.body == fitting and reply.header("changes-left") == "{queue.size - sent.size}"
  @check_supervisors_view(agent)
  if is_reply_lost { return }

  _ = @phones[agent].store(reply.body)
  for change in sent {
    plan = change.trim_prefix("-")
    @held[agent].retain(((name, _), _) => name != plan)
    if change != plan { continue }
    for part in parts_in(language) {
      @held[agent][(plan, part)] = @model.current(plan, part) else panic("it's on offer")
    }
  }
}

fn World.check_supervisors_view(self, agent: Of2) {
  (held, language) = (@held[agent], languages[agent])
  view = json.parse(@supervisor.get("/districts/sitapur/agents").json_at("items.{agent}"))
  expect view.at("can_sell").json()
    == json.encode(plan_names.filter(plan => @model.can_sell(held, plan, language)))
  outdated = plan_names.filter(plan => @model.is_outdated(held, plan, language))
  expect view.at("outdated_prices")
      .items()
      .map(it => "{it.at("plan").text()} {it.at("held_paise").int()}")
    == outdated.map(plan => "{plan} {held[(plan, "price")].value}")
}

// The sale is reported at once, and again in each later report.
fn World.sell(edit self, agent: Of2, plan: Str, count: Int) {
  if not @model.can_sell(@held[agent], plan, languages[agent]) { return }
  day = time.Date.of(2027, 3, 1)?.plus_days(@model.day()) else panic("that's a date")
  @phones[agent].sell(plan, count, "{day}")
  _ = @phones[agent].report()
  @model.sales.get_or_insert((languages[agent], plan, @model.day()), 0) += count
}

fn World.run(edit self, step: Step) {
  match step {
    :publish(plan, terms, price, urgency) =>
      @publish(plan_names[plan], 28 + terms, 100 + price, urgency)
    :amend(plan, part, value, urgency) =>
      @amend(plan_names[plan], ["price", "commission", "hi", "ur"][part], 100 + value, urgency)
    :withdraw(plan) => {
      _ = @manager.delete(path(plan_names[plan]))
      for part in parts_in("hi") + ["ur"] { @model.set(plan_names[plan], part, none) }
    }
    :sync(agent, limit, is_reply_lost) => @sync(agent, limit, is_reply_lost)
    :lose_part(agent, plan, part) => if edit @phones[agent].holds.get(plan_names[plan])
        is some(versions) {
      versions[part] = none
      _ = @held[agent].swap_remove((plan_names[plan], parts_in(languages[agent])[part]))
      if versions.all(version => version is none) {
        _ = @phones[agent].holds.swap_remove(plan_names[plan])
      }
    }
    :sell(agent, plan, count) => @sell(agent, plan_names[plan], count)
    :wait(days) => {
      wait(25h * days)
      @model.now_ms += (25h * days).ms()
    }
  }

  wait(1ms)
  @model.now_ms += 1
}

type Steps = List<Step> where it.size <= 40

test "handsets and supervisors are told what the model says" (steps: Steps) {
  set_time_limit(120s)
  with_server(() => {
    var world = World {
      model: Model {},
      manager: manager_of("sitapur"),
      supervisor: supervisor_of("sitapur"),
      phones: languages.map(language => phone_of(language, language: language)),
      held: [Map(), Map()],
    }

    // Random steps would seldom get this far by themselves.
    for plan in 0..3 {
      world.run(:publish(plan, 0, 0, 0))
      world.run(:amend(plan, 3, 0, 0))
    }

    for agent in 0..2 { world.run(:sync(agent, 600, false)) }
    for step in steps { world.run(step) }
    for agent in 0..2 { world.run(:sync(agent, 600, false)) }
  })
}
