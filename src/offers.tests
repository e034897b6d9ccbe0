import ./plans { Draft }
import ./urgency { Notice }

const routine = Notice { urgency: :routine, at: Moment.epoch() }

fn translated_plan() -> Plan {
  draft = Draft { terms: Terms { validity_days: 28 }, price_paise: 19_900, commission_paise: 600 }
  var plan = plans.publish(none, draft, routine.at)
  plan.translate("hi", Wording { name: "पैक", description: "एक\nदो" }, routine)
  plan
}

test "a new plan is offered whole, on one line, and only in a language that it has" {
  plan = translated_plan()
  line = (offer_for("r199", plan, "hi", Holding {}) else panic("it's new")).line().text
  expect line.count("\n") == 1 and line.ends_with("\n")
  expect json.parse(line).at("terms").item(1).at("validity_days").int() == 28
  expect json.parse(line).at("translation").item(1).at("name").text() == "पैक"
  expect offer_for("r199", plan, "ur", Holding {}) is none
}

test "a part that's held isn't sent again" {
  var plan = translated_plan()
  held = Holding {
    terms: plan.terms.version,
    price: plan.price.version,
    commission: plan.commission.version,
    translation: plan.translations["hi"].version,
  }

  expect offer_for("r199", plan, "hi", held) is none

  plan.set_price(20_900, routine)
  line = offer_for("r199", plan, "hi", held)?.line().text
  expect line == "\{\"plan\":\"r199\",\"price_paise\":[{json.encode(plan.price.version)},20900]}\n"
}

expect withdrawal("r199").text == `{"withdraw":"r199"}` + "\n"
