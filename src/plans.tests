const routine = Notice { urgency: :routine, at: Moment.epoch() }
const hindi = Wording { name: "महीना पैक", description: "28 दिन" }

fn draft(validity_days: Days, price_paise: Paise) -> Draft {
  Draft { terms: Terms { validity_days }, price_paise, commission_paise: 600 }
}

fn translated() -> Plan {
  var plan = publish(none, draft(28, 19_900), routine.at)
  plan.translate("hi", hindi, routine)
  plan
}

test "a new price changes only the price's version, and the old price gets its own back" {
  before = translated()
  var plan = publish(before, draft(28, 20_900), routine.at)
  expect plan.price.version != before.price.version
  expect plan.terms.version == before.terms.version
  expect plan.commission.version == before.commission.version
  expect plan.translations["hi"].version == before.translations["hi"].version

  plan.set_price(19_900, routine)
  expect plan.price.version == before.price.version
}

test "new terms drop the translations, and give every part a new version" {
  before = translated()
  var plan = publish(before, draft(24, 19_900), routine.at)
  expect plan.translations.is_empty()
  expect plan.price.version != before.price.version
  expect plan.commission.version != before.commission.version

  plan.translate("hi", hindi, routine)
  expect plan.translations["hi"].version != before.translations["hi"].version
}

test "different parts with equal content have different versions" {
  var plan = translated()
  plan.set_commission(19_900, routine)
  plan.translate("mr", hindi, routine)
  expect plan.commission.version != plan.price.version
  expect plan.translations["mr"].version != plan.translations["hi"].version
}
