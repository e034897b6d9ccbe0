import server/saved_state
import ./people { Person, Territory }
import ./state { State }

const routine = Notice { urgency: :routine, at: Moment.epoch() }
const hindi = Wording { name: "महीना पैक", description: "28 दिन" }

fn draft(validity_days: ValidityDays, price_paise: Paise) -> Draft {
  Draft { terms: Terms { validity_days }, price_paise, commission_paise: 600 }
}

fn translated() -> Plan {
  var plan = publish(none, draft(28, 19_900), routine.at)
  plan.translate("hi", hindi, routine)
  plan
}

test "a new price changes only the price's version, and the old price gets its own back" {
  before = translated()
  var plan = publish(before, draft(28, 20_900), routine.at)
  expect plan.price.version != before.price.version
  expect plan.terms.version == before.terms.version
  expect plan.commission.version == before.commission.version
  expect plan.translations["hi"].version == before.translations["hi"].version

  plan.set_price(19_900, routine)
  expect plan.price.version == before.price.version
}

test "new terms drop the translations, and give every part a new version" {
  before = translated()
  var plan = publish(before, draft(24, 19_900), routine.at)
  expect plan.translations.is_empty()
  expect plan.price.version != before.price.version
  expect plan.commission.version != before.commission.version

  plan.translate("hi", hindi, routine)
  expect plan.translations["hi"].version != before.translations["hi"].version
}

test "different parts with equal content have different versions" {
  var plan = translated()
  plan.set_commission(19_900, routine)
  plan.translate("mr", hindi, routine)
  expect plan.commission.version != plan.price.version
  expect plan.translations["mr"].version != plan.translations["hi"].version
}

// A plan with whichever versions and values a test chooses, in the order that a report has them.
fn forged(parts: [(u8, u8)]) -> Plan {
  Plan {
    terms: forged_edition(parts, 0, Terms { validity_days: 1, sms: parts[0].1 }),
    price: forged_edition<Paise>(parts, 1, parts[1].1),
    commission: forged_edition<Paise>(parts, 2, parts[2].1),
    translations: Map<Language, Edition<Wording>>.of_pairs([
      ("hi", forged_edition(parts, 3, Wording { name: "Pack", description: "{parts[3].1}" })),
    ]),
  }
}

fn forged_edition<T: Json + Owned>(parts: [(u8, u8)], at: Int, take value: T) -> Edition<T> {
  var made = edition("part {at}", value, [parts[0].0; 6], none, routine)
  made.version = [parts[at].0; 6]
  made
}

fn may_replace(earlier: Plan, later: Plan) -> Bool {
  var before = State()
  before.people.put("meera", Person {
    name: "Meera",
    job: :manager(Territory { districts: ["sitapur"] }),
    token_hash: "",
    assigned_at: routine.at,
  })

  before.set_plan("sitapur", "r199", earlier, routine.at)
  var after = copy before, tx = saved_state.fake_tx("meera", routine.at, 0)
  after.set_plan("sitapur", "r199", later, routine.at)
  saved_state.run_rules(before, after, edit tx)
  tx.broken_rule is none
}

test "however versions clash, a plan is saved exactly if each of them stands for one thing" {
  earlier: List<(u8, u8)> = [(0, 0), (1, 0), (2, 0), (3, 0)]
  var later: List<(u8, u8)> = if each(false, true) {
    earlier
  } else {
    [(4, 0), (5, 0), (6, 0), (7, 0)]
  }

  later[each(0..4)] = (u8(each(0..9)), u8(each(0..2)))

  var meanings = Map<u8, Set<Text>>()
  for parts in [earlier, later] {
    for kind, (version, value) in parts {
      meanings.get_or_insert(version, Set()).add("part {kind} is {value}, for terms {parts[0].0}")
    }
  }

  expect may_replace(forged(earlier), forged(later)) == meanings.all((_, all) => all.size == 1)
}
