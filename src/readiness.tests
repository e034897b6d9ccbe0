import ./handsets { Handset }
import ./people { Agent }
import ./planner
import ./plans { ValidityDays, Draft, Plan, Terms, Wording }
import ./urgency { Notice }

const routine = Notice { urgency: :routine, at: Moment.epoch() }
const in_hindi = Posting { district: "sitapur", language: "hi" }
const noon = Moment.from_seconds(43_200)

// Publishes r199 in Hindi and Urdu, and returns what a Hindi handset holds once it has that.
fn publish(edit state: State, validity_days: ValidityDays, price_paise: Paise) -> Holding {
  draft = Draft { terms: Terms { validity_days }, price_paise, commission_paise: 600 }
  var plan = plans.publish(none, draft, noon)

  for language in ["hi", "ur"] {
    plan.translate(language, Wording { name: "Pack", description: "" }, routine)
  }

  state.set_plan("sitapur", "r199", plan, noon)
  all_of(plan)
}

fn all_of(plan: Plan) -> Holding {
  Holding {
    terms: plan.terms.version,
    price: plan.price.version,
    commission: plan.commission.version,
    translation: plan.translations["hi"].version,
  }
}

test "of every mix of two editions' parts, only a matching set can be sold" {
  var state = State()
  editions = [Holding {}, publish(edit state, 28, 19_900), publish(edit state, 24, 19_900)]
  (terms, price, translation) = (each(0..3), each(0..3), each(0..3))
  held = Holding {
    terms: editions[terms].terms,
    price: editions[price].price,
    translation: editions[translation].translation,
  }

  expect can_sell(state, in_hindi, "r199", held)
    == (terms != 0 and terms == price and terms == translation)
}

test "a part doesn't count for another language, district, plan or kind of part" {
  var state = State()
  held = publish(edit state, 28, 19_900)
  expect can_sell(state, in_hindi, "r199", held)
  expect not can_sell(state, Posting { ..in_hindi, language: "ur" }, "r199", held)
  expect not can_sell(state, Posting { ..in_hindi, district: "gonda" }, "r199", held)
  expect not can_sell(state, in_hindi, "r99", held)
  expect not can_sell(state, in_hindi, "r199", Holding { ..held, price: held.commission })
}

test "a price is outdated while its amount isn't the one on offer" {
  var state = State()
  held = publish(edit state, 28, 19_900)
  _ = publish(edit state, 24, 19_900)
  expect outdated_price(state, in_hindi, "r199", held) is none

  _ = publish(edit state, 28, 20_900)
  expect can_sell(state, in_hindi, "r199", held)
  expect outdated_price(state, in_hindi, "r199", held)
    == OutdatedPrice { plan: "r199", held_paise: 19_900, current_paise: 20_900, replaced_at: noon }
  expect outdated_price(state, in_hindi, "r199", Holding { ..held, price: none }) is none
}

test "a withdrawn plan's price is outdated, and so is one that was never published" {
  var state = State()
  held = publish(edit state, 28, 19_900)
  state.set_plan("sitapur", "r199", none, noon)
  expect not can_sell(state, in_hindi, "r199", held)
  expect outdated_price(state, in_hindi, "r199", held)
    == OutdatedPrice { plan: "r199", held_paise: 19_900, current_paise: none, replaced_at: noon }
  expect outdated_price(state, in_hindi, "r99", held)
    == OutdatedPrice { plan: "r99", held_paise: none, current_paise: none, replaced_at: none }
}

type Choice = Int where 1 <= it <= 2
type Event = published(days: Choice, price: Choice, hindi: Choice?) | withdrawn
type History = List<Event> where it.size <= 12

fn after(event: Event, previous: Plan?, now: Moment) -> Plan? {
  :published(validity_days, price_paise, hindi) = event else return none
  var draft = Draft { terms: Terms { validity_days }, price_paise, commission_paise: 600 }
  if hindi is some(name) {
    draft.translations["hi"] = Wording { name: "{name}", description: "" }
  }

  plans.publish(previous, draft, now)
}

fn is_withdrawn(state: State, held: Holding) -> Bool {
  holds = Map<Text, Holding>.of_pairs([("r199", held)])
  handset = Handset { report_number: 1, reported_at: noon, max_bytes: 20, holds }
  batch = planner.next_batch(state, Agent { posting: in_hindi, assigned_at: noon }, handset)
  not batch.withdrawals.is_empty()
}

// The clock moves by `tick` between events.
fn check_each_holding(history: [Event], tick: Duration = 1h) {
  var state = State(), ever_sent = List<Holding>(), since_withdrawal = List<Version?>()
  for at, event in history {
    now = noon + tick * at
    plan = after(event, state.plans.get(("sitapur", "r199")), now)
    state.set_plan("sitapur", "r199", plan, now)
    if plan is some(offered) and offered.translations.has("hi") {
      sent = all_of(offered)
      ever_sent.push(sent)
      since_withdrawal.extend([sent.terms, sent.price, sent.translation])
    } else {
      since_withdrawal.clear()
    }

    for held in ever_sent {
      is_sellable = can_sell(state, in_hindi, "r199", held)
      expect is_sellable
        == [held.terms, held.price, held.translation].all(part => since_withdrawal.has(part))
      expect is_withdrawn(state, held) == not is_sellable
    }
  }
}

test "what's been offered since the last withdrawal is sellable, and the rest is withdrawn" (
  history: History,
) {
  check_each_holding(history, tick: 1h * each(1, 0, -1))
}

test "a price that's replaced just as its plan comes back was never on offer" {
  check_each_holding([:published(2, 2, 1), :withdrawn, :published(2, 2, none), :published(2, 1, 1)])
}

test "a clock that's set back doesn't stop an agent from selling" {
  check_each_holding([:published(1, 1, 1), :published(2, 1, 1)], tick: 1h * -1)
}

test "ended terms, a price or a translation withdraws a plan alone, and nothing else does" {
  var state = State()
  ended = publish(edit state, 28, 19_900)
  state.set_plan("sitapur", "r199", none, noon)
  _ = publish(edit state, 14, 19_900)
  expect is_withdrawn(state, Holding { terms: ended.terms })
  expect is_withdrawn(state, Holding { price: ended.price })
  expect is_withdrawn(state, Holding { translation: ended.translation })
  expect not is_withdrawn(state, Holding { commission: ended.commission })
  expect not is_withdrawn(state, Holding {})

  // Neither was ever published as terms, a price or a translation.
  other: Version = each([0; 6], ended.commission else panic("it's held"))
  expect not is_withdrawn(state, Holding { terms: other, price: other, translation: other })
}
