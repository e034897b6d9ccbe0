// What an agent can sell, going by what their handset has acknowledged.
import json { Json }
import ./offers { Holding }
import ./people { Posting }
import ./plans { Paise, Part, Plan, Version }
import ./state { State }

// A plan without a translation can't be sold, so to that language's agents it's as if withdrawn.
pub fn is_on_offer(state: State, posting: Posting, name: Str) -> Bool {
  claim result
    == (state.plans.row((posting.district, name)) is some(plan)
      and plan.translations.has(posting.language))

  price_on_offer(state, posting, name) is not none
}

fn price_on_offer(state: State, posting: Posting, name: Str) -> Paise? {
  // `get` would copy all of the plan's translations.
  try state.plans.read((posting.district, name), plan => {
    if plan.translations.has(posting.language) { some(plan.price.value) } else { none }
  })
}

spec fn is_terms(state: State, district: Str, name: Str, version: Version) -> Bool {
  state.parts.row((district, name, version)) is some(part) and part.kind is :terms
}

spec fn is_price_for(
  state: State,
  district: Str,
  name: Str,
  version: Version,
  terms: Version,
) -> Bool {
  state.parts.row((district, name, version)) is some(part)
    and part.kind is :price(_)
    and part.terms == terms
}

spec fn is_local_translation_of(
  state: State,
  posting: Posting,
  name: Str,
  version: Version,
  terms: Version,
) -> Bool {
  state.parts.row((posting.district, name, version)) is some(part)
    and part.kind is :translation(language)
    and language == posting.language
    and part.terms == terms
}

// Whether this district published the held terms, and the held price and local translation for
// them.
pub spec fn has_matching_parts(state: State, posting: Posting, name: Str, held: Holding) -> Bool {
  held.terms is some(terms)
    and held.price is some(price)
    and held.translation is some(translation)
    and is_terms(state, posting.district, name, terms)
    and is_price_for(state, posting.district, name, price, terms)
    and is_local_translation_of(state, posting, name, translation, terms)
}

// Whether the plan has had this part since it last came on offer in the agent's language.
spec fn belongs_to_offer(state: State, posting: Posting, name: Str, version: Version) -> Bool {
  state.parts.row((posting.district, name, version)) is some(part)
    and (part.replaced_at is none
      or part.replaced_in > state.offered_since(posting.district, name, posting.language))
}

// The parts have to match each other, but needn't be the latest. Those that went with a withdrawal
// don't count when the plan comes back, unless they come back too.
pub fn can_sell(state: State, posting: Posting, name: Str, held: Holding) -> Bool {
  claim result
    == (is_on_offer(state, posting, name)
      and held.terms is some(terms)
      and held.price is some(price)
      and held.translation is some(translation)
      and has_matching_parts(state, posting, name, held)
      and belongs_to_offer(state, posting, name, terms)
      and belongs_to_offer(state, posting, name, price)
      and belongs_to_offer(state, posting, name, translation))

  // Nobody is shown as able to sell a plan that their district no longer has.
  claim if result { state.plans.row((posting.district, name)) is not none }

  terms_part = state.part(posting.district, name, held.terms) else return false
  price_part = state.part(posting.district, name, held.price) else return false
  translation_part = state.part(posting.district, name, held.translation) else return false
  since = state.offered_since(posting.district, name, posting.language)
  terms_part.kind is :terms
    and price_part.kind is :price(_)
    and translation_part.kind == :translation(posting.language)
    and price_part.terms == held.terms
    and translation_part.terms == held.terms
    and terms_part.outlasted(since)
    and price_part.outlasted(since)
    and translation_part.outlasted(since)
    and is_on_offer(state, posting, name)
}

// Two parts of a plan share a version only if their hashes collide.
spec fn has_distinct_versions(plan: Plan, language: Str) -> Bool {
  every other, translation in plan.translations {
    translation.version != plan.terms.version
      and translation.version != plan.price.version
      and (other == language or translation.version != plan.translations.get(language)?.version)
  }
    and plan.terms.version != plan.price.version
    and plan.commission.version != plan.terms.version
    and plan.commission.version != plan.price.version
    and plan.commission.version != plan.translations.get(language)?.version
}

// An agent who has acknowledged all that they were offered is never kept from selling, nor shown as
// carrying an outdated price or outdated terms.
pub proof fn whoever_is_current_can_sell(
  state: State,
  posting: Posting,
  name: Str,
  plan: Plan,
  held: Holding,
) {
  require state.knows_its_parts(), identical(state.plans.row((posting.district, name)), some(plan))
  require offers.is_current(held, plan, posting.language),
    has_distinct_versions(plan, posting.language)
  claim can_sell(state, posting, name, held)
  claim outdated_price(state, posting, name, held) is none
  claim not has_outdated_terms(state, posting, name, held)
}

// `held_paise` is none if this district never published that price, and `current_paise` is none if
// the plan is no longer offered to this agent.
pub data OutdatedPrice {
  plan: Text,
  held_paise: Paise?,
  current_paise: Paise?,
  replaced_at: Moment?,
}

pub OutdatedPrice is Json { writes_null = true }

spec fn amount_held(state: State, district: Str, name: Str, held: Holding) -> Paise? {
  part = try state.parts.row((district, name, try held.price))
  if part.kind is :price(paise) { paise } else { none }
}

spec fn amount_on_offer(state: State, posting: Posting, name: Str) -> Paise? {
  plan = try state.plans.row((posting.district, name))
  if plan.translations.has(posting.language) { plan.price.value } else { none }
}

// A price is in order only if it's known to be the amount that the agent should charge today.
pub spec fn is_outdated(state: State, posting: Posting, name: Str, held: Holding) -> Bool {
  held.price is not none
    and not (amount_on_offer(state, posting, name) is some(current)
      and amount_held(state, posting.district, name, held) == current)
}

pub spec fn OutdatedPrice.is_true_of(self, state: State, posting: Posting, held: Holding) -> Bool {
  is_outdated(state, posting, @plan, held)
    and @held_paise == amount_held(state, posting.district, @plan, held)
    and @current_paise == amount_on_offer(state, posting, @plan)
    and held.price is some(version)
    and @replaced_at == state.parts.row((posting.district, @plan, version))?.replaced_at
}

// This compares amounts, since new terms give the same amount another version.
pub fn outdated_price(state: State, posting: Posting, name: Str, held: Holding) -> OutdatedPrice? {
  claim (result is not none) == is_outdated(state, posting, name, held)
  claim if result is some(price) {
    price.plan == name and price.is_true_of(state, posting, held)
  }

  if held.price is none { return none }

  part = state.part(posting.district, name, held.price)
  held_paise: Paise? = if part?.kind is some(:price(paise)) { paise } else { none }
  current_paise = price_on_offer(state, posting, name)
  if held_paise is not none and held_paise == current_paise { return none }
  OutdatedPrice { plan: name, held_paise, current_paise, replaced_at: part?.replaced_at }
}

// Terms are in order only if they're the ones that the agent should promise today.
pub fn has_outdated_terms(state: State, posting: Posting, name: Str, held: Holding) -> Bool {
  claim result
    == (held.terms is some(terms)
      and not (state.plans.row((posting.district, name)) is some(plan)
        and plan.translations.has(posting.language)
        and plan.terms.version == terms))

  held.terms is not none and held.terms != terms_on_offer(state, posting, name)
}

fn terms_on_offer(state: State, posting: Posting, name: Str) -> Version? {
  try state.plans.read((posting.district, name), plan => {
    if plan.translations.has(posting.language) { some(plan.terms.version) } else { none }
  })
}
