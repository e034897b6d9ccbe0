// What an agent can sell, going by what their handset has acknowledged.
import json { Json }
import ./offers { Holding }
import ./people { Posting }
import ./planner { is_on_offer, price_on_offer }
import ./plans { Paise, Version }
import ./state { State }

spec fn is_terms(state: State, district: Str, name: Str, version: Version) -> Bool {
  state.parts.row((district, name, version)) is some(part) and part.kind is :terms
}

spec fn is_price_for(
  state: State,
  district: Str,
  name: Str,
  version: Version,
  terms: Version,
) -> Bool {
  state.parts.row((district, name, version)) is some(part)
    and part.kind is :price(_)
    and part.terms == terms
}

spec fn is_local_translation_of(
  state: State,
  posting: Posting,
  name: Str,
  version: Version,
  terms: Version,
) -> Bool {
  state.parts.row((posting.district, name, version)) is some(part)
    and part.kind is :translation(language)
    and language == posting.language
    and part.terms == terms
}

// The parts have to match each other, but needn't be the latest.
pub fn can_sell(state: State, posting: Posting, name: Str, held: Holding) -> Bool {
  claim result
    == (is_on_offer(state, posting, name)
      and held.terms is some(terms)
      and held.price is some(price)
      and held.translation is some(translation)
      and is_terms(state, posting.district, name, terms)
      and is_price_for(state, posting.district, name, price, terms)
      and is_local_translation_of(state, posting, name, translation, terms))

  // Nobody is shown as able to sell a plan that their district no longer has.
  claim if result { state.plans.row((posting.district, name)) is not none }

  terms_part = state.part(posting.district, name, held.terms) else return false
  price_part = state.part(posting.district, name, held.price) else return false
  translation_part = state.part(posting.district, name, held.translation) else return false
  terms_part.kind is :terms
    and price_part.kind is :price(_)
    and translation_part.kind == :translation(posting.language)
    and price_part.terms == held.terms
    and translation_part.terms == held.terms
    and is_on_offer(state, posting, name)
}

// `held_paise` is none if this district never published that price, and `current_paise` is none if
// the plan is no longer offered to this agent.
pub data OutdatedPrice {
  plan: Text,
  held_paise: Paise?,
  current_paise: Paise?,
  replaced_at: Moment?,
}

pub OutdatedPrice is Json { writes_null = true }

// This compares amounts, since new terms give the same amount another version.
pub fn outdated_price(state: State, posting: Posting, name: Str, held: Holding) -> OutdatedPrice? {
  if held.price is none { return none }

  part = state.part(posting.district, name, held.price)
  held_paise: Paise? = if part?.kind is some(:price(paise)) { paise } else { none }
  current_paise = price_on_offer(state, posting, name)
  if held_paise is not none and held_paise == current_paise { return none }
  OutdatedPrice { plan: name, held_paise, current_paise, replaced_at: part?.replaced_at }
}
