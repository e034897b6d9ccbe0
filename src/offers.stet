// What a handset is told about one plan.
import json { Json }
import ./batch { Line }
import ./plans { Edition, Paise, Plan, Terms, Version, Wording }

// The version of each part of a plan that a handset holds.
pub data Holding {
  terms: Version? = none,
  price: Version? = none,
  commission: Version? = none,
  translation: Version? = none,
}

// Whether it has all that a sale takes, in any versions.
pub fn Holding.is_complete(self) -> Bool {
  @terms is not none and @price is not none and @translation is not none
}

// The parts of a plan that a handset lacks, each with its version.
pub data Offer is Json {
  plan: Text,
  terms: (Version, Terms)?,
  price_paise: (Version, Paise)?,
  commission_paise: (Version, Paise)?,
  translation: (Version, Wording)?,
}

pub spec fn is_current(held: Holding, plan: Plan, language: Str) -> Bool {
  held.terms == plan.terms.version
    and held.price == plan.price.version
    and held.commission == plan.commission.version
    and plan.translations.get(language) is some(translation)
    and held.translation == translation.version
}

// A part is sent exactly when the handset lacks it, and then with the value of that version.
spec fn sends_if_lacking<T: Copy>(
  sent: (Version, T)?,
  edition: Edition<T>,
  held: Version?,
) -> Bool {
  match sent {
    some((version, value)) =>
      held != version and version == edition.version and identical(value, edition.value)
    none => held == edition.version
  }
}

pub spec fn Offer.has_what_is_lacking(self, plan: Plan, language: Str, held: Holding) -> Bool {
  sends_if_lacking(@terms, plan.terms, held.terms)
    and sends_if_lacking(@price_paise, plan.price, held.price)
    and sends_if_lacking(@commission_paise, plan.commission, held.commission)
    and plan.translations.get(language) is some(translation)
    and sends_if_lacking(@translation, translation, held.translation)
}

// Returns none if there's nothing to send, or the plan has no translation to send it with.
pub fn offer_for(name: Str, plan: Plan, language: Str, held: Holding) -> Offer? {
  claim (result is none)
    == (not plan.translations.has(language) or is_current(held, plan, language))

  // One offer brings the whole plan up to date, so a handset never has half of a change.
  claim if result is some(offer) {
    offer.plan == name and offer.has_what_is_lacking(plan, language, held)
  }

  translation = try plan.translations.get(language)
  offer = Offer {
    plan: name,
    terms: unless_held(plan.terms, held.terms),
    price_paise: unless_held(plan.price, held.price),
    commission_paise: unless_held(plan.commission, held.commission),
    translation: unless_held(translation, held.translation),
  }

  is_empty = offer.terms is none
    and offer.price_paise is none
    and offer.commission_paise is none
    and offer.translation is none
  if is_empty { none } else { offer }
}

fn unless_held<T: Copy>(edition: Edition<T>, held: Version?) -> (Version, T)? {
  if held == edition.version { none } else { (edition.version, edition.value) }
}

// Whether a line is JSON that reads back as the value, and then a newline.
pub spec fn line_says<T: Json>(text: [u8], value: T) -> Bool {
  text.last() == '\n' and json.spells(text[..text.size - 1], value)
}

pub fn Offer.line(self) -> Line {
  claim result.plan == @plan and line_says(result.text, self)

  Line { plan: @plan, text: "{json.encode(self)}\n" }
}

pub spec fn is_offer(line: Line, plan: Plan, language: Str, held: Holding) -> Bool {
  opaque
  any offer: Offer {
    line_says(line.text, offer)
      and offer.plan == line.plan
      and offer.has_what_is_lacking(plan, language, held)
  }
}

// The line that brings a handset up to date with a plan, if it needs one.
pub fn update(name: Str, plan: Plan, language: Str, held: Holding) -> Line? {
  claim (result is none)
    == (not plan.translations.has(language) or is_current(held, plan, language))
  claim if result is some(line) { line.plan == name and is_offer(line, plan, language, held) }

  offer_for(name, plan, language, held)?.line()
}

data Withdrawal is Json { withdraw: Text }

pub spec fn is_withdrawal(line: Line) -> Bool {
  line_says(line.text, Withdrawal { withdraw: line.plan })
}

pub fn withdrawal(name: Str) -> Line {
  claim result.plan == name and is_withdrawal(result)

  Line { plan: name, text: "{json.encode(Withdrawal { withdraw: name })}\n" }
}
