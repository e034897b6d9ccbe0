// A plan and its parts: terms, a price, a commission and a translation for each language.
import json { Json }
import sha256
import server/store
import ./names { Language }
import ./urgency { Notice, Timeline, Urgency, timeline_after }

pub type Paise = Int where it >= 0
pub type Allowance = Int where it >= 0
pub type ValidityDays = Int where it >= 1
pub type Title = Text where 1 <= it.char_count() <= 100
pub type Prose = Text where it.char_count() <= 1_000

// An allowance that's left out isn't sent to handsets either.
pub data Terms is Json {
  validity_days: ValidityDays,
  data_mb: Allowance? = none,
  talk_minutes: Allowance? = none,
  sms: Allowance? = none,
  conditions: Prose? = none,
}

// What an agent reads to a customer.
pub data Wording is Json { name: Title, description: Prose }

// Of a part's content, and of the terms that it's for.
pub type Hash = [u8; 32]

// The start of a part's hash. Unlike a counter, it can't come to mean something else after a
// restore from a backup, and a part that's published again needn't be sent again.
pub type Version = [u8; 6]

fn version_of(hash: Hash) -> Version { [hash[0], hash[1], hash[2], hash[3], hash[4], hash[5]] }

// One published value of a part. `terms` is the version of the terms that it was published for.
// `hash` tells apart two editions that share a version, and is none if an early build saved it.
pub data Edition<T> {
  value: T,
  version: Version,
  terms: Version,
  timeline: Timeline,
  hash: Hash? = none,
}

// `terms` is none for the terms themselves.
fn edition<T: Json + Owned>(
  label: Str,
  take value: T,
  terms: Version?,
  previous: Edition<T>?,
  notice: Notice,
) -> Edition<T> {
  hash = sha256.sha256("{label} {json.encode(terms)} {json.encode(value)}")
  version = version_of(hash)
  timeline =
    timeline_after(previous?.timeline, notice, is_same_edition: previous?.version == version)
  Edition { value, version, terms: terms else version, timeline, hash }
}

fn translation_into(
  language: Language,
  wording: Wording,
  terms: Version,
  previous: Edition<Wording>?,
  notice: Notice,
) -> Edition<Wording> {
  edition("translation {language}", wording, terms, previous, notice)
}

pub type Plan {
  pub readonly terms: Edition<Terms>,
  pub readonly price: Edition<Paise>,
  pub readonly commission: Edition<Paise>,
  pub readonly translations: Map<Language, Edition<Wording>>,
}
  // Every part of a plan was published for the terms that the plan has now.
  claim @price.terms == @terms.version and @commission.terms == @terms.version
  claim every _, translation in @translations { translation.terms == @terms.version }

pub Plan is store.Row

// Whether each part that both plans have still shows the urgent changes that a handset may have
// missed.
spec fn Plan.continues(self, earlier: Plan, now: Moment) -> Bool {
  @terms.timeline.continues(earlier.terms.timeline, now)
    and @price.timeline.continues(earlier.price.timeline, now)
    and @commission.timeline.continues(earlier.commission.timeline, now)
    and every language, translation in @translations {
      if earlier.translations.get(language) is some(before) {
        translation.timeline.continues(before.timeline, now)
      }
    }
}

pub data Draft is Json {
  terms: Terms,
  price_paise: Paise,
  commission_paise: Paise,
  translations: Map<Language, Wording> = Map(),
  urgency: Urgency = :routine,
}

// The previous plan's translations are kept only if its terms are.
pub fn publish(previous: Plan?, draft: Draft, now: Moment) -> Plan {
  claim result.terms.value == draft.terms
    and result.price.value == draft.price_paise
    and result.commission.value == draft.commission_paise
  claim every language, wording in draft.translations {
    result.translations.get(language)?.value == wording
  }

  claim if previous is some(earlier) { result.continues(earlier, now) }

  notice = Notice { urgency: draft.urgency, at: now }
  terms = edition("terms", draft.terms, none, previous?.terms, notice)
  var translations = if previous is some(kept) and kept.terms.version == terms.version {
    kept.translations
  } else {
    Map<Language, Edition<Wording>>()
  }

  for language, wording in draft.translations {
    invariant every each, translation in translations {
      if previous is some(earlier) and earlier.translations.get(each) is some(replaced) {
        translation.timeline.continues(replaced.timeline, now)
      }
    }

    before = if previous is some(plan) { plan.translations.get(language) } else { none }
    translations[language] = translation_into(language, wording, terms.version, before, notice)
  }

  Plan {
    terms,
    price: edition("price", draft.price_paise, terms.version, previous?.price, notice),
    commission: edition(
      "commission",
      draft.commission_paise,
      terms.version,
      previous?.commission,
      notice,
    ),
    translations,
  }
}

pub fn Plan.set_price(edit self, paise: Paise, notice: Notice) {
  claim @continues(old self, notice.at)

  @price = edition("price", paise, @terms.version, @price, notice)
}

pub fn Plan.set_commission(edit self, paise: Paise, notice: Notice) {
  claim @continues(old self, notice.at)

  @commission = edition("commission", paise, @terms.version, @commission, notice)
}

pub fn Plan.translate(edit self, language: Language, wording: Wording, notice: Notice) {
  claim @continues(old self, notice.at)

  previous = @translations.get(language)
  @translations[language] = translation_into(language, wording, @terms.version, previous, notice)
}

pub type Kind = terms | price(Paise) | commission | translation(Language)

// What a version stands for. It's kept for good, since a handset may still report it months later.
pub data Part {
  kind: Kind,
  terms: Version,
  replaced_at: Moment? = none,
  hash: Hash? = none,
  replaced_in: Int = 0,  // the revision of its plan's Listing, once it's replaced
}

fn Edition.as_part(self, take kind: Kind) -> Part { Part { kind, terms: @terms, hash: @hash } }

pub fn Part.means_same_as(self, earlier: Part) -> Bool {
  @kind == earlier.kind
    and @terms == earlier.terms
    and (earlier.hash is none or @hash == earlier.hash)
}

pub fn Part.outlasted(self, revision: Int) -> Bool {
  @replaced_at is none or @replaced_in > revision
}

pub spec fn Plan.uses(self, version: Version) -> Bool {
  version == @terms.version
    or version == @price.version
    or version == @commission.version
    or any _, translation in @translations { translation.version == version }
}

// Whether the plan has a part of this version, and `part` says truly what that is.
pub spec fn Plan.has_part(self, version: Version, part: Part) -> Bool {
  part.terms == @terms.version and match part.kind {
    :terms => version == @terms.version
    :price(paise) => version == @price.version and paise == @price.value
    :commission => version == @commission.version
    :translation(language) => @translations.get(language)?.version == version
  }
}

pub fn Plan.parts(self) -> Map<Version, Part> {
  claim every version: Version { result.has(version) == @uses(version) }
  claim every version, part in result { @has_part(version, part) and part.replaced_at is none }

  var parts = Map<Version, Part>()
  parts[@terms.version] = Part { kind: :terms, terms: @terms.version, hash: @terms.hash }
  parts[@price.version] = @price.as_part(:price(@price.value))
  parts[@commission.version] = @commission.as_part(:commission)
  for language, translation in @translations {
    invariant every version, _ in parts { @uses(version) }
    invariant parts.has(@terms.version)
      and parts.has(@price.version)
      and parts.has(@commission.version)
    invariant every each, done in @translations { _rest.has(each) or parts.has(done.version) }

    parts[translation.version] = translation.as_part(:translation(language))
  }

  parts
}

pub fn Plan.has_version_for_each_part(self) -> Bool { @parts().size == 3 + @translations.size }
