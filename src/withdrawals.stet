// Which of the plans in a report its handset has to drop.
import ./handsets { Handset }
import ./offers { Holding }
import ./people { Posting }
import ./plans { Kind, Version }
import ./readiness
import ./state { State }

// What a version stands for, if this district published it, and it had ended before the plan last
// came on offer in the agent's language.
spec fn ended_part(state: State, posting: Posting, name: Str, version: Version?) -> Kind? {
  part = try state.parts.row((posting.district, name, try version))
  since = state.offered_since(posting.district, name, posting.language)
  if part.replaced_at is not none and part.replaced_in <= since { part.kind } else { none }
}

// The rule as README.md gives it, which the code below is proved against.
pub spec fn is_due_withdrawal(state: State, posting: Posting, handset: Handset, name: Str) -> Bool {
  handset.holds.get(name) is some(held)
    and (not readiness.is_on_offer(state, posting, name)
      or ended_part(state, posting, name, held.terms) is some(:terms)
      or ended_part(state, posting, name, held.price) is some(:price(_))
      or ended_part(state, posting, name, held.translation) is some(:translation(_))
      or (handset.not_yet_selling.has(name)
        and held.terms is not none
        and held.price is not none
        and held.translation is not none
        and not readiness.can_sell(state, posting, name, held)))
}

pub spec fn are_due(state: State, posting: Posting, handset: Handset, names: Set<Text>) -> Bool {
  every name: Text {
    names.has(name) == is_due_withdrawal(state, posting, handset, name)
  }
}

// A held plan is withdrawn for any of three reasons. It isn't on offer to this agent, or the
// handset would start selling it though it isn't sellable, or it has come back without a part
// that's held.
pub fn must_withdraw(state: State, posting: Posting, handset: Handset, name: Str) -> Bool {
  claim result == is_due_withdrawal(state, posting, handset, name)

  held = handset.holds.get(name) else return false
  would_start_selling = handset.not_yet_selling.has(name) and held.is_complete()
  not readiness.is_on_offer(state, posting, name)
    or (would_start_selling and not readiness.can_sell(state, posting, name, held))
    or has_ended_part(state, posting, name, held)
}

// A plan may have been withdrawn and come back while its handset had no signal. The held parts show
// that, since they ended before it came back. An old commission misleads no customer.
fn has_ended_part(state: State, posting: Posting, name: Str, held: Holding) -> Bool {
  since = state.offered_since(posting.district, name, posting.language)
  terms = state.part(posting.district, name, held.terms)
  price = state.part(posting.district, name, held.price)
  translation = state.part(posting.district, name, held.translation)
  (terms is some(part) and part.kind is :terms and not part.outlasted(since))
    or (price is some(part) and part.kind is :price(_) and not part.outlasted(since))
    or (translation is some(part) and part.kind is :translation(_) and not part.outlasted(since))
}

// The plans that a report is due withdrawals of. This is asked twice for each report:
// - The answer as the report is saved is kept in `Handset.due_withdrawal`, which tells the next
//   report what was being sold. Other writers wait for this one, so it has `skips_current`.
// - The reply asks again, and doesn't use that answer. A manager may have changed the catalog in
//   between, and a batch's withdrawals have to be for the same catalog as its offers.
//
// `skips_current` looks no further into a plan that's already being sold with its current parts.
// Those can't have ended if the record of parts is true, but nothing checks that of an earlier
// build's data, so the reply doesn't rely on it.
pub fn all_due(
  state: State,
  posting: Posting,
  handset: Handset,
  skips_current: Bool = false,
) -> Set<Text> {
  claim if not skips_current or state.knows_its_parts() { are_due(state, posting, handset, result) }
  claim every name in handset.not_yet_selling {
    result.has(name) == is_due_withdrawal(state, posting, handset, name)
  }

  Set.of(handset.holds.keys().filter(name => {
    is_skipped = skips_current
      and not handset.not_yet_selling.has(name)
      and has_current_parts(state, posting, name, handset.holds[name])
    not is_skipped and must_withdraw(state, posting, handset, name)
  }))
}

fn has_current_parts(state: State, posting: Posting, name: Str, held: Holding) -> Bool {
  state.plans.read((posting.district, name), plan => {
    held.terms == plan.terms.version
      and held.price == plan.price.version
      and plan.translations.get(posting.language) is some(translation)
      and held.translation == translation.version
  }) else false
}
