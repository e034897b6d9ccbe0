// Compares what a handset holds with its district's catalog, and chooses its next batch.
import ./batch { Batch, Change }
import ./handsets { Handset }
import ./offers { Holding }
import ./people { Posting }
import ./state { State }

// A plan without a translation can't be sold, so to that language's agents it's as if withdrawn.
pub fn is_on_offer(state: State, posting: Posting, name: Str) -> Bool {
  claim result
    == (state.plans.row((posting.district, name)) is some(plan)
      and plan.translations.has(posting.language))

  state.plans.get((posting.district, name)) is some(plan)
    and plan.translations.has(posting.language)
}

fn withdrawals(state: State, posting: Posting, handset: Handset) -> List<Change> {
  names = handset.holds.keys().filter(name => not is_on_offer(state, posting, name))
  names.sorted().map(name => offers.withdrawal(name))
}

fn offers_for(state: State, posting: Posting, handset: Handset) -> List<Change> {
  var changes = List<Change>()
  for row in state.plans.all().under(posting.district) {
    (_, name) = row.key()
    held = handset.holds.get(name) else Holding {}
    offer = offers.offer_for(name, row.value(), posting.language, held) else continue
    changes.push(offer.change())
  }

  changes
}

pub fn next_batch(state: State, posting: Posting, handset: Handset) -> Batch {
  claim result.size() <= handset.max_bytes

  // If anything is offered, each plan that's held is either still on offer or withdrawn.
  claim if not result.offers.is_empty() {
    every name, _ in handset.holds {
      is_on_offer(state, posting, name) or any change in result.withdrawals { change.plan == name }
    }
  }

  // A plan that's on offer is never withdrawn.
  claim every change in result.withdrawals { not is_on_offer(state, posting, change.plan) }

  batch.fill(
    withdrawals(state, posting, handset),
    offers_for(state, posting, handset),
    handset.max_bytes,
  )
}
