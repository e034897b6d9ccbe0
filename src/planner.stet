// Compares what a handset holds with its district's catalog, and chooses its next batch.
import ./batch { Batch, Change }
import ./handsets { Handset }
import ./offers { Holding }
import ./people { Agent, Posting }
import ./plans { Paise, Plan }
import ./ranking { Candidate, Need }
import ./sales { Popularity }
import ./state { State }

// A plan without a translation can't be sold, so to that language's agents it's as if withdrawn.
pub fn is_on_offer(state: State, posting: Posting, name: Str) -> Bool {
  claim result
    == (state.plans.row((posting.district, name)) is some(plan)
      and plan.translations.has(posting.language))

  price_on_offer(state, posting, name) is not none
}

pub fn price_on_offer(state: State, posting: Posting, name: Str) -> Paise? {
  // `get` would copy all of the plan's translations.
  try state.plans.read((posting.district, name), plan => {
    if plan.translations.has(posting.language) { some(plan.price.value) } else { none }
  })
}

// The plan that's likeliest to be sold by mistake goes first.
fn withdrawals(
  state: State,
  posting: Posting,
  handset: Handset,
  popularity: Popularity,
) -> List<Change> {
  claim every name, _ in handset.holds {
    is_on_offer(state, posting, name) or any change in result { change.plan == name }
  }

  claim every change in result { not is_on_offer(state, posting, change.plan) }
  claim every change in result {
    handset.holds.has(change.plan) and offers.is_withdrawal(change)
  }

  names = handset.holds.keys().filter(name => not is_on_offer(state, posting, name))
  names.sorted_by(name => (-popularity.of(name), name[..])).map(name => offers.withdrawal(name))
}

fn offers_for(
  state: State,
  agent: Agent,
  handset: Handset,
  popularity: Popularity,
) -> List<Change> {
  var candidates = List<Candidate>()
  for (district, name) in state.plans.all().under(agent.posting.district).keys() {
    held = handset.holds.get(name) else Holding {}
    _ = state.plans.read((district, name), plan => {
      offer = offers.offer_for(name, plan, agent.posting.language, held) else return
      need = need_for(state, agent, name, plan, held)
      candidates.push(Candidate { change: offer.change(), need, popularity: popularity.of(name) })
    })
  }

  ranking.most_useful_first(candidates).map(candidate => candidate.change)
}

// A handset has waited for a part since the edition that it holds was replaced, however often that
// has happened again. If it holds none, it has waited since there was one for this agent to have.
fn need_for(state: State, agent: Agent, name: Str, plan: Plan, held: Holding) -> Need {
  translation = plan.translations[agent.posting.language]
  var need: Need? = none
  for (held_version, version, timeline) in [
    (held.terms, plan.terms.version, plan.terms.timeline),
    (held.price, plan.price.version, plan.price.timeline),
    (held.commission, plan.commission.version, plan.commission.timeline),
    (held.translation, translation.version, translation.timeline),
  ] {
    if held_version == version { continue }
    replaced_at = state.part(agent.posting.district, name, held_version)?.replaced_at
    waiting_since = replaced_at else max(timeline.first_at, agent.assigned_at)
    of_part = Need { urgency: timeline.urgency_since(waiting_since), waiting_since }
    need = need?.joined(of_part) else of_part
  }

  need else panic("a plan is offered only if the handset lacks a part of it")
}

pub fn next_batch(state: State, agent: Agent, handset: Handset) -> Batch {
  claim result.size() <= handset.max_bytes

  // If anything is offered, each plan that's held is either still on offer or withdrawn.
  claim if not result.offers.is_empty() {
    every name, _ in handset.holds {
      is_on_offer(state, agent.posting, name)
        or any change in result.withdrawals { change.plan == name }
    }
  }

  // A plan that's on offer is never withdrawn.
  claim every change in result.withdrawals { not is_on_offer(state, agent.posting, change.plan) }

  // Each line among the withdrawals tells the handset to drop a plan that it holds.
  claim every change in result.withdrawals {
    handset.holds.has(change.plan) and offers.is_withdrawal(change)
  }

  popularity = state.sales.popularity(agent.posting.district, handset.reported_at)
  batch.fill(
    withdrawals(state, agent.posting, handset, popularity),
    offers_for(state, agent, handset, popularity),
    handset.max_bytes,
  )
}
