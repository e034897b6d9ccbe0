// Compares what a handset holds with its district's catalog, and chooses its next batch.
import ./batch { Batch, Line }
import ./handsets { Handset }
import ./offers { Holding }
import ./people { Agent, Posting }
import ./plans { Edition, Plan, Version }
import ./ranking { Candidate, Need }
import ./readiness
import ./sales { Popularity }
import ./state { State }
import ./withdrawals { is_due_withdrawal }

part planner_spec

// The plan that's likeliest to be sold by mistake goes first.
fn withdrawals_for(names: Set<Text>, popularity: Popularity) -> List<Line> {
  claim every name in names {
    any line in result { line.plan == name }
  }

  claim every line in result { names.has(line.plan) and offers.is_withdrawal(line) }
  claim result.all_distinct(line => line.plan)
  claim batch.is_in_order(result, line => -popularity.of(line.plan))

  names.keys()
    .sorted_by(name => (-popularity.of(name), name[..]))
    .map(name => offers.withdrawal(name))
}

fn candidates(
  state: State,
  agent: Agent,
  handset: Handset,
  to_withdraw: Set<Text>,
  popularity: Popularity,
) -> List<Candidate> {
  proved require withdrawals.are_due(state, agent.posting, handset, to_withdraw)
  claim every it in result { is_line_of_due_offer(state, agent.posting, handset, it.line) }
  claim every name: Text {
    if is_due_offer(state, agent.posting, handset, name) {
      any it in result { it.line.plan == name }
    }
  }

  claim result.all_distinct(it => it.line.plan)
  claim every it in result {
    ranking.rank(it.need, it.popularity) == rank_of(state, agent, handset, popularity, it.line.plan)
  }

  var found = List<Candidate>()
  keys = state.plans.all().under(agent.posting.district).keys()
  for at, (district, name) in keys {
    invariant every it in found { is_line_of_due_offer(state, agent.posting, handset, it.line) }
    invariant every it in found {
      any i in 0..at { keys[i].1 == it.line.plan }
    }

    invariant every i in 0..at {
      if is_due_offer(state, agent.posting, handset, keys[i].1) {
        any it in found { it.line.plan == keys[i].1 }
      }
    }

    invariant found.all_distinct(it => it.line.plan)
    invariant every it in found {
      ranking.rank(it.need, it.popularity)
        == rank_of(state, agent, handset, popularity, it.line.plan)
    }

    held = if to_withdraw.has(name) { Holding {} } else { handset.holds.get(name) else Holding {} }
    _ = state.plans.read((district, name), plan => {
      line = offers.update(name, plan, agent.posting.language, held) else return
      need = need_for(state, agent, name, plan, held)
      found.push(Candidate { line: line, need, popularity: popularity.of(name) })
    })
  }

  found
}

fn offers_for(
  state: State,
  agent: Agent,
  handset: Handset,
  to_withdraw: Set<Text>,
  popularity: Popularity,
) -> List<Line> {
  proved require withdrawals.are_due(state, agent.posting, handset, to_withdraw)
  claim every line in result { is_line_of_due_offer(state, agent.posting, handset, line) }
  claim every name: Text {
    if is_due_offer(state, agent.posting, handset, name) {
      any line in result { line.plan == name }
    }
  }

  claim result.all_distinct(line => line.plan)
  claim batch.is_in_order(result, line => rank_of(state, agent, handset, popularity, line.plan))

  ranking.most_useful_first(candidates(state, agent, handset, to_withdraw, popularity))
    .map(it => it.line)
}

// A handset has waited for a part since the edition that it holds was replaced, however often that
// has happened again. If it holds none, it has waited since there was one for this agent to have.
fn need_for(state: State, agent: Agent, name: Str, plan: Plan, held: Holding) -> Need {
  claim result == need_of(state, agent, name, plan, held)

  // A price that's critical stays so, whatever travels with it.
  claim if held.price != plan.price.version and plan.price.timeline.urgency is :critical {
    result.urgency is :critical
  }

  translation = plan.translations[agent.posting.language]
  var need: Need? = none
  for (held_version, version, timeline) in [
    (held.terms, plan.terms.version, plan.terms.timeline),
    (held.price, plan.price.version, plan.price.timeline),
    (held.commission, plan.commission.version, plan.commission.timeline),
    (held.translation, translation.version, translation.timeline),
  ] {
    if held_version == version { continue }
    replaced_at = state.part(agent.posting.district, name, held_version)?.replaced_at
    waiting_since = replaced_at else max(timeline.first_at, agent.assigned_at)
    of_part = Need { urgency: timeline.urgency_since(waiting_since), waiting_since }
    need = need?.joined(of_part) else of_part
  }

  need else panic("a plan is offered only if the handset lacks a part of it")
}

pub fn next_batch(state: State, agent: Agent, handset: Handset) -> Batch {
  claim result.size() <= handset.max_bytes

  // If anything is offered, every withdrawal that's due is sent before it.
  claim if not result.offers.is_empty() {
    every name: Text {
      if is_due_withdrawal(state, agent.posting, handset, name) {
        any line in result.withdrawals { line.plan == name }
      }
    }
  }

  // Each line among the withdrawals tells the handset to drop a plan that's due a withdrawal.
  claim every line in result.all_withdrawals() {
    is_due_withdrawal(state, agent.posting, handset, line.plan) and offers.is_withdrawal(line)
  }

  // Each offer has just the parts that the handset then lacks of a plan that's on offer.
  claim every line in result.all_offers() {
    is_line_of_due_offer(state, agent.posting, handset, line)
  }

  // No plan is withdrawn twice or offered twice, whether it's sent or left.
  claim result.all_withdrawals().all_distinct(line => line.plan)
  claim result.all_offers().all_distinct(line => line.plan)

  // No change is lost. It's either sent, or counted among those that are left.
  claim every name: Text {
    if is_due_withdrawal(state, agent.posting, handset, name) {
      any line in result.all_withdrawals() { line.plan == name }
    }
  }

  claim every name: Text {
    if is_due_offer(state, agent.posting, handset, name) {
      any line in result.all_offers() { line.plan == name }
    }
  }

  // A line is left only if it's too large for the room that remains, or is an offer behind a
  // withdrawal that's left.
  claim every line in result.withdrawals_left { result.size() + line.text.size > handset.max_bytes }

  claim if result.withdrawals_left.is_empty() {
    every line in result.offers_left { result.size() + line.text.size > handset.max_bytes }
  }

  // Lines go in order of usefulness, and no offer is crowded out by a less useful one.
  spec sold = state.sales.popularity(agent.posting.district, handset.reported_at)
  claim batch.is_in_order(result.withdrawals, it => -sold.of(it.plan))
  claim batch.is_in_order(result.offers, it => rank_of(state, agent, handset, sold, it.plan))
  claim if result.withdrawals_left.is_empty() {
    every line in result.offers_left {
      batch.total_bytes(result.withdrawals)
          + batch.bytes_ahead_of(
            line,
            result.offers,
            it => rank_of(state, agent, handset, sold, it.plan),
          )
          + line.text.size
        > handset.max_bytes
    }
  }

  popularity = state.sales.popularity(agent.posting.district, handset.reported_at)
  to_withdraw = withdrawals.all_due(state, agent.posting, handset)
  withdrawn = withdrawals_for(to_withdraw, popularity)
  offered = offers_for(state, agent, handset, to_withdraw, popularity)
  proof batch.less_useful_never_crowds_out(
    withdrawn,
    handset.max_bytes,
    it => -popularity.of(it.plan),
  )
  proof batch.less_useful_never_crowds_out(
    offered,
    handset.max_bytes - batch.total_bytes(withdrawn),
    it => rank_of(state, agent, handset, popularity, it.plan),
  )
  filled = batch.fill(withdrawn, offered, handset.max_bytes)
  prove filled.all_offers().all_distinct(line => line.plan)
  prove every line in filled.offers_left { offered.has(line) and not filled.offers.has(line) }
  filled
}

// A handset and a supervisor are never told different things. A plan that's held with matching
// parts is either sellable or withdrawn from the handset, and never both.
pub proof fn is_sellable_or_withdrawn(state: State, agent: Agent, handset: Handset, name: Str) {
  claim if next_batch(state, agent, handset) returns batch {
    if handset.holds.get(name) is some(held)
        and readiness.has_matching_parts(state, agent.posting, name, held) {
      readiness.can_sell(state, agent.posting, name, held)
        != batch.all_withdrawals().any(it => it.plan == name)
    }
  }
}

// Whatever parts it's held with, a plan that the handset would start selling is sellable.
pub proof fn starts_only_what_is_sellable(state: State, agent: Agent, handset: Handset, name: Str) {
  claim if next_batch(state, agent, handset) returns batch {
    if handset.not_yet_selling.has(name)
        and handset.holds.get(name) is some(held)
        and held.is_complete() {
      readiness.can_sell(state, agent.posting, name, held)
        != batch.all_withdrawals().any(it => it.plan == name)
    }
  }
}
