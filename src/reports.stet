// Saves an agent's report, with what it acknowledges and the withdrawals that it's due.
import server/saved_state { Tx }
import ./access
import ./handsets { Handset, Report }
import ./people { Agent }
import ./readiness
import ./reported_sales
import ./state { State }
import ./withdrawals

// Returns none for a piece, which acknowledges nothing.
pub fn save(edit state: State, tx: Tx, report: Report) -> (Agent, Handset)? {
  proved require report.is_well_formed()
  spec agent_id = tx.user_id

  claim succeeds == (is_agent(old state, agent_id) and (old state).can_accept(agent_id, report))
  claim if fails { identical(state, old state) }
  claim state.keeps_used_numbers(old state, agent_id)
  claim if report.more { looks_the_same_to_supervisors(state, old state) }
  claim if succeeds {
    state.has_accepted(old state, agent_id, report)
      and reported_sales.adds_only_own_rises(state, old state, tx)
      and (result is none) == report.more
  }

  claim if succeeds and result is some((agent, handset)) {
    is_posted_as(state, agent_id, agent)
      and acknowledges(state, old state, tx, report, handset)
      and records_what_is_sold(state, old state, agent_id, agent, handset)
      and starts_only_sellable_plans(state, old state, agent_id, agent, handset)
  }

  agent = access.agent(state, tx.user_id)
  holds = state.accept(tx.user_id, report)
  if report.more { return none }

  not_yet_selling =
    state.read_handset(tx.user_id, last => last.not_yet_selling_in(holds)) else holds.keys()
  var handset = Handset {
    report_number: report.number,
    reported_at: tx.now,
    max_bytes: report.max_bytes,
    holds,
    not_yet_selling: Set.of(not_yet_selling),
  }

  handset.due_withdrawal = withdrawals.all_due(state, agent.posting, handset, skips_current: true)
  state.acknowledge(tx.user_id, handset)
  reported_sales.record(edit state, tx, agent.posting, report, handset)
  (agent, handset)
}

spec fn is_agent(state: State, id: Str) -> Bool { state.people.row(id)?.job is some(:agent(_)) }

spec fn is_posted_as(state: State, agent_id: Str, agent: Agent) -> Bool {
  state.people.row(agent_id) is some(person)
    and person.job == :agent(agent.posting)
    and person.assigned_at == agent.assigned_at
}

// A supervisor's page is made from these tables alone.
spec fn looks_the_same_to_supervisors(state: State, before: State) -> Bool {
  state.has_same_handsets(before)
    and identical(state.people, before.people)
    and identical(state.plans, before.plans)
    and identical(state.parts, before.parts)
    and identical(state.listings, before.listings)
    and identical(state.sales, before.sales)
}

// Whether `handset` is the agent's saved report, and has all that `report` stands for.
spec fn acknowledges(
  state: State,
  before: State,
  tx: Tx,
  report: Report,
  handset: Handset,
) -> Bool {
  before.base_of(tx.user_id, report) is some(base)
    and report.stands_for(handset.holds, base)
    and handset.report_number == report.number
    and handset.reported_at == tx.now
    and handset.max_bytes == report.max_bytes
    and identical(state.handset_of_present_token(tx.user_id), some(handset))
}

// Whether the last report that was acknowledged under an agent's token held a plan's terms, a price
// and a translation, and wasn't due its withdrawal.
spec fn is_selling(state: State, agent_id: Str, name: Str) -> Bool {
  state.handset_of_present_token(agent_id) is some(last)
    and last.holds.get(name) is some(held)
    and held.terms is not none
    and held.price is not none
    and held.translation is not none
    and not last.due_withdrawal.has(name)
}

// Whether a report has the withdrawals that it's due, and the plans that weren't being sold.
spec fn records_what_is_sold(
  state: State,
  before: State,
  agent_id: Str,
  agent: Agent,
  handset: Handset,
) -> Bool {
  (not state.knows_its_parts()
      or withdrawals.are_due(state, agent.posting, handset, handset.due_withdrawal))
    and every name: Text {
      handset.not_yet_selling.has(name)
        == (handset.holds.has(name) and not is_selling(before, agent_id, name))
    }
}

// No plan comes to be sold unless this report makes it sellable.
spec fn starts_only_sellable_plans(
  state: State,
  before: State,
  agent_id: Str,
  agent: Agent,
  handset: Handset,
) -> Bool {
  every name, held in handset.holds {
    if is_selling(state, agent_id, name) and not is_selling(before, agent_id, name) {
      readiness.can_sell(state, agent.posting, name, held)
    }
  }
}
