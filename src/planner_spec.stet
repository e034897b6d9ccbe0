// What a handset is owed, and in what order, as README.md gives it. Only the planner's claims use
// this, and none of it runs.
part of planner

// What a handset has of a plan once it has stored its withdrawals.
spec fn kept_of(state: State, posting: Posting, handset: Handset, name: Str) -> Holding {
  if is_due_withdrawal(state, posting, handset, name) { return Holding {} }
  handset.holds.get(name) else Holding {}
}

// Whether a plan is on offer, and the handset lacks a part of it.
spec fn is_due_offer(state: State, posting: Posting, handset: Handset, name: Str) -> Bool {
  state.plans.row((posting.district, name)) is some(plan)
    and plan.translations.has(posting.language)
    and not offers.is_current(kept_of(state, posting, handset, name), plan, posting.language)
}

// Whether the line offers a plan that's due an offer, with just the parts that the handset lacks.
spec fn is_line_of_due_offer(state: State, posting: Posting, handset: Handset, line: Line) -> Bool {
  is_due_offer(state, posting, handset, line.plan)
    and state.plans.row((posting.district, line.plan)) is some(plan)
    and offers.is_offer(line, plan, posting.language, kept_of(state, posting, handset, line.plan))
}

// How pressing one part of a plan is, or none if the handset holds it.
spec fn need_of_part<T>(
  state: State,
  agent: Agent,
  name: Str,
  edition: Edition<T>,
  held: Version?,
) -> Need? {
  if held == edition.version { return none }
  since = if held is some(version)
      and state.parts.row((agent.posting.district, name, version))?.replaced_at is some(at) {
    at
  } else {
    max(edition.timeline.first_at, agent.assigned_at)
  }

  Need { urgency: edition.timeline.urgency_since(since), waiting_since: since }
}

spec fn most_pressing(first: Need?, second: Need?) -> Need? {
  a = first else return second
  b = second else return first
  Need {
    urgency: if a.urgency is :critical or b.urgency is :routine { a.urgency } else { b.urgency },
    waiting_since: min(a.waiting_since, b.waiting_since),
  }
}

spec fn need_of(state: State, agent: Agent, name: Str, plan: Plan, held: Holding) -> Need? {
  opaque
  translation = try plan.translations.get(agent.posting.language)
  most_pressing(
    most_pressing(
      need_of_part(state, agent, name, plan.terms, held.terms),
      need_of_part(state, agent, name, plan.price, held.price),
    ),
    most_pressing(
      need_of_part(state, agent, name, plan.commission, held.commission),
      need_of_part(state, agent, name, translation, held.translation),
    ),
  )
}

// The lower it is, the more useful the plan's offer.
spec fn rank_of(
  state: State,
  agent: Agent,
  handset: Handset,
  popularity: Popularity,
  name: Str,
) -> Int {
  opaque
  plan = state.plans.row((agent.posting.district, name)) else return 0
  need =
    need_of(state, agent, name, plan, kept_of(state, agent.posting, handset, name)) else return 0
  ranking.rank(need, popularity.of(name))
}
