// The rules that `State.rules` lists. Each says whether one change keeps it.
part of state

const max_plans_in_district = 1_000
const max_languages_of_plan = 50

fn only_admin_changes_people(before: State, after: State, tx: Tx) -> Bool {
  after.people.all_changes(before.people, (_, _, _) => tx.role == access.admin_role)
}

fn only_managers_change_plans(before: State, after: State, tx: Tx) -> Bool {
  after.plans.all_changes(before.plans, ((district, _), _, _) => {
    access.may(before, tx.user_id, district, :publish)
  })
}

fn versions_keep_one_meaning(before: State, after: State) -> Bool {
  same_meaning = after.parts.all_changes(before.parts, (_, earlier, later) => {
    recorded = earlier else return true
    later is some(part) and part.means_same_as(recorded)
  })

  none_shared = after.plans.all_changes(before.plans, (_, _, plan) => {
    plan?.has_version_for_each_part() else true
  })

  same_meaning and none_shared
}

fn only_own_later_report_replaces(before: State, after: State, tx: Tx) -> Bool {
  own_handset = after.handsets.all_changes(before.handsets, (agent_id, earlier, later) => {
    if after.read_handset(agent_id, it => it.report_number) is some(number) {
      return is_own_and_not_late(before, tx, agent_id, number)
    }

    // The admin may remove it, or mark it as an old token's and change nothing else.
    tx.role == access.admin_role
      and (later is none or later == earlier.map(last => Handset { ..last, has_old_token: true }))
  })

  own_trail = after.trails.all_changes(before.trails, (agent_id, _, later) => match later {
    some(trail) => is_own_and_not_late(before, tx, agent_id, trail.last_number)
    none => tx.role == access.admin_role
  })

  own_handset and own_trail
}

fn is_own_and_not_late(before: State, tx: Tx, agent_id: Str, number: Int) -> Bool {
  agent_id == tx.user_id and number >= (before.last_report(agent_id) else 0)
}

fn acknowledged_holdings_last(before: State, after: State, tx: Tx) -> Bool {
  after.handsets.all_changes(before.handsets, (agent_id, earlier, later) => {
    last = earlier else return true
    kept = later else return not after.people.has(agent_id)
    agent_id == tx.user_id or (kept.holds == last.holds and kept.reported_at == last.reported_at)
  })
}

fn reports_end_with_their_token(before: State, after: State) -> Bool {
  after.people.all_changes(before.people, (id, earlier, later) => {
    earlier is none or later?.token_hash == earlier?.token_hash or after.last_report(id) is none
  })
}

fn sales_count_once(before: State, after: State, tx: Tx) -> Bool {
  posted_in: Text? = if after.people.get(tx.user_id)?.job is some(:agent(posting)) {
    posting.district
  } else {
    none
  }

  after.sales.keeps_agents_totals(before.sales, tx.now, agent_id => after.people.has(agent_id))
    and after.sales.counts_only_rises(before.sales, tx.now, tx.user_id, posted_in)
}

fn catalogs_keep_quotas(before: State, after: State) -> Bool {
  after.plans.all_changes(before.plans, ((district, _), _, plan) => {
    after.plans.count_under(district) <= max_plans_in_district
      and (plan?.translations.size else 0) <= max_languages_of_plan
  })
}
