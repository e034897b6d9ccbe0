// Which of the sales in a report count for its agent's district.
import server/saved_state { Tx }
import ./handsets { Handset, Report }
import ./people { Posting }
import ./readiness
import ./sales
import ./state { State }

// Only the sales of plans that the agent can sell are counted, and not those from before the day
// that they moved here.
pub fn record(edit state: State, tx: Tx, posting: Posting, report: Report, handset: Handset) {
  claim state.sales.adds_rises_to(
    old state.sales,
    tx.user_id,
    posting.district,
    sales.week_until(tx.now).first,
  )

  var sellable = Set<Text>()
  for _, totals in report.sales.by_day {
    for name, _ in totals { sellable.add(name) }
  }

  sellable.retain(
    name => handset.holds.get(name) is some(held) and readiness.can_sell(state, posting, name, held)
  )

  moved_at = state.people.get(tx.user_id)?.moved_at
  for day, totals in report.sales.by_day {
    if moved_at is some(at) and day < sales.day_of(at) { continue }
    counted =
      totals.filter_map((name, total) => if sellable.has(name) { (name, total) } else { none })
    state.sales.record(tx.user_id, posting.district, day, counted, tx.now)
  }
}

// Whether the only news in the sales is that the caller's totals rose, and those of the district
// where they're an agent by the same amounts.
pub spec fn adds_only_own_rises(state: State, before: State, tx: Tx) -> Bool {
  state.people.row(tx.user_id)?.job is some(:agent(posting))
    and state.sales.adds_rises_to(
      before.sales,
      tx.user_id,
      posting.district,
      sales.week_until(tx.now).first,
    )
}
