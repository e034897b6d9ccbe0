// The one route that handsets use. It takes a report, and answers with the next batch.
import server/http { Request, Response, SignedIn }
import server/saved_state { Tx }
import server/verbs { Verbs }
import ./access
import ./handsets { Handset, Report }
import ./people { Agent, Posting }
import ./planner
import ./readiness
import ./sales
import ./state { database, State }
import ./warnings
import ./withdrawals

pub fn add_routes(edit router: http.Router<Text>) { router.write("POST /sync", sync) }

// Nothing is saved about what's sent, so whatever a lost reply had is simply chosen again. A repeat
// gets a fresh batch even under an idempotency key, since a stored one could miss a withdrawal.
fn sync(caller: SignedIn<Text>, request: Request, report: Report) -> Response {
  claim if succeeds {
    result.bytes() is some(body) and body.size <= report.max_bytes
  }

  claim before save_report(_, _, given) { identical(given, report) }
  claim before reply(_, agent, handset, wants_warnings) {
    (any save_report(_, _, _) returned saved { identical(saved, some((agent, handset))) })
      and wants_warnings == report.warnings
  }

  claim if succeeds and not report.more {
    any reply(_, _, _, _) returned made { identical(made, result) }
  }

  claim if succeeds and report.more {
    result.status == 202 and result.bytes() is some(body) and body.size == 0
  }

  report.check()
  (agent, handset) = database.change(caller, (state, tx) => save_report(edit state, tx, report))
    else return http.empty(202)

  // Other writers needn't wait while the batch is chosen. It's for the posting that the report was
  // saved under, so that a move in between can't bring a withdrawal that the next report forgets.
  database.read(request, state => reply(state, agent, handset, report.warnings))
}

// Whether the last report that was acknowledged under an agent's token held a plan's terms, a price
// and a translation, and wasn't due its withdrawal.
spec fn is_selling(state: State, agent: Str, name: Str) -> Bool {
  state.handsets.row(agent) is some(last)
    and not last.has_old_token
    and last.holds.get(name) is some(held)
    and held.terms is not none
    and held.price is not none
    and held.translation is not none
    and not last.due_withdrawal.has(name)
}

// Returns none for a piece.
fn save_report(edit state: State, tx: Tx, report: Report) -> (Agent, Handset)? {
  proved require report.is_well_formed()
  spec agent = tx.user_id
  spec base = (old state).base_of(agent, report)

  claim succeeds
    == ((old state).people.row(agent)?.job is some(:agent(_))
      and (old state).can_accept(agent, report))
  claim if fails { identical(state, old state) }
  claim if succeeds { state.has_accepted(old state, agent, report) }
  claim state.keeps_used_numbers(old state, agent)

  // It acknowledges all that it stands for, unless it's a piece.
  claim if succeeds { (result is none) == report.more }
  claim if succeeds and result is some((_, handset)) { handset.max_bytes == report.max_bytes }
  claim if succeeds and result is some((_, handset)) {
    base is some(earlier)
      and report.stands_for(handset.holds, earlier)
      and handset.report_number == report.number
      and handset.reported_at == tx.now
      and not handset.has_old_token
      and identical(state.handsets.row(agent), some(handset))
  }

  // It's saved with the withdrawals that it's due, under its agent's own posting.
  claim if succeeds and result is some((seller, handset)) {
    state.people.row(agent) is some(person)
      and person.job == :agent(seller.posting)
      and person.assigned_at == seller.assigned_at
      and (not state.knows_its_parts()
        or withdrawals.are_due(state, seller.posting, handset, handset.due_withdrawal))
      and every name: Text {
        handset.not_yet_selling.has(name)
          == (handset.holds.has(name) and not is_selling(old state, agent, name))
      }
  }

  // No plan comes to be sold unless this report makes it sellable.
  claim if succeeds and result is some((seller, handset)) {
    every name, held in handset.holds {
      if is_selling(state, agent, name) and not is_selling(old state, agent, name) {
        readiness.can_sell(state, seller.posting, name, held)
      }
    }
  }

  claim if report.more {
    identical(state.handsets, old state.handsets)
      and identical(state.people, old state.people)
      and identical(state.plans, old state.plans)
      and identical(state.parts, old state.parts)
      and identical(state.listings, old state.listings)
      and identical(state.sales, old state.sales)
  }

  claim if succeeds {
    state.people.row(tx.user_id)?.job is some(:agent(posted))
      and state.sales.adds_rises_to(
        old state.sales,
        tx.user_id,
        posted.district,
        sales.week_until(tx.now).first,
      )
  }

  seller = access.agent(state, tx.user_id)
  holds = state.accept(tx.user_id, report)
  if report.more { return none }

  not_yet_selling =
    state.handsets.read(tx.user_id, last => last.not_yet_selling_in(holds)) else holds.keys()
  var handset = Handset {
    report_number: report.number,
    reported_at: tx.now,
    max_bytes: report.max_bytes,
    holds,
    not_yet_selling: Set.of(not_yet_selling),
  }

  handset.due_withdrawal = withdrawals.all_due(state, seller.posting, handset, skips_current: true)
  state.handsets.put(tx.user_id, handset)
  record_sales(edit state, tx, seller.posting, report, handset)
  (seller, handset)
}

// Only the sales of plans that the agent can sell are counted, and not those from before the day
// that they moved here.
fn record_sales(edit state: State, tx: Tx, posting: Posting, report: Report, handset: Handset) {
  claim state.sales.adds_rises_to(
    old state.sales,
    tx.user_id,
    posting.district,
    sales.week_until(tx.now).first,
  )

  var sellable = Set<Text>()
  for _, totals in report.sales.by_day {
    for name, _ in totals { sellable.add(name) }
  }

  sellable.retain(
    name => handset.holds.get(name) is some(held) and readiness.can_sell(state, posting, name, held)
  )

  moved_at = state.people.get(tx.user_id)?.moved_at
  for day, totals in report.sales.by_day {
    if moved_at is some(at) and day < sales.day_of(at) { continue }
    counted =
      totals.filter_map((name, total) => if sellable.has(name) { (name, total) } else { none })
    state.sales.record(tx.user_id, posting.district, day, counted, tx.now)
  }
}

fn reply(state: State, agent: Agent, handset: Handset, wants_warnings: Bool) -> Response {
  claim result.bytes() is some(body) and body.size <= handset.max_bytes
  claim result.status == 200

  // The batch is the same whether or not warnings follow it.
  spec chosen = planner.next_batch(state, agent, handset)
  claim if not wants_warnings { result.bytes() == chosen.body([]) }
  claim if wants_warnings {
    result.bytes() == chosen.body(warnings.after(state, agent.posting, handset, chosen))
  }

  // `withdrawals-due` is set if there are any, and only ever to their number.
  spec due_count = chosen.all_withdrawals().size
  spec header = http.HeaderToSet.of("withdrawals-due")
  claim if due_count > 0 {
    any Response.set_header(_, name, _) returned _ { identical(name, header) }
  }

  claim before Response.set_header(_, name, value) {
    if identical(name, header) { due_count > 0 and value == "{due_count}" }
  }

  batch = planner.next_batch(state, agent, handset)
  warned = if wants_warnings { warnings.after(state, agent.posting, handset, batch) } else { [] }
  var response = http.bytes(200, "application/x-ndjson", batch.body(warned))
  response.set_header("changes-left", "{batch.changes_left()}")
  if batch.next_bytes() is some(size) { response.set_header("next-bytes", "{size}") }

  // Those in the body count too, since the signal may drop before it arrives.
  due = batch.withdrawals_due()
  if due > 0 { response.set_header("withdrawals-due", "{due}") }
  response
}
