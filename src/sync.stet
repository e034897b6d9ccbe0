// The one route that handsets use. It takes a report, and answers with the next batch.
import server/http { Request, Response, SignedIn }
import server/verbs { Verbs }
import ./handsets { Handset, Report }
import ./people { Agent }
import ./planner
import ./reports
import ./state { database, State }
import ./warnings

pub fn add_routes(edit router: http.Router<Text>) { router.write("POST /sync", sync) }

// Nothing is saved about what's sent, so whatever a lost reply had is simply chosen again. A repeat
// gets a fresh batch even under an idempotency key, since a stored one could miss a withdrawal.
fn sync(caller: SignedIn<Text>, request: Request, report: Report) -> Response {
  claim if succeeds {
    result.bytes() is some(body) and body.size <= report.max_bytes
  }

  claim before reports.save(_, _, given) { identical(given, report) }
  claim before reply(_, agent, handset, wants_warnings) {
    (any reports.save(_, _, _) returned saved { identical(saved, some((agent, handset))) })
      and wants_warnings == report.warnings
  }

  claim if succeeds and not report.more {
    any reply(_, _, _, _) returned made { identical(made, result) }
  }

  claim if succeeds and report.more {
    result.status == 202 and result.bytes() is some(body) and body.size == 0
  }

  report.check()
  (agent, handset) = database.change(caller, (state, tx) => reports.save(edit state, tx, report))
    else return http.empty(202)

  // Other writers needn't wait while the batch is chosen. It's for the posting that the report was
  // saved under, so that a move in between can't bring a withdrawal that the next report forgets.
  database.read(request, state => reply(state, agent, handset, report.warnings))
}

fn reply(state: State, agent: Agent, handset: Handset, wants_warnings: Bool) -> Response {
  claim result.bytes() is some(body) and body.size <= handset.max_bytes
  claim result.status == 200

  // The batch is the same whether or not warnings follow it.
  spec chosen = planner.next_batch(state, agent, handset)
  claim if not wants_warnings { result.bytes() == chosen.body([]) }
  claim if wants_warnings {
    result.bytes() == chosen.body(warnings.after(state, agent.posting, handset, chosen))
  }

  // `withdrawals-due` is set if there are any, and only ever to their number.
  spec due_count = chosen.all_withdrawals().size
  spec header = http.HeaderToSet.of("withdrawals-due")
  claim if due_count > 0 {
    any Response.set_header(_, name, _) returned _ { identical(name, header) }
  }

  claim before Response.set_header(_, name, value) {
    if identical(name, header) { due_count > 0 and value == "{due_count}" }
  }

  batch = planner.next_batch(state, agent, handset)
  warned = if wants_warnings { warnings.after(state, agent.posting, handset, batch) } else { [] }
  var response = http.bytes(200, "application/x-ndjson", batch.body(warned))
  response.set_header("changes-left", "{batch.changes_left()}")
  if batch.next_bytes() is some(size) { response.set_header("next-bytes", "{size}") }

  // Those in the body count too, since the signal may drop before it arrives.
  due = batch.withdrawals_due()
  if due > 0 { response.set_header("withdrawals-due", "{due}") }
  response
}
