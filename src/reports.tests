import error
import json
import ./people { Person, Posting }
import ./plans
import ./scene { plan_form }

// Returns the status of a report, in a state that no route of this build could make.
fn status_of(edit state: State, report: Str) -> Int {
  tx = saved_state.fake_tx("asha", Moment.epoch(), 0)
  _ = save(edit state, tx, json.decode<Report>(report)) catch error.Error(e) { return e.status }

  200
}

test "a report that an earlier build saved makes others late, but can't be named" {
  var state = State()
  (job, at) = (people.Job.agent(Posting { district: "sitapur", language: "hi" }), Moment.epoch())
  state.people.put("asha", Person { name: "Asha", job, token_hash: "", assigned_at: at })
  state.acknowledge("asha", Handset {
    report_number: 5,
    reported_at: at,
    max_bytes: 0,
    holds: Map(),
  })

  for (report, status) in [
    (`{"number":4,"max_bytes":0,"holds":{}}`, 409),
    (`{"number":6,"since":5,"max_bytes":0}`, 409),
    (`{"number":5,"max_bytes":0,"holds":{}}`, 200),
    (`{"number":6,"since":5,"max_bytes":0}`, 409),
    (`{"number":6,"max_bytes":0,"holds":{}}`, 200),
    (`{"number":7,"since":6,"max_bytes":0}`, 200),
  ] {
    expect status_of(edit state, report) == status
  }
}

test "a report that an earlier build saved counts as having been due no withdrawal" {
  var state = State()
  (job, at) = (people.Job.agent(Posting { district: "sitapur", language: "hi" }), Moment.epoch())
  state.people.put("asha", Person { name: "Asha", job, token_hash: "", assigned_at: at })
  form = json.decode<plans.Draft>(plan_form(19_900))
  for name in ["a", "b"] {
    state.set_plan("sitapur", name, plans.publish(none, form, at), at)
  }

  // Both plans are from another district, and the old report held only one.
  foreign = `["AAAAAAAA","AAAAAAAA",null,"AAAAAAAA"]`
  earlier = json.decode<Report>(`{"number":5,"max_bytes":0,"holds":{"a":` + foreign + "}}")
  holds = earlier.applied_to(Map())
  state.acknowledge("asha", Handset { report_number: 5, reported_at: at, max_bytes: 0, holds })

  both = `{"number":6,"max_bytes":0,"holds":{"a":` + foreign + `,"b":` + foreign + "}}"
  expect status_of(edit state, both) == 200
  expect state.read_handset("asha", it => it.due_withdrawal.keys()) == ["b"]
}
