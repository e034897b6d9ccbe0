// A handset keeps README.md's rule, over a signal that loses, repeats and delays its reports and
// their replies.
import json
import tasks
import server/scenarios { Reply, TestClient }
import ./drawn { Of3, Of4 }
import ./phone { Answered, Phone, Report, Stored, differences, phone_of, plenty }
import ./scene { manager_of, plan_form, supervisor_of, with_server }

with scenarios

const plan_names: [Str] = ["a", "b", "c"]

// Nothing leaves the air, so whatever has been sent may arrive at any time, often or never. `back`
// counts from the latest.
type Step =
  | toggle(plan: Of3)
  | send(is_retry: Bool, is_piece: Bool, arrives: Bool, is_heard: Bool)
  | report_arrives(back: Of4)
  | reply_arrives(back: Of4)

// `holds` is all that the handset held when it sent the report.
data Sent { report: Report, holds: Stored }

data Air {
  supervisor: TestClient,
  asha: Phone,
  published: Stored,
  reports: List<Sent> = [],
  answered: List<Answered> = [],
}

fn new_air() -> Air {
  manager = manager_of("sitapur")
  for plan in plan_names {
    _ = manager.put("/districts/sitapur/plans/{plan}", plan_form(19_900))
  }

  var asha = phone_of("asha")
  expect asha.sync() == "a b c" and asha.sync() == ""
  published = copy asha.holds
  Air { supervisor: supervisor_of("sitapur"), asha, published }
}

fn Air.send(edit self, is_retry: Bool, is_piece: Bool) {
  base = @asha.answered else panic("she has seen a report answered")
  may_retry = @reports.last()?.holds == @asha.holds and base.number < @asha.number
  if not (is_retry and may_retry) { @asha.number += 1 }

  holds = differences(base.holds, @asha.holds)
  report = Report {
    number: @asha.number,
    since: base.number,
    more: is_piece,
    max_bytes: plenty,
    holds,
  }

  @reports.push(Sent { report, holds: @asha.holds })
}

// Only a report that another has overtaken may be refused, and only as late.
fn Air.note_reply(edit self, sent: Sent, reply: Reply) {
  if reply.status() == 409 and sent.report.number < @asha.number {
    expect reply.text_at("error") == "late_report"
    return
  }

  expect reply.status() == if sent.report.more == true { 202 } else { 200 }
  if reply.status() == 200 {
    var scratch = copy @asha
    expect scratch.store(reply.body) == plan_names.filter(it => not sent.holds.has(it)).join(" ")
  }

  @answered.push(Answered { number: sent.report.number, holds: sent.holds })
}

fn Air.run(edit self, step: Step) {
  match step {
    :toggle(at) => {
      plan = plan_names[at]
      if @asha.holds.swap_remove(plan) is none { @asha.holds[plan] = @published[plan] }
    }
    :send(is_retry, is_piece, arrives, is_heard) => {
      @send(is_retry, is_piece)
      if arrives { @run(:report_arrives(0)) }
      if is_heard { @run(:reply_arrives(0)) }
    }
    :report_arrives(back) => {
      sent = @reports.get(@reports.size - 1 - back) else return
      @note_reply(sent, @asha.send(sent.report))
    }
    :reply_arrives(back) => {
      answered = @answered.get(@answered.size - 1 - back) else return
      if answered.number == @asha.number { @asha.answered = answered }
    }
  }
}

fn Air.check_next_report(edit self) {
  @run(:send(false, false, true, true))
  expect @supervisor.get("/districts/sitapur/agents").json_at("items.0.can_sell")
    == json.encode(@asha.holds.keys().sorted())
}

type Steps = List<Step> where it.size <= 60

test "a handset that keeps the rule never has to send its full list again" (steps: Steps) {
  set_time_limit(120s)
  with_server(() => {
    var air = new_air()
    for step in steps { air.run(step) }
    air.check_next_report()
  })
}

test "nor does it when its short reports race with each other" {
  with_server(() => {
    var air = new_air()
    for plan in 0..3 {
      air.run(:toggle(plan))
      air.send(false, plan == 1)
    }

    air.send(true, false)
    replies =
      simulate(only: [], () => tasks.map_index(4, i => air.asha.send(air.reports[i].report)))
    for i, reply in replies { air.note_reply(air.reports[i], reply) }

    // She may have heard the last reply or not.
    if each(true, false) { air.run(:reply_arrives(0)) }
    air.run(:toggle(0))
    air.check_next_report()
  })
}

test "whatever fails, a short report that was answered can be named, and so can the one it named" {
  set_time_limit(120s)
  (is_piece, is_heard) = (each(true, false), each(true, false))
  with_server(() => {
    var air = new_air()
    air.run(:toggle(0))
    air.send(false, is_piece)
    reply = simulate(() => air.asha.send(air.reports[0].report))
    if is_heard and reply.end is :status(200 | 202) {
      air.note_reply(air.reports[0], reply)
      air.run(:reply_arrives(0))
    }

    air.run(:toggle(1))
    air.check_next_report()
  })
}
