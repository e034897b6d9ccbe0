// Asha's full report 1 holds all of r99 and r199, and her next ones say only what has changed.
import server/scenarios { Reply, kill, start }
import ./phone { Listed, Report, Totals, withdrawals_due }
import ./scene { agent_form, staff_form, the_admin }
import ./sitapur { Scene, after_report_1 }

with scenarios

const both = `["r199","r99"]`
const without_r99 = dropping(["r99"])

fn Scene.send(
  self,
  number: Int,
  since: Int?,
  holds: Listed? = none,
  sales: Totals? = none,
  more: Bool? = none,
  max_bytes: Int = 999,
) -> Reply {
  @asha.send(Report { number, since, more, max_bytes, holds, sales })
}

// What she has stored of these plans, in this order.
fn Scene.listing(self, plans: [Str]) -> Listed {
  Map.of(plans, plan => (Text(plan), some(@asha.holds[plan])))
}

// This many plans that were never published.
fn Scene.others(self, count: Int) -> Listed {
  Map.of(List.filled_by(count, i => "other-{i}"), plan => (copy plan, some(@asha.holds["r99"])))
}

fn dropping(plans: [Text]) -> Listed { Map.of(plans, plan => (copy plan, none)) }

fn Scene.is_up_to_date(self) -> Bool {
  @shown("outdated_prices") == "[]" and @shown("outdated_terms") == "[]"
}

fn sold(plan: Str, total: Int) -> Totals {
  Map.of_pairs([("2027-03-01", Map<Text, Int>.of_pairs([(plan, total)]))])
}

fn is_empty_batch(reply: Reply) -> Bool { reply.status() == 200 and reply.body == "" }

fn is_piece_accepted(reply: Reply) -> Bool {
  reply.status() == 202
    and reply.body == ""
    and not ["changes-left", "next-bytes", "withdrawals-due"].any(name => reply.contains(name))
}

fn conflict(reply: Reply) -> Text {
  expect reply.status() == 409
  reply.text_at("error")
}

test "a short report fetches and acknowledges one price" {
  after_report_1(scene => {
    quiet = scene.asha.client.post("/sync", `{"number":2,"since":1,"max_bytes":500}`)
    expect is_empty_batch(quiet) and quiet.header("changes-left") == "0"
    expect scene.shown("can_sell") == both

    scene.publish("r199", price: 20_900)
    price = scene.send(3, 2).body
    expect price.size == 49 and scene.asha.store(price) == "r199"
    expect scene.shown("outdated_prices.0.plan") == `"r199"`
    expect is_empty_batch(scene.send(4, 3, scene.listing(["r199"]))) and scene.is_up_to_date()
  })
}

test "a short report hears of a withdrawal, and may drop a plan that it never held" {
  after_report_1(scene => {
    scene.withdraw("r99")
    small = scene.send(2, 1, max_bytes: 18)
    expect is_empty_batch(small) and withdrawals_due(small) == 1
    expect small.header("next-bytes") == "19"
    expect scene.asha.store(scene.send(3, 2).body) == "-r99"

    dropped = scene.send(4, 3, dropping(["r99", "r5"]))
    expect is_empty_batch(dropped) and withdrawals_due(dropped) == 0 and scene.is_up_to_date()
  })
}

test "only the last report and the one that it named can be named, even after a restart" {
  after_report_1(scene => {
    offer = scene.send(2, 1, without_r99).body
    expect offer.size == 192 and scene.asha.store(offer) == "r99"
    expect scene.shown("can_sell") == `["r199"]`
    expect is_empty_batch(scene.send(3, 1)) and scene.shown("can_sell") == both

    kill()
    start([])
    expect is_empty_batch(scene.send(4, 1))
    expect conflict(scene.send(5, 3)) == "full_report_needed"
    expect is_empty_batch(scene.send(5, 4))
    expect conflict(scene.send(6, 1)) == "full_report_needed"
    expect conflict(scene.send(4, 1)) == "late_report"
  })
}

test "a number that has had differing holdings is accepted, but can't be named" {
  after_report_1(scene => {
    for (number, since) in [(2, 1), (2, 1), (3, 2)] {
      expect is_empty_batch(scene.send(number, since))
    }

    expect scene.send(3, 2, without_r99).status() == 200 and scene.shown("can_sell") == `["r199"]`
    expect conflict(scene.send(4, 3)) == "full_report_needed"

    // Repeating either of its holdings doesn't settle which is meant.
    expect scene.send(3, 2, each(none, some(without_r99))).status() == 200
    expect conflict(scene.send(4, 3)) == "full_report_needed"
    expect is_empty_batch(scene.send(4, 2)) and scene.shown("can_sell") == both
  })
}

test "a repeat is compared by its holdings, however they're listed" {
  after_report_1(scene => {
    expect is_empty_batch(scene.send(2, 1))
    reversed = scene.listing(["r199", "r99"])
    expect is_empty_batch(scene.send(2, none, reversed, max_bytes: 0))
    expect conflict(scene.send(3, 1)) == "full_report_needed"
    expect is_empty_batch(scene.send(3, 2))
  })
}

test "a report can be named after a move, but not after a new token" {
  after_report_1(scene => {
    scene.asha.replace_token()
    expect conflict(scene.send(2, 1)) == "full_report_needed" and scene.shown("can_sell") == "[]"
    expect is_empty_batch(scene.send(1, none, scene.listing(["r99", "r199"])))

    moved = agent_form("Asha", "gonda", each("hi", "ur"))
    expect the_admin().put("/people/{scene.asha.id}", moved).status() == 200
    reply = scene.send(2, 1)
    expect reply.body.size == 39 and scene.asha.store(reply.body) == "-r199 -r99"
    expect withdrawals_due(reply) == 2
  })
}

test "a report still stands, and can be named, after a time in another job" {
  after_report_1(scene => {
    expect the_admin().delete("/people/{scene.bina.id}").status() == 204  // Asha is the only agent.
    (person, reported_at) = ("/people/{scene.asha.id}", scene.shown("reported_at"))
    expect the_admin().put(person, staff_form("Asha", "supervisor", "sitapur")).status() == 200
    expect scene.send(2, 1, max_bytes: 500).status() == 403
    expect scene.supervisor.get("/districts/sitapur/agents").json_at("items") == "[]"

    expect the_admin().put(person, agent_form("Asha", "sitapur", "hi")).status() == 200
    expect scene.shown("can_sell") == both and scene.shown("reported_at") == reported_at
    expect conflict(scene.send(0, none, scene.listing(["r99", "r199"]), max_bytes: 500))
      == "late_report"
    expect is_empty_batch(scene.send(2, 1, max_bytes: 500))
  })
}

test "a short report's sales count for a plan that it doesn't list" {
  after_report_1(scene => {
    expect is_empty_batch(scene.send(2, 1, sales: sold("r99", 3)))
    for plan in ["r199", "r99"] { scene.publish(plan, price: 20_900) }
    reply = scene.send(3, 2, max_bytes: 49)
    expect reply.body.size == 48 and scene.asha.store(reply.body) == "r99"
    expect reply.header("changes-left") == "1" and reply.header("next-bytes") == "49"
  })
}

test "a refused report doesn't use up its number, and its sales don't count" {
  after_report_1(scene => {
    (sale, reported_at) = (sold("r199", 3), scene.shown("reported_at"))
    for since in [9, 10, -1] { expect scene.send(9, since, sales: sale).status() == 400 }
    expect scene.send(9, none, without_r99).text_at("field") == "holds.r99"
    expect scene.send(9, none, sales: sale).text_at("field") == "holds"
    unlisted = Report { number: 9, since: 1, max_bytes: 999 }
    expect scene.asha.send_with(unlisted, "holds", "null").status() == 400
    expect scene.send(9, 1, scene.others(1_999), sale).status() == 400
    for total in [3, 0] {
      expect scene.send(9, 1, sales: sold("r199", total), more: true).status() == 400
    }

    expect scene.send(9, 1, scene.others(1_999), more: true).status() == 400
    expect conflict(scene.send(9, 8, sales: sale)) == "full_report_needed"
    expect scene.shown("reported_at") == reported_at

    largest = scene.send(2, 1, scene.others(1_998), max_bytes: 0)
    expect is_empty_batch(largest) and withdrawals_due(largest) == 1_998
    expect scene.bina.sync() == "r99 r199"  // A sale of r199 would have put it first.
  })
}

test "the plans that a report drops make room for others, but count among those that it lists" {
  after_report_1(scene => {
    var then_drops_r99 = scene.others(1_999)
    then_drops_r99["r99"] = none
    expect scene.send(2, 1, then_drops_r99).status() == 200
    expect scene.send(3, 2, dropping(scene.others(2_001).keys())).status() == 400
  })
}

test "a late report is late whatever it names, unless it's malformed" {
  after_report_1(scene => {
    expect is_empty_batch(scene.send(5, 1))
    expect conflict(scene.send(4, each(0..4))) == "late_report"
    expect conflict(scene.send(4, 1, scene.others(1_999))) == "late_report"
    expect scene.send(4, 4).status() == 400
  })
}

test "a piece is accepted and can be named, but acknowledges nothing" {
  after_report_1(scene => {
    scene.withdraw("r99")
    scene.publish("r299")
    before = scene.shown("reported_at")
    expect is_piece_accepted(scene.send(2, none, scene.listing(["r199"]), more: true))
    expect scene.shown("outdated_terms") == `["r99"]` and scene.shown("reported_at") == before
    expect conflict(scene.send(1, none, scene.listing(["r99", "r199"]))) == "late_report"

    reply = scene.send(3, 2, scene.listing(["r99"]))
    expect reply.body.size == 212 and scene.asha.store(reply.body) == "-r99 r299"
    expect withdrawals_due(reply) == 1 and scene.shown("reported_at") != before
  })
}

test "a new handset's pieces outlast a restart, and count once the last has no `more`" {
  after_report_1(scene => {
    reported_at = scene.shown("reported_at")
    scene.asha.replace_token()
    expect is_piece_accepted(scene.send(0, none, scene.listing(["r199"]), more: true))
    no_totals: Totals = Map.of_pairs([("2027-03-01", Map())])
    expect is_piece_accepted(scene.send(1, 0, scene.listing(["r99"]), no_totals, more: true))
    kill()
    start([])
    expect scene.shown("can_sell") == "[]" and scene.shown("reported_at") == reported_at

    (since, can_sell) = each((0, `["r199"]`), (1, both))
    expect scene.send(2, since, more: false).status() == 200
    expect scene.shown("can_sell") == can_sell
  })
}

test "a piece may share its number with another report, and is compared like any repeat" {
  (first, second) = each((true, true), (true, false), (false, true))
  differs = each(true, false)
  after_report_1(scene => {
    for (is_piece, holds) in [
      (first, without_r99),
      (second, if differs { Map() } else { without_r99 }),
    ] {
      reply = scene.send(2, 1, holds, more: is_piece)
      expect reply.status() == if is_piece { 202 } else { 200 }
    }

    next = scene.send(3, 2)
    if differs {
      expect conflict(next) == "full_report_needed"
    } else {
      expect scene.asha.store(next.body) == "r99"
    }
  })
}
