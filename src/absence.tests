// Asha acknowledges the 28-day r199, and then has no signal while it's withdrawn or changed.
import json
import server/scenarios { Reply, TestClient, wait }
import ./phone { Phone, phone_of, withdrawals_due }
import ./scene { manager_of, supervisor_of, with_server }

with scenarios

const catalog = "/districts/sitapur/plans"
const withdrawal = `{"withdraw":"r199"}` + "\n"  // 20 bytes

data Absence { manager: TestClient, supervisor: TestClient, asha: Phone }

fn while_away(scene: fn(edit Absence)) {
  with_server(() => {
    var away = Absence {
      manager: manager_of("sitapur"),
      supervisor: supervisor_of("sitapur"),
      asha: phone_of("asha"),
    }

    away.publish("r199")
    expect away.asha.sync() == "r199" and away.asha.sync() == ""
    scene(edit away)
  })
}

// All of r99 takes 192 bytes, and all of r199 193.
fn Absence.publish(self, plan: Str, days: Int = 28, price: Int = 19_900, commission: Int = 600) {
  hindi = json.object().put("name", "Pack").put("description", "{days} din")
  form = json
    .object()
    .object("terms", json.object().put("validity_days", days))
    .put("price_paise", price)
    .put("commission_paise", commission)
    .object("translations", json.object().object("hi", hindi))
    .finish()
  expect @manager.put("{catalog}/{plan}", form).status() is 200 | 201
  wait(1s)
}

fn Absence.withdraw(self, plan: Str) {
  expect @manager.delete("{catalog}/{plan}").status() == 204
  wait(1s)
}

// A field of what her supervisor sees, as JSON.
fn Absence.shown(self, field: Str) -> Text {
  @supervisor.get("/districts/sitapur/agents").json_at("items.0.{field}")
}

// Whether her supervisor's list has her under `outdated=true`, and under `outdated=false`.
fn Absence.filtered(self) -> List<Bool> {
  [true, false].map(wanted => {
    @supervisor.get("/districts/sitapur/agents?outdated={wanted}").int_at("items.size") == 1
  })
}

fn left(reply: Reply) -> (Text, Text) { (reply.header("changes-left"), reply.header("next-bytes")) }

test "a withdrawal is heard of before any offer, even if the plan's name is in use again" {
  while_away(away => {
    away.withdraw("r199")
    away.publish("r99")
    away.publish("r199", days: 14)
    for max_bytes in [100, 192] {
      reply = away.asha.report(max_bytes)
      expect reply.body == withdrawal
        and left(reply) == ("2", "192")
        and withdrawals_due(reply) == 1
    }

    too_small = away.asha.report(19)
    expect too_small.body == ""
      and left(too_small) == ("3", "20")
      and withdrawals_due(too_small) == 1
    expect away.shown("can_sell") == "[]" and away.shown("outdated_prices") == "[]"
    expect away.shown("outdated_terms") == `["r199"]`
  })
}

test "one batch withdraws a plan and then offers all of it" {
  while_away(away => {
    away.withdraw("r199")
    away.publish("r99")
    away.publish("r199", days: 14)
    reply = away.asha.report(405)
    expect reply.body.size == 405 and reply.header("changes-left") == "0"
    expect away.asha.store(reply.body) == "-r199 r99 r199" and withdrawals_due(reply) == 1

    next = away.asha.report(405)
    expect next.body == "" and withdrawals_due(next) == 0
    expect away.shown("can_sell") == `["r199","r99"]` and away.shown("outdated_prices") == "[]"
    expect away.shown("outdated_terms") == "[]"
  })
}

test "a plan that comes back as it was, or with another commission, isn't withdrawn" {
  (commission, size) = each((600, 0), (700, 52))
  while_away(away => {
    away.withdraw("r199")
    away.publish("r199", commission: commission)
    reply = away.asha.report(999)
    expect reply.body.size == size and (size == 0 or reply.body.contains("commission_paise"))
    expect withdrawals_due(reply) == 0 and away.shown("can_sell") == `["r199"]`
  })
}

test "a plan that comes back at another price is withdrawn, and then sent whole" {
  while_away(away => {
    away.withdraw("r199")
    away.publish("r199", price: 20_900)
    reply = away.asha.report(999)
    expect reply.body.size == 213 and away.asha.store(reply.body) == "-r199 r199"
    expect away.asha.holds["r199"].all(version => version is not none)
      and withdrawals_due(reply) == 1
    expect away.shown("outdated_prices.0.held_paise") == "19900"
    expect away.shown("outdated_terms") == "[]" and away.filtered() == [true, false]
  })
}

test "a time without a translation is a withdrawal too" {
  while_away(away => {
    untranslated = `{"terms":{"validity_days":24},"price_paise":19900,"commission_paise":600}`
    terms = away.manager.put("{catalog}/r199", untranslated).text_at("terms_version")
    wait(1s)
    hindi =
      json.object().put("terms_version", terms).put("name", "Pack").put("description", "24 din")
    expect away.manager.put("{catalog}/r199/translations/hi", hindi.finish()).status() == 200
    reply = away.asha.report(100)
    expect reply.body == withdrawal and left(reply) == ("1", "193") and withdrawals_due(reply) == 1
  })
}

test "a reply says that a withdrawal is due, whether or not it fits" {
  (max_bytes, body, changes_left) = each((0, "", "1"), (20, withdrawal, "0"))
  while_away(away => {
    away.withdraw("r199")
    reply = away.asha.report(max_bytes)
    expect reply.body == body and reply.header("changes-left") == changes_left
    expect withdrawals_due(reply) == 1 and away.shown("outdated_terms") == `["r199"]`
  })
}

test "terms that are replaced at the same price stay sellable, and are shown as outdated" {
  while_away(away => {
    away.publish("r199", days: 24)
    reply = away.asha.report(100)
    expect reply.body == "" and withdrawals_due(reply) == 0
    expect away.shown("can_sell") == `["r199"]` and away.shown("outdated_prices") == "[]"
    expect away.shown("outdated_terms") == `["r199"]` and away.filtered() == [true, false]

    expect away.asha.sync() == "r199" and away.filtered() == [true, false]
    _ = away.asha.report()
    expect away.shown("outdated_terms") == "[]" and away.filtered() == [false, true]
  })
}
