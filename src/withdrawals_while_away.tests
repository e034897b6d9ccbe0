// Asha acknowledges the 28-day r199, and then has no signal while it's withdrawn or changed.
import json
import server/scenarios { Reply, wait }
import ./phone { withdrawals_due }
import ./sitapur { Scene, after_report_1 }

with scenarios

const withdrawal = `{"withdraw":"r199"}` + "\n"  // 20 bytes

fn left(reply: Reply) -> (Text, Text) { (reply.header("changes-left"), reply.header("next-bytes")) }

test "a withdrawal is heard of before any offer, even if the plan's name is in use again" {
  after_report_1(["r199"], scene => {
    scene.withdraw("r199")
    scene.publish("r99")
    scene.publish("r199", days: 14)
    for max_bytes in [100, 192] {
      reply = scene.asha.report(max_bytes)
      expect reply.body == withdrawal
        and left(reply) == ("2", "192")
        and withdrawals_due(reply) == 1
    }

    too_small = scene.asha.report(19)
    expect too_small.body == ""
      and left(too_small) == ("3", "20")
      and withdrawals_due(too_small) == 1
    expect scene.shown("can_sell") == "[]" and scene.shown("outdated_prices") == "[]"
    expect scene.shown("outdated_terms") == `["r199"]`
  })
}

test "one batch withdraws a plan and then offers all of it" {
  after_report_1(["r199"], scene => {
    scene.withdraw("r199")
    scene.publish("r99")
    scene.publish("r199", days: 14)
    reply = scene.asha.report(405)
    expect reply.body.size == 405 and reply.header("changes-left") == "0"
    expect scene.asha.store(reply.body) == "-r199 r99 r199" and withdrawals_due(reply) == 1

    next = scene.asha.report(405)
    expect next.body == "" and withdrawals_due(next) == 0
    expect scene.shown("can_sell") == `["r199","r99"]` and scene.shown("outdated_prices") == "[]"
    expect scene.shown("outdated_terms") == "[]"
  })
}

test "a plan that comes back as it was, or with another commission, isn't withdrawn" {
  (commission, size) = each((600, 0), (700, 52))
  after_report_1(["r199"], scene => {
    scene.withdraw("r199")
    scene.publish("r199", commission: commission)
    reply = scene.asha.report(999)
    expect reply.body.size == size and (size == 0 or reply.body.contains("commission_paise"))
    expect withdrawals_due(reply) == 0 and scene.shown("can_sell") == `["r199"]`
  })
}

test "a plan that comes back at another price is withdrawn, and then sent whole" {
  after_report_1(["r199"], scene => {
    scene.withdraw("r199")
    scene.publish("r199", price: 20_900)
    reply = scene.asha.report(999)
    expect reply.body.size == 213 and scene.asha.store(reply.body) == "-r199 r199"
    expect scene.asha.holds["r199"].all(version => version is not none)
      and withdrawals_due(reply) == 1
    expect scene.shown("outdated_prices.0.held_paise") == "19900"
    expect scene.shown("outdated_terms") == "[]" and scene.is_shown_outdated()
  })
}

test "a time without a translation is a withdrawal too" {
  after_report_1(["r199"], scene => {
    untranslated = `{"terms":{"validity_days":24},"price_paise":19900,"commission_paise":600}`
    terms = scene.manager.put(scene.path("r199"), untranslated).text_at("terms_version")
    wait(1s)
    hindi =
      json.object().put("terms_version", terms).put("name", "Pack").put("description", "24 din")
    path = "{scene.path("r199")}/translations/hi"
    expect scene.manager.put(path, hindi.finish()).status() == 200
    reply = scene.asha.report(100)
    expect reply.body == withdrawal and left(reply) == ("1", "193") and withdrawals_due(reply) == 1
  })
}

test "a reply says that a withdrawal is due, whether or not it fits" {
  (max_bytes, body, changes_left) = each((0, "", "1"), (20, withdrawal, "0"))
  after_report_1(["r199"], scene => {
    scene.withdraw("r199")
    reply = scene.asha.report(max_bytes)
    expect reply.body == body and reply.header("changes-left") == changes_left
    expect withdrawals_due(reply) == 1 and scene.shown("outdated_terms") == `["r199"]`
  })
}

test "terms that are replaced at the same price stay sellable, and are shown as outdated" {
  after_report_1(["r199"], scene => {
    scene.publish("r199", days: 24)
    reply = scene.asha.report(100)
    expect reply.body == "" and withdrawals_due(reply) == 0
    expect scene.shown("can_sell") == `["r199"]` and scene.shown("outdated_prices") == "[]"
    expect scene.shown("outdated_terms") == `["r199"]` and scene.is_shown_outdated()

    expect scene.asha.sync() == "r199" and scene.is_shown_outdated()
    _ = scene.asha.report()
    expect scene.shown("outdated_terms") == "[]" and not scene.is_shown_outdated()
  })
}
