import tasks
import server/scenarios
import ./phone { phone_of, plenty, withdrawals_due }
import ./scene {
  agent_form, manager_of, plan_form, supervisor_of, the_admin, translation_form, with_server,
  with_token,
}
import ./sitapur { after_report_1 }

with scenarios

const catalog = "/districts/sitapur/plans"

test "a change is sent until it's acknowledged, and only in its district" {
  with_server(() => {
    _ = manager_of("sitapur").put("{catalog}/a", plan_form(19_900))
    var asha = phone_of("asha"), gita = phone_of("gita", district: "gonda")
    lost = asha.report(plenty)
    expect asha.report(plenty).body == lost.body
    expect asha.sync() == "a" and asha.sync() == "" and gita.sync() == ""

    asha.holds.clear()
    expect asha.sync() == "a"
  })
}

test "an offer has a zero or an empty text that was published, and no allowance that wasn't" {
  after_report_1(scene => {
    terms = `{"validity_days":28,"data_mb":0,"sms":100,"conditions":""}`
    form = `{"terms":`
      + terms
      + `,"price_paise":0,"commission_paise":600,`
      + `"translations":{"hi":{"name":"Pack","description":"28 din"}}}`
    expect scene.manager.put(scene.path("r299"), form).status() == 201

    reply = scene.asha.report(500)
    expect reply.body.size == 227 and scene.asha.store(reply.body) == "r299"
    expect reply.json_at("price_paise.1") == "0" and reply.json_at("terms.1") == terms
  })
}

test "a plan that's listed with four nulls is held, but neither sellable nor outdated" {
  after_report_1(scene => {
    for plan in ["r99", "r5"] { scene.asha.holds[plan] = [none, none, none, none] }
    reply = scene.asha.report(500)
    expect reply.body.size == 210 and withdrawals_due(reply) == 1
    expect scene.asha.store(reply.body) == "-r5 r99"
    expect scene.asha.holds["r99"].all(version => version is not none)
    expect scene.shown("can_sell") == `["r199"]`
    expect scene.shown("outdated_prices") == "[]" and scene.shown("outdated_terms") == "[]"
  })
}

test "a plan is sent whole or not at all, and the reply says what it needs" {
  with_server(() => {
    meera = manager_of("sitapur")
    for plan in ["a", "b"] { _ = meera.put("{catalog}/{plan}", plan_form(19_900)) }
    var asha = phone_of("asha")
    empty = asha.report(0)
    expect empty.header("changes-left") == "2"
    needed = empty.header("next-bytes").to_int() else panic("it's a number")
    expect asha.sync(needed - 1) == ""
      and asha.sync(2 * needed - 1) == "a"
      and asha.sync(needed) == "b"
    expect asha.report(0).header("changes-left") == "0"
  })
}

test "the size that a reply asks for is that of the most useful line that's left" {
  with_server(() => {
    meera = manager_of("sitapur")
    for plan in ["a", "bb", "ccc"] {
      _ = meera.put(
        "{catalog}/{plan}",
        plan_form(19_900, urgency: if plan == "bb" { "high" } else { "routine" }),
      )
    }

    var asha = phone_of("asha")
    needed = asha.report(0).header("next-bytes").to_int() else panic("it's a number")
    expect asha.sync(needed - 1) == "a" and asha.sync(needed) == "bb"
  })
}

test "withdrawals come first, and only of plans that are held" {
  with_server(() => {
    meera = manager_of("sitapur")
    var asha = phone_of("asha"), bina = phone_of("bina")
    for plan in ["y", "z"] { _ = meera.put("{catalog}/{plan}", plan_form(19_900)) }
    expect asha.sync() == "y z"
    for plan in ["y", "z"] { _ = meera.delete("{catalog}/{plan}") }
    _ = meera.put("{catalog}/a", plan_form(19_900))
    expect asha.sync(20) == "-y" and asha.sync() == "-z a"
    expect bina.sync() == "a"
  })
}

test "a report that's due withdrawals is acknowledged, and told of those sent and those left" {
  with_server(() => {
    meera = manager_of("sitapur")
    var asha = phone_of("asha")
    for plan in ["a", "y", "z"] { _ = meera.put("{catalog}/{plan}", plan_form(19_900)) }
    expect asha.sync() == "a y z"
    for plan in ["y", "z"] { _ = meera.delete("{catalog}/{plan}") }
    _ = meera.put("{catalog}/b", plan_form(19_900))
    reply = asha.report(20)
    expect asha.store(reply.body) == "-y" and withdrawals_due(reply) == 2
    expect supervisor_of("sitapur").get("/districts/sitapur/agents").json_at("items.0.can_sell")
      == `["a"]`
    expect withdrawals_due(asha.report(0)) == 1
  })
}

test "a repeated report hears of a new withdrawal, even under an idempotency key" {
  with_server(() => {
    meera = manager_of("sitapur")
    var asha = phone_of("asha")
    _ = meera.put("{catalog}/a", plan_form(19_900))
    expect asha.sync() == "a"
    asha.client = asha.client.with_header("idempotency-key", "one")
    report = asha.next_report(0)
    expect withdrawals_due(asha.send(report)) == 0
    _ = meera.delete("{catalog}/a")
    expect withdrawals_due(asha.send(report)) == 1
  })
}

test "a reply that races with a plan's return counts just the withdrawals in its body" {
  with_server(() => {
    meera = manager_of("sitapur")
    var asha = phone_of("asha")
    _ = meera.put("{catalog}/a", plan_form(19_900, 28))
    expect asha.sync() == "a"
    report = asha.next_report(plenty)
    replies = simulate(only: [], () => tasks.map_index(2, i => if i == 0 {
      _ = meera.delete("{catalog}/a")
      meera.put("{catalog}/a", plan_form(19_900, 14))
    } else {
      asha.send(report)
    }))

    expect replies.map(reply => reply.status()) == [201, 200]
    expect (asha.store(replies[1].body), withdrawals_due(replies[1])) is ("", 0)
      | ("-a", 1)
      | ("-a a", 1)
  })
}

test "a plan is off a handset while its terms lack that handset's language" {
  with_server(() => {
    meera = manager_of("sitapur")
    var uzma = phone_of("uzma", language: "ur")
    for days in [28, 24] {
      terms = meera.put("{catalog}/a", plan_form(19_900, days)).text_at("terms_version")
      expect uzma.sync() == (if days == 28 { "" } else { "-a" })
      _ = meera.put("{catalog}/a/translations/ur", translation_form(terms, "ماہانہ"))
      expect uzma.sync() == "a"
    }
  })
}

test "an agent who moves gets the new district's plans and prices" {
  with_server(() => {
    for plan in ["a", "z"] {
      _ = manager_of("sitapur").put("{catalog}/{plan}", plan_form(19_900))
    }

    _ = manager_of("gonda").put("/districts/gonda/plans/a", plan_form(17_900))
    var asha = phone_of("asha")
    expect asha.sync() == "a z" and asha.sync() == ""
    _ = the_admin().put("/people/{asha.id}", agent_form("Asha", "gonda", "hi"))
    batch = asha.report(plenty).body
    expect asha.store(batch) == "-z a" and batch.contains("17900")
  })
}

test "a late report is refused, a repeat isn't, and a new token starts the numbers again" {
  with_server(() => {
    var asha = phone_of("asha")
    (first, second) = (asha.next_report(0), asha.next_report(0))
    for _ in 0..2 { expect asha.send(second).status() == 200 }
    expect asha.send(first).text_at("error") == "late_report"

    asha.replace_token()
    expect asha.send(first).status() == 200
  })
}

test "only an agent reports, and a report has to be whole" {
  with_server(() => {
    expect manager_of("sitapur").post("/sync", `{"number":1,"max_bytes":0,"holds":{}}`).status()
      == 403
    asha = phone_of("asha")
    for report in [
      `{"number":1,"max_bytes":-1,"holds":{}}`,
      `{"number":1,"holds":{}}`,
      `{"number":1,"max_bytes":9}`,
      `{"number":1,"max_bytes":9,"holds":{"a":["short",null,null,null]}}`,
      `{"number":1,"max_bytes":9,"holds":{"a":[null]}}`,
    ] {
      expect asha.client.post("/sync", report).status() == 400
    }
  })
}

test "of two reports that race, the later one stands" {
  with_server(() => {
    _ = manager_of("sitapur").put("{catalog}/a", plan_form(19_900))
    var asha = phone_of("asha")
    expect asha.sync() == "a"
    earlier = asha.next_report(0)
    asha.holds.clear()
    sent = [earlier, asha.next_report(0)]
    statuses = simulate(only: [], () => tasks.map_index(2, i => asha.send(sent[i]).status()))
    expect statuses == [200, 200] or statuses == [409, 200]
    expect supervisor_of("sitapur").get("/districts/sitapur/agents").json_at("items.0.can_sell")
      == "[]"
  })
}

test "a report that races with its token's replacement leaves no number and nothing sellable" {
  with_server(() => {
    _ = manager_of("sitapur").put("{catalog}/a", plan_form(19_900))
    var asha = phone_of("asha")
    expect asha.sync() == "a"
    asha.holds["z"] = asha.holds["a"]
    report = asha.next_report(0)
    replies = simulate(only: [], () => tasks.map_index(2, i => if i == 0 {
      the_admin().post("/people/{asha.id}/token", "")
    } else {
      asha.send(report)
    }))

    statuses = replies.map(reply => reply.status())
    expect statuses == [200, 200] or statuses == [200, 401]
    agents = supervisor_of("sitapur").get("/districts/sitapur/agents")
    expect agents.json_at("items.0.can_sell") == "[]"
    expect (agents.json_at("items.0.outdated_terms") == `["z"]`) == (statuses[1] == 200)
    renewed = with_token("asha", replies[0].text_at("token"))
    expect renewed.post("/sync", `{"number":0,"max_bytes":0,"holds":{}}`).status() == 200
  })
}

test "whatever fails, an answered report is kept, and retries count each sale once" {
  set_time_limit(120s)
  with_server(() => {
    (meera, sunil) = (manager_of("sitapur"), supervisor_of("sitapur"))
    for plan in ["b", "c", "d"] { _ = meera.put("{catalog}/{plan}", plan_form(19_900)) }
    var phones = ["asha", "bina", "chitra"].map(name => phone_of(name))
    var sent = List<phone.Report>()
    for edit seller in phones { expect seller.sync() == "b c d" }
    phones[0].sell("b", 2)
    phones[0].sell("d", 4)
    for edit seller in phones {
      seller.sell("c", 1)
      sent.push(seller.next_report(0))
    }

    replies = simulate(() => tasks.map_index(3, i => phones[i].send(sent[i])))
    agents = sunil.get("/districts/sitapur/agents")
    for i, reply in replies {
      if reply.end is :status(200) { expect agents.int_at("items.{i}.can_sell.size") == 3 }
      expect phones[i].send(sent[i]).status() == 200
    }

    // Ties go by name, so this is the order only if c has sold exactly three.
    var newcomer = phone_of("divya")
    expect newcomer.sync() == "d c b"
  })
}

test "whatever fails as terms change, a handset gets one whole edition, and can sell it" {
  set_time_limit(120s)
  with_server(() => {
    (meera, sunil) = (manager_of("sitapur"), supervisor_of("sitapur"))
    var asha = phone_of("asha")
    _ = meera.put("{catalog}/a", plan_form(19_900, 28))
    report = asha.next_report(plenty)
    replies = simulate(() => tasks.map_index(2, i => if i == 0 {
      meera.put("{catalog}/a", plan_form(17_900, 24))
    } else {
      asha.send(report)
    }))

    batch = if replies[1].end is :status(200) { replies[1].body } else { asha.report(plenty).body }
    expect asha.store(batch) == "a"
    expect batch.contains("24 दिन") == batch.contains("17900")
    _ = asha.report()
    expect sunil.get("/districts/sitapur/agents").json_at("items.0.can_sell") == `["a"]`
    if replies[0].end is :status(200) {
      expect meera.get("{catalog}/a").int_at("price_paise") == 17_900
    }
  })
}
