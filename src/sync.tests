import server/scenarios
import ./phone { phone_of, plenty }
import ./scene {
  agent_form, manager_of, plan_form, the_admin, translation_form, with_server, with_token,
}

with scenarios

const catalog = "/districts/sitapur/plans"

test "a change is sent until it's acknowledged, and only in its district" {
  with_server(() => {
    _ = manager_of("sitapur").put("{catalog}/a", plan_form(19_900))
    var asha = phone_of("asha"), gita = phone_of("gita", district: "gonda")
    lost = asha.report(plenty)
    expect asha.report(plenty).body == lost.body
    expect asha.sync() == "a" and asha.sync() == "" and gita.sync() == ""

    asha.holds.clear()
    expect asha.sync() == "a"
  })
}

test "a plan is sent whole or not at all, and the reply says what it needs" {
  with_server(() => {
    meera = manager_of("sitapur")
    for plan in ["a", "b"] { _ = meera.put("{catalog}/{plan}", plan_form(19_900)) }
    var asha = phone_of("asha")
    empty = asha.report(0)
    expect empty.header("changes-left") == "2"
    needed = empty.header("next-bytes").to_int() else panic("it's a number")
    expect asha.sync(needed - 1) == ""
      and asha.sync(2 * needed - 1) == "a"
      and asha.sync(needed) == "b"
    expect asha.report(0).header("changes-left") == "0"
  })
}

test "withdrawals come first, and only of plans that are held" {
  with_server(() => {
    meera = manager_of("sitapur")
    var asha = phone_of("asha"), bina = phone_of("bina")
    for plan in ["y", "z"] { _ = meera.put("{catalog}/{plan}", plan_form(19_900)) }
    expect asha.sync() == "y z"
    for plan in ["y", "z"] { _ = meera.delete("{catalog}/{plan}") }
    _ = meera.put("{catalog}/a", plan_form(19_900))
    expect asha.sync(20) == "-y" and asha.sync() == "-z a"
    expect bina.sync() == "a"
  })
}

test "a plan is off a handset while its terms lack that handset's language" {
  with_server(() => {
    meera = manager_of("sitapur")
    var uzma = phone_of("uzma", language: "ur")
    for days in [28, 24] {
      terms = meera.put("{catalog}/a", plan_form(19_900, days)).text_at("terms_version")
      expect uzma.sync() == (if days == 28 { "" } else { "-a" })
      _ = meera.put("{catalog}/a/translations/ur", translation_form(terms, "ماہانہ"))
      expect uzma.sync() == "a"
    }
  })
}

test "an agent who moves gets the new district's plans and prices" {
  with_server(() => {
    for plan in ["a", "z"] {
      _ = manager_of("sitapur").put("{catalog}/{plan}", plan_form(19_900))
    }

    _ = manager_of("gonda").put("/districts/gonda/plans/a", plan_form(17_900))
    var asha = phone_of("asha")
    expect asha.sync() == "a z"
    _ = the_admin().put("/people/{asha.id}", agent_form("Asha", "gonda", "hi"))
    batch = asha.report(plenty).body
    expect asha.store(batch) == "-z a" and batch.contains("17900")
  })
}

test "a late report is refused, a repeat isn't, and a new token starts the numbers again" {
  with_server(() => {
    var asha = phone_of("asha")
    (first, second) = (asha.next_report(0), asha.next_report(0))
    for _ in 0..2 { expect asha.client.post("/sync", second).status() == 200 }
    expect asha.client.post("/sync", first).text_at("error") == "late_report"

    token = the_admin().post("/people/{asha.id}/token", "").text_at("token")
    expect with_token("asha", token).post("/sync", first).status() == 200
  })
}

test "only an agent reports, and a report has to be whole" {
  with_server(() => {
    expect manager_of("sitapur").post("/sync", `{"number":1,"max_bytes":0,"holds":{}}`).status()
      == 403
    asha = phone_of("asha")
    for report in [
      `{"number":1,"max_bytes":-1,"holds":{}}`,
      `{"number":1,"holds":{}}`,
      `{"number":1,"max_bytes":9}`,
      `{"number":1,"max_bytes":9,"holds":{"a":["short",null,null,null]}}`,
      `{"number":1,"max_bytes":9,"holds":{"a":[null]}}`,
    ] {
      expect asha.client.post("/sync", report).status() == 400
    }
  })
}
