import tasks
import server/scenarios
import ./scene {
  agent_form, amount_form, hire, manager_of, plan_form, staff_form, the_admin, translation_form,
  with_server,
}
import ./sitapur { after_report_1 }

with scenarios

const r199 = "/districts/sitapur/plans/r199"

test "a plan is published, changed, listed and withdrawn" {
  with_server(() => {
    meera = manager_of("sitapur")
    expect meera.put(r199, plan_form(19_900)).status() == 201
    expect meera.put(r199, plan_form(20_900)).status() == 200
    expect meera.get(r199).int_at("price_paise") == 20_900
    expect meera.get(r199).text_at("translations.hi.name") == "महीना पैक"
    expect meera.get("/districts/sitapur/plans").text_at("items.0.plan") == "r199"

    expect meera.delete(r199).status() == 204
    expect meera.get(r199).status() == 404 and meera.delete(r199).status() == 404
    expect meera.get("/districts/sitapur/plans").int_at("items.size") == 0
  })
}

test "plans are listed in pages of 1 to 200" {
  after_report_1(scene => {
    list = "/districts/sitapur/plans"
    first = scene.supervisor.get("{list}?limit=1")
    expect first.int_at("items.size") == 1 and first.text_at("items.0.plan") == "r199"

    second = scene.supervisor.get("{list}?limit=1&from={first.text_at("next")}")
    expect second.int_at("items.size") == 1 and second.text_at("items.0.plan") == "r99"
    expect second.json_at("next") == "null"
    for (limit, status) in [(200, 200), (0, 400), (201, 400)] {
      expect scene.supervisor.get("{list}?limit={limit}").status() == status
    }
  })
}

test "only a district's managers publish there, and its supervisors may look" {
  with_server(() => {
    expect manager_of("sitapur").put(r199, plan_form(19_900)).status() == 201
    supervisor = hire("sunil", staff_form("Sunil", "supervisor", "sitapur")).client
    agent = hire("asha", agent_form("Asha", "sitapur", "hi")).client
    outsiders = [manager_of("gonda"), agent, the_admin()]
    for client in outsiders[..] + [supervisor] {
      expect client.put(r199, plan_form(100)).status() == 403
      expect client.delete(r199).status() == 403
    }

    for client in outsiders { expect client.get(r199).status() == 403 }
    expect supervisor.get(r199).int_at("price_paise") == 19_900
  })
}

test "a plan with a bad part is refused" {
  with_server(() => {
    meera = manager_of("sitapur")
    good = plan_form(19_900)
    for form in [
      good.replace("19900", "-1"),
      good.replace("19900", "199.5"),
      good.replace(`"validity_days":28`, `"validity_days":0`),
      good.replace(`"hi"`, `"Hindi"`),
      good.replace("महीना पैक", ""),
      `{"terms":{"validity_days":28},"commission_paise":600}`,
    ] {
      expect meera.put(r199, form).status() == 400
    }

    expect meera.get(r199).status() == 404
  })
}

test "a price, a commission and a translation can each be published alone" {
  with_server(() => {
    meera = manager_of("sitapur")
    terms = meera.put(r199, plan_form(19_900)).text_at("terms_version")
    expect meera.put("{r199}/price", amount_form(terms, 20_900)).status() == 200
    expect meera.put("{r199}/commission", amount_form(terms, 700)).status() == 200
    expect meera.put("{r199}/translations/ur", translation_form(terms, "ماہانہ")).status() == 200

    plan = meera.get(r199)
    expect plan.int_at("price_paise") == 20_900 and plan.int_at("commission_paise") == 700
    expect plan.text_at("translations.ur.name") == "ماہانہ"
    expect plan.text_at("translations.hi.name") == "महीना पैक"
    expect meera.put("/districts/sitapur/plans/r1/price", amount_form(terms, 1)).status() == 404
  })
}

test "a part that was written for replaced terms is refused" {
  with_server(() => {
    meera = manager_of("sitapur")
    terms = meera.put(r199, plan_form(19_900)).text_at("terms_version")
    expect meera.put(r199, plan_form(19_900, validity_days: 24)).status() == 200
    for (part, form) in [
      ("price", amount_form(terms, 1)),
      ("commission", amount_form(terms, 1)),
      ("translations/ur", translation_form(terms, "ماہانہ")),
    ] {
      reply = meera.put("{r199}/{part}", form)
      expect reply.status() == 409 and reply.text_at("error") == "terms_changed"
    }
  })
}

test "a translation that races with new terms never ends up beside them" {
  with_server(() => {
    (meera, mohan) = (manager_of("sitapur"), manager_of("sitapur"))
    terms = meera.put(r199, plan_form(19_900)).text_at("terms_version")
    statuses = simulate(only: [], () => tasks.map_index(2, i => if i == 0 {
      meera.put(r199, plan_form(19_900, validity_days: 24)).status()
    } else {
      mohan.put("{r199}/translations/ur", translation_form(terms, "ماہانہ")).status()
    }))

    expect statuses == [200, 200] or statuses == [200, 409]
    expect not meera.get(r199).contains("ماہانہ")
  })
}

// A search of a few seconds found these two prices, whose hashes begin with the same 48 bits.
test "a price that has the same version as an earlier one is refused" {
  with_server(() => {
    meera = manager_of("sitapur")
    terms = meera.put(r199, plan_form(2_443_829)).text_at("terms_version")
    if each(false, true) {
      expect meera.put("{r199}/price", amount_form(terms, 19_900)).status() == 200
    }

    before = meera.get(r199).body
    reply = meera.put("{r199}/price", amount_form(terms, 12_090_703))
    expect reply.status() == 409 and meera.get(r199).body == before
  })
}

// The same search found each of these pairs.
test "terms, a commission or a translation with the same version as an earlier one is refused" {
  (usual, first, second) = each(
    (":28", ":5564412", ":10510335"),
    ("600", "5347711", "34519618"),
    ("महीना पैक", "7875833", "10119390"),
  )

  with_server(() => {
    (meera, form) = (manager_of("sitapur"), plan_form(19_900).replace("28 दिन", ""))
    expect meera.put(r199, form.replace(usual, first)).status() == 201
    if each(false, true) { expect meera.put(r199, form).status() == 200 }

    before = meera.get(r199).body
    expect meera.put(r199, form.replace(usual, second)).status() == 409
    expect meera.get(r199).body == before
  })
}

test "a plan whose price and commission have the same version is refused" {
  with_server(() => {
    form = plan_form(15_266_059).replace("600", "1885053")
    expect manager_of("sitapur").put(r199, form).status() == 409
  })
}

test "a manager who has left a district isn't shown its plan by repeating a request" {
  with_server(() => {
    meera = hire("meera", staff_form("Meera", "manager", "sitapur"))
    repeating = meera.client.with_header("idempotency-key", "one-publication-of-r199")
    for _ in 0..2 {
      expect repeating.put(r199, plan_form(19_900)).status() == 201
    }

    _ = the_admin().put("/people/{meera.id}", staff_form("Meera", "manager", "gonda"))
    reply = repeating.put(r199, plan_form(19_900))
    expect reply.status() == 409 and not reply.contains("19900")
  })
}
