import server/scenarios { TestClient, wait }
import ./phone { phone_of }
import ./scene { manager_of, plan_form, supervisor_of, the_admin, translation_form, with_server }
import ./sitapur { after_report_1 }

with scenarios

const r199 = "/districts/sitapur/plans/r199"
const agents = "/districts/sitapur/agents"

fn names(supervisor: TestClient, query: Str) -> Text {
  page = supervisor.get("{agents}?{query}")
  List.filled_by(page.int_at("items.size"), i => page.text_at("items.{i}.name")).join(" ")
}

test "a plan that was sent is sellable only once it's acknowledged, and until it's withdrawn" {
  with_server(() => {
    (meera, sunil) = (manager_of("sitapur"), supervisor_of("sitapur"))
    _ = meera.put(r199, plan_form(19_900))
    var asha = phone_of("asha")
    expect sunil.get(agents).json_at("items.0.reported_at") == "null"
    expect asha.sync() == "r199"
    expect sunil.get(agents).json_at("items.0.can_sell") == "[]"

    _ = asha.report()
    expect sunil.get(agents).json_at("items.0.can_sell") == `["r199"]`
    expect names(sunil, "can_sell=r199") == "asha" and names(sunil, "can_sell=r99") == ""

    _ = meera.delete(r199)
    expect names(sunil, "can_sell=r199") == "" and names(sunil, "outdated=true") == "asha"
  })
}

test "a withdrawn plan that comes back changed isn't sellable until that's acknowledged" {
  (price, days, sellers) = each((19_900, 14, ""), (20_900, 28, ""), (19_900, 28, "asha"))
  with_server(() => {
    (meera, sunil) = (manager_of("sitapur"), supervisor_of("sitapur"))
    _ = meera.put(r199, plan_form(19_900, 28))
    var asha = phone_of("asha")
    expect asha.sync() == "r199" and asha.sync() == ""
    _ = meera.delete(r199)
    wait(1h)
    _ = meera.put(r199, plan_form(price, days))
    expect names(sunil, "can_sell=r199") == sellers

    for _ in 0..2 { _ = asha.sync() }
    expect names(sunil, "can_sell=r199") == "asha"
  })
}

test "translating new terms doesn't make the ended ones sellable again" {
  with_server(() => {
    (meera, sunil) = (manager_of("sitapur"), supervisor_of("sitapur"))
    var uzma = phone_of("uzma", language: "ur")
    for days in [28, 14] {
      terms = meera.put(r199, plan_form(19_900, days)).text_at("terms_version")
      wait(1h)
      _ = meera.put("{r199}/translations/ur", translation_form(terms, "ماہانہ"))
      expect names(sunil, "can_sell=r199") == ""
      expect uzma.sync() == (if days == 28 { "r199" } else { "-r199 r199" }) and uzma.sync() == ""
      expect names(sunil, "can_sell=r199") == "uzma"
    }
  })
}

test "a supervisor sees who still carries an outdated price" {
  with_server(() => {
    (meera, sunil) = (manager_of("sitapur"), supervisor_of("sitapur"))
    var asha = phone_of("asha"), bina = phone_of("bina")
    _ = meera.put(r199, plan_form(19_900))
    expect asha.sync() == "r199" and bina.sync() == "r199"
    _ = meera.put(r199, plan_form(20_900))
    expect asha.sync() == "r199" and bina.sync(0) == ""
    expect names(sunil, "outdated=true") == "asha bina"

    _ = asha.report()
    expect names(sunil, "outdated=true") == "bina" and names(sunil, "outdated=false") == "asha"
    expect names(sunil, "can_sell=r199") == "asha bina"
    page = sunil.get("{agents}?outdated=true&limit=1")
    expect page.int_at("items.0.outdated_prices.0.held_paise") == 19_900
    expect page.int_at("items.0.outdated_prices.0.current_paise") == 20_900
  })
}

test "both filters apply together, and a price stays replaced at the time that it first was" {
  after_report_1(scene => {
    sent_at = Clock.now()
    scene.raise("r199")
    answered_at = Clock.now() - 1s  // The scene waits that long after each change.
    scene.withdraw("r99")
    expect scene.is_listed("can_sell=r199&outdated=true")
    expect not scene.is_listed("can_sell=r199&outdated=false")
    expect not scene.is_listed("can_sell=r99&outdated=true")
    expect scene.shown("outdated_prices.0.plan") == `"r199"`
    replaced_at = scene.shown("outdated_prices.0.replaced_at")
    expect sent_at <= json.decode<Moment>(replaced_at) <= answered_at

    wait(1h)
    scene.set("r199", "price", 21_900)
    expect scene.shown("outdated_prices.0.current_paise") == "21900"
    expect scene.shown("outdated_prices.0.replaced_at") == replaced_at
  })
}

test "outdated terms are in name order, with those never published, and without null ones" {
  with_server(() => {
    (meera, sunil) = (manager_of("sitapur"), supervisor_of("sitapur"))
    _ = meera.put(r199, plan_form(19_900))
    var asha = phone_of("asha")
    expect sunil.get(agents).json_at("items.0.outdated_terms") == "[]"
    for plan in ["z", "r199", "a"] { asha.holds[plan] = ["AAAAAAAA", none, none, none] }
    asha.holds["m"] = [none, none, "AAAAAAAA", "AAAAAAAA"]
    _ = asha.report()
    expect sunil.get(agents).json_at("items.0.outdated_terms") == `["a","r199","z"]`
  })
}

test "the pages show each agent once, however many a filter passes over" {
  (filter, expected) = each(("", "asha bina chitra divya esha"), ("&can_sell=r199", "asha divya"))
  limit = each(1, 2, 5)
  with_server(() => {
    (meera, sunil) = (manager_of("sitapur"), supervisor_of("sitapur"))
    _ = meera.put(r199, plan_form(19_900))
    for name in ["asha", "bina", "chitra", "divya", "esha"] {
      var phone = phone_of(name)
      _ = phone_of("{name}-elsewhere", district: "gonda")
      if name == "asha" or name == "divya" { expect phone.sync() == "r199" and phone.sync() == "" }
    }

    var shown = List<Text>(), from = ""
    for _ in 0..6 {
      page = sunil.get("{agents}?limit={limit}&from={from}{filter}")
      expect page.int_at("items.size") <= limit
      for i in 0..page.int_at("items.size") { shown.push(page.text_at("items.{i}.name")) }
      if page.json_at("next") == "null" { break }
      from = page.text_at("next")
    }

    expect shown.join(" ") == expected
  })
}

test "a district's agents are shown to its supervisors alone" {
  with_server(() => {
    (asha, _) = (phone_of("asha"), phone_of("gita", district: "gonda"))
    expect names(supervisor_of("sitapur"), "") == "asha"
    for client in [supervisor_of("gonda"), manager_of("sitapur"), asha.client, the_admin()] {
      expect client.get(agents).status() == 403
    }
  })
}
