// Withdrawals of a plan that Asha isn't selling yet. She's sent r199, and her posting changes
// before she has acknowledged it.
import json
import tasks
import server/scenarios { kill, start, wait }
import ./phone { Report, counts, withdrawals_due }
import ./scene { agent_form, manager_of, the_admin, translation_form }
import ./sitapur { Scene, after_report_1, before_report_1, raised }

with scenarios

const all_parts = "plan terms price_paise commission_paise translation"

fn Scene.post_to(self, district: Str, language: Str) {
  form = agent_form("Asha", district, language)
  expect the_admin().put("/people/{@asha.id}", form).status() == 200
  wait(1s)
}

fn Scene.translate_into_tamil(self) {
  for path in ["r99", "r199"].map(plan => @path(plan)) {
    form = translation_form(@manager.get(path).text_at("terms_version"), "Pack")
    expect @manager.put("{path}/translations/ta", form).status() == 200
  }
}

// Gonda has both plans at a higher price.
fn Scene.open_gonda(self) {
  gonda = Scene { ..self, district: "gonda", manager: manager_of("gonda") }
  for plan in ["r99", "r199"] { gonda.publish(plan, price: raised) }
}

// She stores r199 only after this report.
fn Scene.report_only_r99(edit self) {
  r199 = @asha.holds.swap_remove("r199") else panic("she has stored both")
  _ = @asha.report()
  @asha.holds["r199"] = r199
}

// Each line's plan, and the names of its fields.
fn outline(body: Str) -> List<Text> {
  body.lines().map(line => {
    fields = json.parse(line)
    plan = fields.at("withdraw").opt_text() else fields.at("plan").text()
    "{plan}: {fields.root().entries().map(field => Text(field.name)).join(" ")}"
  })
}

test "a plan that wasn't yet being sold is withdrawn after a change of language" {
  before_report_1(scene => {
    scene.translate_into_tamil()
    scene.report_only_r99()
    piece = Report { ..scene.asha.next_report(500), more: true }
    expect scene.asha.send(piece).status() == 202
    scene.post_to("sitapur", "ta")

    report_3 = scene.asha.next_report(0)
    for _ in 0..2 {
      reply = scene.asha.send(report_3)
      expect reply.body == "" and counts(reply) == [some("3"), some("20"), some("1")]
      kill()
      start([])
    }

    batch = scene.asha.report(500).body
    expect outline(batch) == ["r199: withdraw", "r199: {all_parts}", "r99: plan translation"]
    _ = scene.asha.store(batch)
    settled = scene.asha.report(500)
    expect settled.body == "" and withdrawals_due(settled) == 0
    expect scene.shown("can_sell") == `["r199","r99"]`
  })
}

test "a plan that wasn't yet being sold is withdrawn after a move" {
  before_report_1(scene => {
    scene.report_only_r99()
    scene.open_gonda()
    scene.post_to("gonda", "hi")
    for _ in 0..2 {
      reply = scene.asha.report(500)
      expect outline(reply.body) == ["r199: withdraw", "r199: {all_parts}", "r99: plan price_paise"]
      expect withdrawals_due(reply) == 1
    }
  })
}

test "plans that were already being sold only get their prices after a move" {
  after_report_1(scene => {
    scene.open_gonda()
    scene.post_to("gonda", "hi")
    for _ in 0..2 {
      reply = scene.asha.report(500)
      expect outline(reply.body) == ["r199: plan price_paise", "r99: plan price_paise"]
      expect withdrawals_due(reply) == 0
    }
  })
}

test "a plan isn't being sold under a new token, or once it has been due a withdrawal" {
  is_new_token = each(true, false)
  after_report_1(scene => {
    if is_new_token {
      scene.asha.replace_token()
    } else {
      for plan in ["r99", "r199"] { scene.withdraw(plan) }
      expect withdrawals_due(scene.asha.report()) == 2
    }

    scene.open_gonda()
    scene.post_to("gonda", "hi")
    expect scene.asha.sync() == "-r199 -r99 r199 r99"
  })
}

test "a report that races with a move is answered as if one came first, and so is its repeat" {
  before_report_1(scene => {
    scene.report_only_r99()
    scene.open_gonda()
    report = scene.asha.next_report(0)
    replies = simulate(only: [], () => tasks.map_index(2, i => if i == 0 {
      the_admin().put("/people/{scene.asha.id}", agent_form("Asha", "gonda", "hi"))
    } else {
      scene.asha.send(report)
    }))

    (raced, repeat) = (replies[1], scene.asha.send(report))
    expect (raced.header("changes-left"), withdrawals_due(raced)) is ("0", 0) | ("3", 1)
    expect withdrawals_due(repeat) == withdrawals_due(raced)
  })
}
