// A scene for the tests of several files. Sitapur has r99 and r199, and Asha sells them in Hindi.
import json
import server/scenarios { TestClient, wait }
import ./phone { Phone, phone_of, plenty }
import ./scene { amount_form, manager_of, supervisor_of, with_server }

pub const raised = 20_900

pub data Scene {
  manager: TestClient,
  supervisor: TestClient,
  asha: Phone,
  district: Text = "sitapur",
}

// She has stored both plans, and has yet to report.
pub fn before_report_1(steps: fn(edit Scene)) {
  with_server(() => {
    var scene = Scene {
      manager: manager_of("sitapur"),
      supervisor: supervisor_of("sitapur"),
      asha: phone_of("asha"),
    }

    var bina = phone_of("bina")
    for plan in ["r99", "r199"] { scene.publish(plan) }

    // She stores what Bina was offered, so that her first report can hold both plans.
    expect scene.asha.store(bina.report(plenty).body) == "r99 r199"
    steps(edit scene)
  })
}

pub fn after_report_1(steps: fn(edit Scene)) {
  before_report_1(scene => {
    expect scene.asha.sync() == ""
    wait(1s)
    steps(edit scene)
  })
}

fn Scene.path(self, plan: Str) -> Text { "/districts/{@district}/plans/{plan}" }

pub fn Scene.publish(
  self,
  plan: Str,
  is_reworded: Bool = false,
  price: Int = 19_900,
  days: Int = 28,
) {
  description = if is_reworded { "x".repeat(600) } else { "28 din" }
  hindi = json.object().put("name", "Pack").put("description", description)
  form = json
    .object()
    .object("terms", json.object().put("validity_days", days))
    .put("price_paise", price)
    .put("commission_paise", 600)
    .object("translations", json.object().object("hi", hindi))
    .finish()
  expect @manager.put(@path(plan), form).status() is 200 | 201
  wait(1s)
}

// `part` is "price" or "commission".
pub fn Scene.set(self, plan: Str, part: Str, paise: Int, urgency: Str = "routine") {
  terms = @manager.get(@path(plan)).text_at("terms_version")
  form = amount_form(terms, paise, urgency)
  expect @manager.put("{@path(plan)}/{part}", form).status() == 200
  wait(1s)
}

pub fn Scene.raise(self, plan: Str, urgency: Str = "routine") {
  @set(plan, "price", raised, urgency)
}

pub fn Scene.withdraw(self, plan: Str) { expect @manager.delete(@path(plan)).status() == 204 }

// A field of what her supervisor sees, as JSON.
pub fn Scene.shown(self, field: Str) -> Text {
  @supervisor.get("/districts/sitapur/agents").json_at("items.0.{field}")
}
