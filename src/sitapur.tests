// The scene of several files' tests. Asha sells Sitapur's plans in Hindi, which are r99 and r199
// unless a test names others. Bina is her colleague, who holds nothing.
import json
import server/scenarios { TestClient, wait }
import ./phone { Phone, phone_of, plenty }
import ./scene { amount_form, manager_of, supervisor_of, with_server }

pub const raised = 20_900
const both_plans: [Str] = ["r99", "r199"]

pub data Scene {
  manager: TestClient,
  supervisor: TestClient,
  asha: Phone,
  bina: Phone,
  district: Text = "sitapur",
}

// Asha has stored every plan, and has yet to report.
pub fn before_report_1(plans: [Str] = both_plans, steps: fn(edit Scene)) {
  with_server(() => {
    var scene = Scene {
      manager: manager_of("sitapur"),
      supervisor: supervisor_of("sitapur"),
      asha: phone_of("asha"),
      bina: phone_of("bina"),
    }

    for plan in plans { scene.publish(plan) }

    // She stores what Bina was offered, so that her first report can hold it.
    offers = scene.bina.report(plenty).body
    expect scene.asha.store(offers) == plans.join(" ")
    steps(edit scene)
  })
}

pub fn after_report_1(plans: [Str] = both_plans, steps: fn(edit Scene)) {
  before_report_1(plans, scene => {
    expect scene.asha.sync() == ""
    wait(1s)
    steps(edit scene)
  })
}

pub fn Scene.path(self, plan: Str) -> Text { "/districts/{@district}/plans/{plan}" }

// With the defaults, all of r99 takes 192 bytes, and all of r199 193.
pub fn Scene.publish(
  self,
  plan: Str,
  is_reworded: Bool = false,
  price: Int = 19_900,
  days: Int = 28,
  commission: Int = 600,
) {
  description = if is_reworded { "x".repeat(600) } else { "{days} din" }
  hindi = json.object().put("name", "Pack").put("description", description)
  form = json
    .object()
    .object("terms", json.object().put("validity_days", days))
    .put("price_paise", price)
    .put("commission_paise", commission)
    .object("translations", json.object().object("hi", hindi))
    .finish()
  expect @manager.put(@path(plan), form).status() is 200 | 201
  wait(1s)
}

// `part` is "price" or "commission".
pub fn Scene.set(self, plan: Str, part: Str, paise: Int, urgency: Str = "routine") {
  terms = @manager.get(@path(plan)).text_at("terms_version")
  form = amount_form(terms, paise, urgency)
  expect @manager.put("{@path(plan)}/{part}", form).status() == 200
  wait(1s)
}

pub fn Scene.raise(self, plan: Str, urgency: Str = "routine") {
  @set(plan, "price", raised, urgency)
}

pub fn Scene.withdraw(self, plan: Str) { expect @manager.delete(@path(plan)).status() == 204 }

// A field of what the supervisor sees of Asha, as JSON.
pub fn Scene.shown(self, field: Str) -> Text {
  @supervisor.get("/districts/sitapur/agents").json_at("items.0.{field}")
}

// Whether the supervisor finds Asha with this filter.
pub fn Scene.is_listed(self, filter: Str) -> Bool {
  page = @supervisor.get("/districts/sitapur/agents?{filter}")
  expect page.status() == 200
  page.body.contains(@asha.id)
}

pub fn Scene.is_shown_outdated(self) -> Bool {
  expect @is_listed("outdated=true") != @is_listed("outdated=false")
  @is_listed("outdated=true")
}
