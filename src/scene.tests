// Helpers for the tests that run the real server on a simulated network, disk and clock.
import json
import server/scenarios { TestClient, as_user }
import ./main

const admin_token = "the-admin-token-of-these-tests"

pub fn with_server(scene: fn()) {
  scenarios.run(main.main, settings: ["ADMIN_TOKEN={admin_token}"], scene)
}

pub fn the_admin() -> TestClient { with_token("admin", admin_token) }

pub fn with_token(name: Str, token: Str) -> TestClient {
  as_user(name).with_header("authorization", "Bearer {token}")
}

pub data User { id: Text, client: TestClient }

// `role` is "manager" or "supervisor".
pub fn staff_form(name: Str, role: Str, district: Str) -> Text {
  districts: List<Text> = [district]
  job = json.object().put("role", role).put("districts", districts)
  json.object().put("name", name).object("job", job).finish()
}

pub fn agent_form(name: Str, district: Str, language: Str) -> Text {
  job = json.object().put("role", "agent").put("district", district).put("language", language)
  json.object().put("name", name).object("job", job).finish()
}

pub fn hire(name: Str, form: Str) -> User {
  reply = the_admin().post("/people", form)
  expect reply.status() == 201
  User { id: reply.text_at("id"), client: with_token(name, reply.text_at("token")) }
}

pub fn manager_of(district: Str) -> TestClient {
  hire("meera", staff_form("Meera", "manager", district)).client
}

pub fn supervisor_of(district: Str) -> TestClient {
  hire("sunil", staff_form("Sunil", "supervisor", district)).client
}

// A plan that's translated into Hindi alone.
pub fn plan_form(price_paise: Int, validity_days: Int = 28, urgency: Str = "routine") -> Text {
  hindi = json.object().put("name", "महीना पैक").put("description", "{validity_days} दिन")
  json
    .object()
    .object("terms", json.object().put("validity_days", validity_days))
    .put("price_paise", price_paise)
    .put("commission_paise", 600)
    .put("urgency", urgency)
    .object("translations", json.object().object("hi", hindi))
    .finish()
}

// For a price or a commission.
pub fn amount_form(terms_version: Str, paise: Int, urgency: Str = "routine") -> Text {
  json.object()
    .put("terms_version", terms_version)
    .put("paise", paise)
    .put("urgency", urgency)
    .finish()
}

pub fn translation_form(terms_version: Str, name: Str, urgency: Str = "routine") -> Text {
  json.object()
    .put("terms_version", terms_version)
    .put("name", name)
    .put("description", "")
    .put("urgency", urgency)
    .finish()
}
