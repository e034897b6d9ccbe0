// Tests of the whole server, which find each route by themselves.
import server/access_test { Customer }
import server/request_search
import server/scenarios
import ./phone { phone_of }
import ./scene {
  amount_form, hire, plan_form, staff_form, the_admin, translation_form, with_server,
}

with scenarios

// A district is what the server keeps apart.
fn set_up_district(name: Str) -> Customer {
  manager = hire("{name}-manager", staff_form("{name} manager", "manager", name))
  supervisor = hire("{name}-supervisor", staff_form("{name} supervisor", "supervisor", name))
  var agent = phone_of("{name}-agent", name)
  spare = hire("{name}-spare", staff_form("{name} spare", "manager", name))
  plan = "/districts/{name}/plans/{name}-plan"
  terms = manager.client.put(plan, plan_form(19_900)).text_at("terms_version")
  for (part, form) in [
    ("price", amount_form(terms, 20_900)),
    ("commission", amount_form(terms, 700)),
    ("translations/ur", translation_form(terms, "{name} pack")),
  ] {
    expect manager.client.put("{plan}/{part}", form).status() == 200
  }

  for path in ["/districts/{name}/plans", plan] { expect spare.client.get(path).status() == 200 }
  expect manager.client.put("{plan}-2", plan_form(9_900)).status() == 201
  expect agent.sync() == "{name}-plan {name}-plan-2"
  for plan_name in ["{name}-plan", "{name}-plan-2"] {
    for day in ["2027-02-28", "2027-03-01"] { agent.sell(plan_name, 2, day) }
  }

  expect agent.sync() == ""
  piece = `{"number":3,"since":2,"more":true,"max_bytes":0}`
  expect agent.client.post("/sync", piece).status() == 202
  expect agent.client.post("/sync", `{"number":4,"since":3,"max_bytes":0}`).status() == 200

  Customer {
    people: [manager.client, spare.client, supervisor.client, agent.client],
    staff: [the_admin()],
    staff_only: ["/people/*"],
    refused: [
      (supervisor.client, "PUT DELETE /districts/*"),
      (agent.client, "/districts/*"),
      (manager.client, "/districts/:district/agents"),
    ],
    leavers: [(spare.client, the_admin().new_request("DELETE", "/people/{spare.id}", ""))],
  }
}

test "each route keeps districts and jobs apart" {
  set_time_limit(5m)
  access_test.run(with_server, set_up_district)
}

test "no sequence of requests breaks a rule" (seed: request_search.Seed) {
  request_search.run(with_server, seed, set_up_district)
}
