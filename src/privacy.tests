// Each test runs with and without a secret, and compares all that outsiders are sent. They try
// every word of the scene in every input, so these scenes use few words.
import server/scenarios { TestClient }
import server/two_worlds
import ./phone { Phone }
import ./scene { agent_form, hire, staff_form, with_server }

with scenarios

const plan = `{"terms":{"validity_days":1},"price_paise":1,"commission_paise":1,"translations":{"a":{"name":"a","description":"a"}}}`

fn staff(role: Str, district: Str) -> TestClient {
  hire("{role}-{district}", staff_form("a", role, district)).client
}

fn agent(name: Str, district: Str) -> Phone {
  user = hire(name, agent_form("a", district, "a"))
  Phone { id: user.id, client: user.client }
}

test "only a district's supervisors can tell what its agents hold" {
  set_time_limit(10m)
  two_worlds.run(with_server, worlds => {
    (manager, supervisor) = (staff("manager", "a"), staff("supervisor", "a"))
    var asha = agent("asha", "a"), bina = agent("bina", "a")
    _ = manager.put("/districts/a/plans/a", plan)
    expect asha.sync() == "a"
    outsiders = [manager, staff("supervisor", "b"), bina.client]
    _ = worlds.secretly(owner: supervisor, outsiders, () => asha.report())
    expect bina.sync() == "a"
  })
}

test "nobody outside a district can tell what it publishes" {
  set_time_limit(10m)
  two_worlds.run(with_server, worlds => {
    (owner, manager) = (staff("manager", "a"), staff("manager", "b"))
    var gita = agent("gita", "b")
    outsiders = [manager, staff("supervisor", "b"), gita.client]
    _ = worlds.secretly(owner, outsiders, () => owner.put("/districts/a/plans/a", plan))

    // The same plan has the same versions in every district.
    _ = manager.put("/districts/b/plans/a", plan)
    expect gita.sync() == "a" and gita.sync() == ""
  })
}
