import server/scenarios { TestClient, wait }
import ./phone { phone_of }
import ./scene { manager_of, plan_form, with_server }

with scenarios

fn publish(manager: TestClient, plan: Str, price_paise: Int, urgency: Str = "routine") {
  form = plan_form(price_paise, urgency: urgency)
  expect manager.put("/districts/sitapur/plans/{plan}", form).status() is 200 | 201
  wait(1s)
}

test "offers go by urgency, and then by how long they've waited" {
  with_server(() => {
    meera = manager_of("sitapur")
    var asha = phone_of("asha")
    publish(meera, "e", 100)
    wait(73h)
    for (plan, urgency) in [("d", "routine"), ("a", "routine"), ("b", "high"), ("c", "critical")] {
      publish(meera, plan, 100, urgency)
    }

    expect asha.sync() == "c e b d a"

    // A new agent has waited no longer for one plan than for another.
    var bina = phone_of("bina")
    expect bina.sync() == "c b a d e"
  })
}

test "a plan that keeps changing doesn't lose its place in the queue" {
  with_server(() => {
    meera = manager_of("sitapur")
    var asha = phone_of("asha")
    for plan in ["a", "b"] { publish(meera, plan, 100) }
    expect asha.sync() == "a b"
    publish(meera, "b", 200)
    publish(meera, "a", 200)
    publish(meera, "b", 300)
    expect asha.sync() == "b a"
  })
}

test "a routine change doesn't hide the critical one before it" {
  with_server(() => {
    meera = manager_of("sitapur")
    var asha = phone_of("asha"), bina = phone_of("bina")
    publish(meera, "b", 100)
    expect asha.sync() == "b"
    publish(meera, "b", 200, "critical")
    expect bina.sync() == "b"
    publish(meera, "a", 100, "high")
    publish(meera, "b", 300)
    expect asha.sync() == "b a" and bina.sync() == "a b"
  })
}

test "the district's best sellers are offered first, and withdrawn first" {
  with_server(() => {
    meera = manager_of("sitapur")
    var asha = phone_of("asha"), bina = phone_of("bina")
    for plan in ["a", "b", "c"] { publish(meera, plan, 100) }
    expect asha.sync() == "a b c"
    asha.sell("c", 5)
    asha.sell("b", 2)
    _ = asha.report()
    expect bina.sync() == "c b a"

    for plan in ["a", "b", "c"] { _ = meera.delete("/districts/sitapur/plans/{plan}") }
    expect bina.sync() == "-c -b -a"
  })
}

test "a sale doesn't count if the plan wasn't sellable, or the day hasn't come" {
  with_server(() => {
    meera = manager_of("sitapur")
    var asha = phone_of("asha"), bina = phone_of("bina")
    for plan in ["a", "b", "c"] { publish(meera, plan, 100) }
    expect asha.sync() == "a b c"
    asha.holds["b"][3] = none
    asha.sell("b", 9)
    asha.sell("c", 9, day: "9999-12-31")
    expect asha.sync() == "b" and bina.sync() == "a b c"
  })
}
