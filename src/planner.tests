import server/scenarios { TestClient, wait }
import ./phone { phone_of }
import ./scene {
  agent_form, manager_of, plan_form, staff_form, the_admin, translation_form, with_server,
}

with scenarios

fn publish(manager: TestClient, plan: Str, price_paise: Int, urgency: Str = "routine") {
  form = plan_form(price_paise, urgency: urgency)
  expect manager.put("/districts/sitapur/plans/{plan}", form).status() is 200 | 201
  wait(1s)
}

test "offers go by urgency, and then by how long they've waited" {
  with_server(() => {
    meera = manager_of("sitapur")
    var asha = phone_of("asha")
    publish(meera, "e", 100)
    wait(73h)
    for (plan, urgency) in [("d", "routine"), ("a", "routine"), ("b", "high"), ("c", "critical")] {
      publish(meera, plan, 100, urgency)
    }

    expect asha.sync() == "c e b d a"

    // A new agent has waited no longer for one plan than for another.
    var bina = phone_of("bina")
    expect bina.sync() == "c b a d e"
  })
}

test "a plan that keeps changing doesn't lose its place in the queue" {
  with_server(() => {
    meera = manager_of("sitapur")
    var asha = phone_of("asha")
    for plan in ["a", "b"] { publish(meera, plan, 100) }
    expect asha.sync() == "a b"
    publish(meera, "b", 200)
    publish(meera, "a", 200)
    publish(meera, "b", 300)
    expect asha.sync() == "b a"
  })
}

test "a routine change doesn't hide the critical one before it" {
  with_server(() => {
    meera = manager_of("sitapur")
    var asha = phone_of("asha"), bina = phone_of("bina")
    publish(meera, "b", 100)
    expect asha.sync() == "b"
    publish(meera, "b", 200, "critical")
    expect bina.sync() == "b"
    publish(meera, "a", 100, "high")
    publish(meera, "b", 300)
    expect asha.sync() == "b a" and bina.sync() == "a b"
  })
}

test "a critical change that was undone doesn't count as missed" {
  with_server(() => {
    meera = manager_of("sitapur")
    var asha = phone_of("asha")
    for plan in ["a", "b"] { publish(meera, plan, 100) }
    expect asha.sync() == "a b"
    publish(meera, "b", 200)
    publish(meera, "a", 200, "critical")
    for price in [100, 200] { publish(meera, "a", price) }
    expect asha.sync() == "b a"
  })
}

test "new terms don't hide a critical translation before them" {
  with_server(() => {
    (meera, b) = (manager_of("sitapur"), "/districts/sitapur/plans/b")
    var asha = phone_of("asha")
    terms = meera.put(b, plan_form(100)).text_at("terms_version")
    expect asha.sync() == "b"
    publish(meera, "a", 100)
    _ = meera.put("{b}/translations/hi", translation_form(terms, "सुधार", "critical"))
    _ = meera.put(b, plan_form(100, validity_days: 24))
    expect asha.sync() == "b a"
  })
}

test "the district's best sellers are offered first, and withdrawn first" {
  with_server(() => {
    meera = manager_of("sitapur")
    var asha = phone_of("asha"), bina = phone_of("bina")
    for plan in ["a", "b", "c"] { publish(meera, plan, 100) }
    expect asha.sync() == "a b c"
    asha.sell("c", 5)
    asha.sell("b", 2)
    _ = asha.report()
    expect bina.sync() == "c b a"

    for plan in ["a", "b", "c"] { _ = meera.delete("/districts/sitapur/plans/{plan}") }
    expect bina.sync() == "-c -b -a"
  })
}

test "a plan that sells goes before one that doesn't, however far ahead the best seller is" {
  with_server(() => {
    meera = manager_of("sitapur")
    for plan in ["a", "m", "z"] { publish(meera, plan, 100) }
    var asha = phone_of("asha"), bina = phone_of("bina")
    expect asha.sync() == "a m z"
    asha.sell("m", 10_000)
    asha.sell("z", 99)
    _ = asha.report()
    expect bina.sync() == "m z a"

    for plan in ["a", "z"] { _ = meera.delete("/districts/sitapur/plans/{plan}") }
    expect bina.sync(20) == "-z"
  })
}

test "a sale doesn't count if the plan wasn't sellable, or the day hasn't come" {
  with_server(() => {
    meera = manager_of("sitapur")
    var asha = phone_of("asha"), bina = phone_of("bina")
    for plan in ["a", "b", "c"] { publish(meera, plan, 100) }
    expect asha.sync() == "a b c"
    asha.holds["b"][3] = none
    asha.sell("b", 9)
    asha.sell("c", 9, day: "9999-12-31")
    expect asha.sync() == "b" and bina.sync() == "a b c"
  })
}

test "a new district or language restarts an agent's wait, and a new name or token doesn't" {
  (district, language, order) =
    each(("sitapur", "hi", "z a"), ("gonda", "hi", "a z"), ("sitapur", "ur", "a z"))
  with_server(() => {
    meera = manager_of("sitapur")
    var asha = phone_of("asha", district, language)
    for plan in ["z", "a"] { publish(meera, plan, 100) }
    expect the_admin().put("/people/{asha.id}", agent_form("Asha Devi", "sitapur", "hi")).status()
      == 200
    asha.replace_token()

    // Plans that have waited equally long go by name.
    expect asha.sync() == order
  })
}

test "a move doesn't restart the wait for a price that the new district has replaced too" {
  with_server(() => {
    (meera, gopal) = (manager_of("sitapur"), manager_of("gonda"))
    var asha = phone_of("asha", district: "gonda")
    _ = gopal.put("/districts/gonda/plans/z", plan_form(100))
    expect asha.sync() == "z"
    for (plan, price) in [("a", 100), ("z", 100), ("z", 200)] { publish(meera, plan, price) }
    _ = the_admin().put("/people/{asha.id}", agent_form("Asha", "sitapur", "hi"))
    expect asha.sync() == "z a"
  })
}

test "an agent who moves doesn't take earlier days' unreported sales along" {
  with_server(() => {
    (meera, gopal) = (manager_of("sitapur"), manager_of("gonda"))
    for plan in ["a", "z"] {
      publish(meera, plan, 100)
      _ = gopal.put("/districts/gonda/plans/{plan}", plan_form(100))
    }

    var asha = phone_of("asha", district: "gonda"), bina = phone_of("bina")
    expect asha.sync() == "a z"
    asha.sell("z", 50)
    wait(72h)
    _ = the_admin().put("/people/{asha.id}", agent_form("Asha", "sitapur", "hi"))
    expect asha.sync() == "" and bina.sync() == "a z"
  })
}

// Her job is set each morning, and she ends as an agent in Sitapur.
test "a sale counts for a district only if its agent has been there since that day" {
  jobs = [
    agent_form("Asha", "sitapur", "hi"),
    agent_form("Asha", "sitapur", "ur"),
    agent_form("Asha", "gonda", "hi"),
    staff_form("Asha", "supervisor", "sitapur"),
  ]

  (career, sold_on) = ([each(0..3), each(0..4), 0], each(0..3))
  with_server(() => {
    meera = manager_of("sitapur")
    for plan in ["a", "z"] { publish(meera, plan, 100) }
    var asha = phone_of("asha"), bina = phone_of("bina")
    expect asha.sync() == "a z"
    for job in career {
      expect the_admin().put("/people/{asha.id}", jobs[job]).status() == 200
      wait(24h)
    }

    asha.sell("z", 1, day: "2027-03-0{sold_on + 1}")
    _ = asha.report()
    is_local = career[sold_on..].all(job => job < 2)
    expect bina.sync() == (if is_local { "z a" } else { "a z" })
  })
}

type Upheaval = new_token | new_handset | moved_and_back | dismissed

test "an agent's sales still count, and just once, whatever becomes of the agent" {
  upheaval = each(Upheaval.all)
  with_server(() => {
    meera = manager_of("sitapur")
    for plan in ["b", "c", "d"] { publish(meera, plan, 100) }
    var asha = phone_of("asha"), bina = phone_of("bina")
    expect asha.sync() == "b c d" and bina.sync() == "b c d"
    asha.sell("c", 3)
    bina.sell("b", 2)
    bina.sell("d", 4)
    expect asha.sync() == "" and bina.sync() == ""

    match upheaval {
      :new_token => asha.replace_token()
      :new_handset => {
        asha.replace_token()
        asha.sales.clear()
        asha.sell("c", 1)
      }
      :moved_and_back => for district in ["gonda", "sitapur"] {
        _ = the_admin().put("/people/{asha.id}", agent_form("Asha", district, "hi"))
        _ = asha.report()
      }
      :dismissed => expect the_admin().delete("/people/{asha.id}").status() == 204
    }

    if upheaval is not :dismissed { expect asha.sync() == "" }

    // Ties go by name, so this is the order only if c has sold exactly three.
    var newcomer = phone_of("divya")
    expect newcomer.sync() == "d c b"
  })
}

test "a plan that came back is withdrawn by its sales, and offered as if none of it were held" {
  with_server(() => {
    meera = manager_of("sitapur")
    var asha = phone_of("asha")
    for plan in ["a", "b", "c"] { publish(meera, plan, 100) }
    expect asha.sync() == "a b c"
    for (plan, count) in [("a", 1), ("b", 2), ("c", 3)] { asha.sell(plan, count) }
    _ = asha.report()
    for plan in ["a", "b", "c"] { _ = meera.delete("/districts/sitapur/plans/{plan}") }
    wait(1h)
    publish(meera, "z", 100)

    // Counted from its withdrawal, b would have waited longer than z.
    wait(49h)
    publish(meera, "b", 200)
    expect asha.sync() == "-c -b -a z b"
  })
}
