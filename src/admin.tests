import server/scenarios { anonymous, kill, start }
import ./scene { agent_form, hire, staff_form, the_admin, with_server, with_token }

with scenarios

test "only the admin enrolls people, whose tokens outlast a crash" {
  with_server(() => {
    form = agent_form("Asha", "sitapur", "hi")
    manager = hire("meera", staff_form("Meera", "manager", "sitapur"))
    kill()
    start([])

    expect manager.client.post("/people", form).status() == 403
    expect anonymous().post("/people", form).status() == 401
    expect with_token("eve", "a-token-that-was-never-issued").post("/people", form).status() == 401
    expect the_admin().post("/people", form).text_at("job.language") == "hi"
  })
}

test "the health check needs no token" {
  with_server(() => { expect anonymous().get("/healthz").status() == 200 })
}

test "a person needs a name and a whole job" {
  with_server(() => {
    for form in [
      agent_form("", "sitapur", "hi"),
      agent_form("Asha", "Sitapur", "hi"),
      staff_form("Meera", "admin", "sitapur"),
      `{"name":"Asha","job":{"role":"agent","district":"sitapur"}}`,
      `{"name":"Meera","job":{"role":"manager","districts":[]}}`,
    ] {
      expect the_admin().post("/people", form).status() == 400
    }
  })
}

test "people are listed a page at a time, without their tokens" {
  with_server(() => {
    for name in ["a", "b", "c"] { _ = hire(name, agent_form(name, "sitapur", "hi")) }
    first = the_admin().get("/people?limit=2")
    expect first.int_at("items.size") == 2 and not first.body.contains("token")

    second = the_admin().get("/people?limit=2&from={first.text_at("next")}")
    expect second.int_at("items.size") == 1 and second.json_at("next") == "null"
  })
}

test "a person can be given another job, and keeps their token" {
  with_server(() => {
    asha = hire("asha", agent_form("Asha", "sitapur", "hi"))
    promotion = staff_form("Asha", "supervisor", "sitapur")
    expect asha.client.put("/people/{asha.id}", promotion).status() == 403
    expect the_admin().put("/people/nobody", promotion).status() == 404
    expect the_admin().put("/people/{asha.id}", promotion).status() == 200
    expect the_admin().get("/people").text_at("items.0.job.role") == "supervisor"
    expect asha.client.get("/people").status() == 403
  })
}

test "a token stops working once it's replaced, or its owner is dismissed" {
  with_server(() => {
    asha = hire("asha", agent_form("Asha", "sitapur", "hi"))
    new_phone = with_token("asha", the_admin().post("/people/{asha.id}/token", "").text_at("token"))
    expect asha.client.get("/people").status() == 401
    expect new_phone.get("/people").status() == 403

    expect the_admin().delete("/people/{asha.id}").status() == 204
    expect new_phone.get("/people").status() == 401
    expect the_admin().delete("/people/{asha.id}").status() == 404
  })
}
