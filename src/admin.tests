import server/scenarios { anonymous, kill, start }
import ./scene { agent_form, hire, staff_form, the_admin, with_server, with_token }

with scenarios

test "only the admin enrolls people, whose tokens outlast a crash" {
  with_server(() => {
    form = agent_form("Asha", "sitapur", "hi")
    manager = hire("meera", staff_form("Meera", "manager", "sitapur"))
    kill()
    start([])

    expect manager.client.post("/people", form).status() == 403
    expect anonymous().post("/people", form).status() == 401
    expect with_token("eve", "a-token-that-was-never-issued").post("/people", form).status() == 401
    expect the_admin().post("/people", form).text_at("job.language") == "hi"
  })
}

test "a person needs a name and a whole job" {
  with_server(() => {
    for form in [
      agent_form("", "sitapur", "hi"),
      agent_form("Asha", "Sitapur", "hi"),
      staff_form("Meera", "admin", "sitapur"),
      `{"name":"Asha","job":{"role":"agent","district":"sitapur"}}`,
      `{"name":"Meera","job":{"role":"manager","districts":[]}}`,
    ] {
      expect the_admin().post("/people", form).status() == 400
    }
  })
}
