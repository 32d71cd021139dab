import server/scenarios { anonymous, kill, start }
import ./scenes { engineer, with_server }

with scenarios

test "a component's name is taken once, even across a crash" {
  with_server(() => {
    ann = engineer("ann")
    body = `{"name":"db","availability_percent":99.95}`
    expect anonymous().post("/components", body).status() == 401
    expect ann.post("/components", body).body
      == `{"name":"db","owner":"ann","availability_percent":99.950000}`

    kill()
    start([])
    expect ann.post("/components", body).text_at("error") == "taken"
  })
}

test "a figure is a percentage with at most six places" {
  with_server(() => {
    ann = engineer("ann")
    for figure in ["-1", "100.000001", "99.9999999", "1e30", "null"] {
      reply = ann.post("/components", "\{\"name\":\"db\",\"availability_percent\":{figure}}")
      expect reply.status() == 400 and reply.text_at("field") == "availability_percent"
    }
  })
}
