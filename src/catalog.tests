import server/scenarios { anonymous }
import ./scenes {
  admin, engineer, refusal, register_for, restart, set_figure, sign_up, with_server,
}

with scenarios

test "a component's name is taken once, even across a crash" {
  with_server(() => {
    ann = engineer("ann")
    body = `{"name":"db","availability_percent":99.95}`
    expect anonymous().post("/components", body).status() == 401
    expect ann.post("/components", body).body
      == `{"name":"db","owner":"ann","availability_percent":99.950000,"confirmed":null,"needs":[],"needs_listed":null}`

    restart()
    expect ann.post("/components", body).text_at("error") == "taken"
  })
}

test "a figure is a percentage with at most six places" {
  with_server(() => {
    ann = engineer("ann")
    for figure in ["-1", "100.000001", "99.9999999", "1e30", "null"] {
      reply = ann.post("/components", "\{\"name\":\"db\",\"availability_percent\":{figure}}")
      expect reply.status() == 400 and reply.text_at("field") == "availability_percent"
    }
  })
}

test "an estimate stands until the owner confirms a figure" {
  with_server(() => {
    (dev, olga) = (engineer("dev"), engineer("olga"))
    estimate = dev.post("/components", `{"name":"db","owner":"olga","availability_percent":99.99}`)
    expect estimate.json_at("confirmed") == "null"
    expect set_figure(dev, "db", 99.99).text_at("error") == "not_owner"
    expect set_figure(admin(), "db", 99.99).text_at("error") == "not_owner"
    expect set_figure(olga, "other", 99.9).status() == 404
    expect set_figure(olga, "db", 99.9).status() == 200

    shown = dev.get("/components/db")
    expect shown.json_at("availability_percent") == "99.900000"
    expect shown.text_at("confirmed.by") == "olga"
  })
}

test "an admin transfers a component, and its figure stays confirmed" {
  with_server(() => {
    (dev, olga, _) = (engineer("dev"), engineer("olga"), sign_up("newcomer"))
    expect olga.post("/components", `{"name":"db","availability_percent":99}`).status() == 201
    expect set_figure(olga, "db", 99).status() == 200
    expect dev.put("/components/db/owner", `{"owner":"dev"}`).status() == 403
    expect admin().put("/components/db/owner", `{"owner":"newcomer"}`).status() == 400
    expect admin().put("/components/db/owner", `{"owner":"dev"}`).text_at("confirmed.by") == "olga"
    expect set_figure(olga, "db", 98).status() == 403
    expect set_figure(dev, "db", 98).text_at("component.confirmed.by") == "dev"
  })
}

test "components are listed in pages, and by owner" {
  with_server(() => {
    (dev, olga) = (engineer("dev"), engineer("olga"))
    for (owner, name) in [(dev, "app"), (olga, "db"), (olga, "power")] {
      body = json.object().put("name", name).put("availability_percent", 99).finish()
      expect owner.post("/components", body).status() == 201
    }

    expect dev.get("/components").int_at("components.size") == 3
    first = dev.get("/components?owner=olga&limit=1")
    expect first.text_at("components.0.name") == "db"
    second = dev.get("/components?owner=olga&limit=1&from={first.text_at("next")}")
    expect second.text_at("components.0.name") == "power" and second.json_at("next") == "null"
    expect dev.get("/components?owner=nobody").status() == 400
  })
}

test "a member may register 2,000 components in all, whoever owns them" {
  set_time_limit(2m)
  with_server(() => {
    (ann, bob) = (engineer("ann"), engineer("bob"))
    for i in 0..2_000 {
      expect register_for(bob, "c{i}", "ann").status() == 201
      if i == 1_000 {
        expect register_for(bob, "c0", "ann").text_at("error") == "taken"
      }
    }

    refused = register_for(bob, "extra", "ann")
    expect refusal(refused) == "409 over_quota"
    expect refused.text_at("message").contains("2,000")
    expect register_for(ann, "extra", "ann").status() == 201
    for name in ["c0", "c1999"] { expect set_figure(ann, name, 99).status() == 200 }
  })
}
