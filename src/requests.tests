import server/scenarios { kill, start }
import ./scenes { engineer, provide, set_figure, shared_database, with_server }

with scenarios

test "a report shows that two backups share a database, and follows its figure" {
  with_server(() => {
    (dev, olga) = (engineer("dev"), engineer("olga"))
    provide(olga, ["east", "west", "db"], 99)
    reply = scenes.submit(dev, "shop", 99.9, shared_database)
    expect reply.status() == 201
    expect reply.json_at("availability_percent") == "98.990100"
    expect reply.json_at("weak_points") == `[{"component":"db","ruling":null}]`
    expect reply.json_at("shared") == `[{"component":"db","group":"model"}]`
    expect reply.int_at("components.size") == 3

    expect set_figure(olga, "db", 100).status() == 200
    kill()
    start([])
    expect olga.get("/services/shop").json_at("availability_percent") == "99.990000"
    expect scenes.submit(olga, "shop", 99, shared_database).text_at("error") == "taken"
  })
}

test "a bad model is refused, with the reason" {
  with_server(() => {
    dev = engineer("dev")
    provide(dev, ["east", "west"], 99)
    expect scenes.submit(dev, "shop", 99, shared_database).text_at("message")
      == "model: no component is named db"
    expect scenes.submit(dev, "shop", 99, `{"groups":[{}]}`).text_at("field") == "model.groups[0]"

    // A misspelling mustn't quietly change what the model means.
    expect scenes.submit(dev, "shop", 99, `{"component":["db"],"components":["east"]}`).status()
      == 400
    for depth in [16, 60, 1_000] {
      deep = `{"groups":[`.repeat(depth) + `{"components":["east"]}` + "]}".repeat(depth)
      expect scenes.submit(dev, "shop", 99, deep).status() == 400
    }

    expect dev.get("/services/shop").status() == 404
  })
}
