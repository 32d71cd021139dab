import json
import tasks
import server/scenarios
import ./scenes {
  Cast, accepted_on_db_and_power, admin, engineer, give_role, list_at, on_db, on_power, provide,
  provide_tiers, refusal, restart, rule_on, set_figure, shared_database, shop_accepted,
  shop_in_review, with_instant_probation, with_server,
}
import /test/support/two_tiers { Tier, TwoTiers }

with scenarios

test "a report shows that two backups share a database, and follows its figure" {
  with_server(() => {
    (dev, olga) = (engineer("dev"), engineer("olga"))
    provide(olga, ["east", "west", "db"], 99)
    reply = scenes.submit(dev, "shop", 99.9, shared_database)
    expect reply.status() == 201
    expect reply.json_at("availability_percent") == "98.990100"
    expect reply.json_at("weak_points") == `[{"component":"db","ruling":null}]`
    expect reply.json_at("shared") == `[{"component":"db","group":"model"}]`
    expect reply.int_at("components.size") == 3

    expect set_figure(olga, "db", 100).status() == 200
    restart()
    expect olga.get("/services/shop").json_at("availability_percent") == "99.990000"
    expect scenes.submit(olga, "shop", 99, shared_database).text_at("error") == "taken"
  })
}

test "a bad model is refused, with the reason" {
  with_server(() => {
    dev = engineer("dev")
    provide(dev, ["east", "west"], 99)
    expect scenes.submit(dev, "shop", 99, shared_database).text_at("message")
      == "model: no component is named db"
    expect scenes.submit(dev, "shop", 99, `{"groups":[{}]}`).text_at("field") == "model.groups[0]"

    // A misspelling mustn't quietly change what the model means.
    expect scenes.submit(dev, "shop", 99, `{"component":["db"],"components":["east"]}`).status()
      == 400
    for depth in [16, 60, 1_000] {
      deep = `{"groups":[`.repeat(depth) + `{"components":["east"]}` + "]}".repeat(depth)
      expect scenes.submit(dev, "shop", 99, deep).status() == 400
    }

    expect dev.get("/services/shop").status() == 404
  })
}

test "a proposal with two things wrong is refused for the one that's checked first" {
  with_instant_probation(() => {
    Cast { dev, olga, .. } = accepted_on_db_and_power()
    before = dev.get("/services/shop").body
    long = json.object().put("components", List.filled(201, "db")).finish()
    unknown = `{"components":["dns"]}`
    expect refusal(scenes.submit(dev, "shop", 99.8, long)) == "400 model_too_large"
    expect refusal(scenes.submit(dev, "shop", 99.8, unknown)) == "409 taken"
    expect refusal(scenes.revise(dev, "blog", 99.8, long)) == "400 model_too_large"
    expect scenes.revise(dev, "blog", 99.8, unknown).status() == 404
    expect refusal(scenes.revise(olga, "shop", 99.8, unknown)) == "403 not_developer"
    expect refusal(scenes.revise(dev, "shop", 99.8, unknown)) == "400 unknown_component"
    expect refusal(scenes.revise(dev, "shop", 99.8, on_db)) == "409 wrong_status"
    expect dev.get("/services/shop").body == before
  })
}

test "services are listed in pages, and by status" {
  with_server(() => {
    Cast { dev, olga, .. } = shop_accepted()
    expect scenes.submit(dev, "blog", 99, shared_database).status() == 201
    first = dev.get("/services?limit=1")
    expect first.json_at("services")
      == `[{"name":"blog","developer":"dev","status":"in_review","promise_percent":99.000000}]`
    expect dev.get("/services?from={first.text_at("next")}").text_at("services.0.name") == "shop"

    expect dev.get("/services?status=reopened").int_at("services.size") == 0
    expect set_figure(olga, "db", 50).status() == 200
    expect dev.get("/services?status=reopened").text_at("services.0.name") == "shop"
    expect dev.get("/services?status=accepted").int_at("services.size") == 0
    expect dev.get("/services?status=lost").status() == 400
  })
}

test "a page has 50 services unless it asks for another number, from 1 to 200" {
  with_instant_probation(() => {
    dev = accepted_on_db_and_power().dev
    names = List.filled_by(51, i => "s{i.zero_pad(2)}")
    for name in names { expect scenes.submit(dev, name, 99.8, on_db).status() == 201 }
    first = dev.get("/services?status=in_review")
    expect list_at(first, "services", "name") == names[..50]
    second = dev.get("/services?status=in_review&from={first.text_at("next")}")
    expect list_at(second, "services", "name") == ["s50"] and second.json_at("next") == "null"
    expect dev.get("/services?limit=200").int_at("services.size") == 52
    for limit in [0, 201] { expect dev.get("/services?limit={limit}").status() == 400 }
  })
}

test "transfers leave an acceptance as it was, and the new owner's figure can reopen it" {
  with_instant_probation(() => {
    dev = accepted_on_db_and_power().dev
    before = dev.get("/services/shop")
    expect admin().put("/services/shop/developer", `{"developer":"olga"}`).status() == 200
    expect admin().put("/components/db/owner", `{"owner":"dev"}`).status() == 200
    var shop = dev.get("/services/shop")
    for field in ["status", "status_details", "revision", "submitted", "weak_points"] {
      expect shop.json_at(field) == before.json_at(field)
    }

    expect set_figure(dev, "db", 99.809981).json_at("reopened") == "[]"
    expect dev.get("/services/shop").json_at("availability_percent") == "99.800000"
    expect set_figure(dev, "db", 99.80998).json_at("reopened") == `["shop"]`
    shop = dev.get("/services/shop")
    expect shop.json_at("availability_percent") == "99.799999"
    expect shop.text_at("status_details.by") == "dev"
  })
}

test "an admin transfers a service, and then neither developer can review it" {
  with_server(() => {
    Cast { dev, rita, .. } = shop_in_review()
    expect rita.put("/services/shop/developer", `{"developer":"rita"}`).status() == 403
    expect admin().put("/services/shop/developer", `{"developer":"rita"}`).status() == 200
    expect give_role(admin(), "dev", "reviewer").status() == 204
    for client in [dev, rita] {
      expect rule_on(client, "shop", "db", "tolerated").text_at("error") == "own_service"
    }

    expect scenes.revise(dev, "shop", 99, shared_database).status() == 403
    expect scenes.revise(rita, "shop", 99, shared_database).status() == 200
  })
}

test "a member may submit 300 services in all" {
  set_time_limit(2m)
  with_server(() => {
    (ann, bob) = (engineer("ann"), engineer("bob"))
    provide(ann, ["power"], 99.9)
    for i in 0..300 {
      expect scenes.submit(bob, "s{i}", 99.8, on_power).status() == 201
    }

    refused = scenes.submit(bob, "extra", 99.8, on_power)
    expect refusal(refused) == "409 over_quota"
    expect refused.text_at("message").contains("300")
    expect bob.get("/services?limit=1").text_at("services.0.name") == "s0"

    restart()
    expect scenes.submit(bob, "extra", 99.8, on_power).text_at("error") == "over_quota"
    expect admin().put("/services/s0/developer", `{"developer":"ann"}`).status() == 200
    expect scenes.submit(bob, "extra", 99.8, on_power).text_at("error") == "over_quota"
    expect scenes.revise(bob, "s1", 99, on_power).status() == 200
    expect scenes.submit(ann, "extra", 99.8, on_power).status() == 201
  })
}

test "an admin's last service goes to one of several requests, and repeats and refusals use none" {
  set_time_limit(2m)
  with_server(() => {
    root = admin()
    provide(root, ["power"], 99.9)
    repeater = root.with_header("idempotency-key", "first-service")
    for i in 1..299 {
      expect scenes.submit(root, "s{i}", 99.8, on_power).status() == 201
    }

    for _ in 0..2 {
      expect scenes.submit(repeater, "s0", 99.8, on_power).status() == 201
    }

    expect scenes.submit(root, "s0", 99.8, on_power).text_at("error") == "taken"
    expect scenes.submit(root, "shop", 99, shared_database).text_at("error") == "unknown_component"

    statuses = tasks.map_index(4, i => scenes.submit(root, "last{i}", 99.8, on_power).status())
    expect statuses.sorted() == [201, 409, 409, 409]
    expect scenes.submit(repeater, "s0", 99.8, on_power).status() == 201
    expect scenes.submit(root, "s0", 99.8, on_power).text_at("error") == "taken"
    expect set_figure(root, "power", 99).status() == 200
  })
}

test "two tiers that share up to ten hosts get their availability" {
  with_server(() => {
    dev = engineer("dev")
    provide_tiers(dev, TwoTiers { hosts: 10 }, 90)
    cases = [(7, 2, "99.946350"), (8, 2, "99.988269"), (10, 2, "99.999468"), (10, 5, "99.083379")]
    for (hosts, needed, availability) in cases {
      usual = TwoTiers { hosts, web: Tier { needed }, db: Tier { needed } }.model()
      var backward = copy usual, hosts_first = copy usual
      backward.groups[1].groups.reverse()
      for edit tier in hosts_first.groups {
        for edit machine in tier.groups { machine.components.reverse() }
      }

      for i, model in [usual, backward, hosts_first] {
        reply = scenes.submit(dev, "shop-{hosts}-{needed}-{i}", 99, json.encode_deep(model))
        expect reply.status() == 201
        expect reply.json_at("availability_percent") == availability
        expect reply.json_at("weak_points") == "[]"
        for at, name in model.names() { expect reply.text_at("components.{at}.name") == name }
      }
    }
  })
}
