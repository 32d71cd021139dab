import json
import tasks
import server/scenarios { Reply, TestClient, move_clock }
import ./model { Group }
import ./name { Name }
import ./scenes {
  Cast, accepted_on_db_and_power, admin, begin_probation, components_confirmed, engineer, give_back,
  list_at, list_needs, on_power, provide, provide_tiers, refusal, register, restart, revise,
  rule_on, set_figure, status_of, submit, take_over, take_to_acceptance, with_instant_probation,
}
import /test/support/two_tiers { Naming, Tier, TwoTiers }

with scenarios

// Lists one need, which has to be allowed, and returns the services that it reopens, as JSON.
fn need(owner: TestClient, component: Str, needed: Str) -> Text {
  list_needs(owner, component, [needed]).json_at("reopened")
}

const either_server = `{"at_least":1,"components":["east","west"]}`

fn submit_shop(dev: TestClient, name: Str = "shop") {
  expect submit(dev, name, 99.8, either_server).status() == 201
}

test "a list of needs replaces the last, is signed, and leaves the figure as it was" {
  with_instant_probation(() => {
    Cast { dev, olga, .. } = components_confirmed()
    before = dev.get("/components/east")
    move_clock(1h)
    reply = list_needs(olga, "east", ["power", "db"])
    expect reply.status() == 200 and reply.json_at("reopened") == "[]"
    expect reply.json_at("component.needs") == `["power","db"]`
    expect reply.text_at("component.needs_listed.by") == "olga"
    expect reply.text_at("component.needs_listed.at").starts_with("2027-03-01T10:00")
    for field in ["availability_percent", "confirmed"] {
      expect reply.json_at("component.{field}") == before.json_at(field)
    }

    restart()
    expect dev.get("/components?from=").json_at("components.1") == reply.json_at("component")
    expect set_figure(olga, "east", 99).json_at("component.needs") == `["power","db"]`
    expect admin().put("/components/east/owner", `{"owner":"dev"}`).int_at("needs.size") == 2

    emptied = list_needs(dev, "east", [])
    expect emptied.json_at("component.needs") == "[]"
    expect emptied.text_at("component.needs_listed.by") == "dev"
  })
}

test "a cycle, a bad list or someone else's list is refused, and changes nothing" {
  with_instant_probation(() => {
    Cast { dev, olga, .. } = components_confirmed()
    expect need(olga, "east", "db") == "[]" and need(olga, "db", "power") == "[]"
    for name in ["east", "power"] {
      expect refusal(list_needs(olga, "power", [name])) == "409 cycle"
    }

    nine = List.filled_by(9, i => "c{i}")
    for name in nine { register(dev, name) }
    lists = [`["dns"]`, `["west","west"]`, json.encode(nine), `["WEST"]`, `[1]`, `"west"`, "null"]
    for body in lists.map(list => "\{\"needs\":{list}}") + ["\{}"] {
      reply = olga.put("/components/power/needs", body)
      expect reply.status() == 400 and reply.text_at("field") == "needs"
    }

    for other in [dev, admin()] {
      expect refusal(list_needs(other, "power", ["west"])) == "403 not_owner"
    }

    expect list_needs(olga, "dns", []).status() == 404
    power = dev.get("/components/power")
    expect power.json_at("needs") == "[]" and power.json_at("needs_listed") == "null"

    expect list_needs(olga, "east", ["db", "power"]).status() == 200
    expect list_needs(olga, "power", nine[..8].map(name => name[..])).status() == 200
  })
}

test "a list with two things wrong is refused for the one that's checked first" {
  with_instant_probation(() => {
    Cast { dev, olga, .. } = accepted_on_db_and_power()
    expect refusal(list_needs(dev, "db", ["db", "dns"])) == "403 not_owner"
    expect refusal(list_needs(olga, "db", ["db", "dns"])) == "400 unknown_component"
    expect refusal(list_needs(olga, "db", ["db", "power"])) == "409 cycle"

    expect need(olga, "db", "power") == "[]"
    shop = dev.get("/services/shop")
    expect shop.text_at("status") == "accepted"
    expect shop.json_at("availability_percent") == "99.890010"
    expect list_at(shop, "weak_points", "component") == ["db", "power"]
    expect shop.json_at("shared") == "[]"
  })
}

test "the last of a chain of 1,500 components can't need the first" {
  set_time_limit(2m)
  with_instant_probation(() => {
    olga = engineer("olga")
    for i in 0..1_500 { register(olga, "c{i}") }
    for i in 0..1_499 { expect need(olga, "c{i}", "c{i + 1}") == "[]" }
    expect refusal(list_needs(olga, "c1499", ["c0"])) == "409 cycle"
  })
}

test "of two components that race to need each other, just one does" {
  with_instant_probation(() => {
    Cast { olga, .. } = components_confirmed()
    (east, west) = simulate(
      only: [],
      () => tasks.all(
        () => list_needs(olga, "east", ["west"]),
        () => list_needs(olga, "west", ["east"]),
      ),
    )
    expect [east.status(), west.status()].sorted() == [200, 409]
  })
}

test "a report follows needs at once, and finds the sharing that its model leaves out" {
  with_instant_probation(() => {
    Cast { dev, olga, .. } = components_confirmed()
    submit_shop(dev)
    first = dev.get("/services/shop")
    expect first.json_at("availability_percent") == "99.999900"

    expect need(olga, "east", "db") == "[]"
    var shop = dev.get("/services/shop")
    expect shop.json_at("availability_percent") == "99.999800"
    expect shop.json_at("weak_points") == "[]"
    expect list_at(shop, "components", "name") == ["east", "west", "db"]
    expect shop.json_at("components.0.needs") == `["db"]`

    expect need(olga, "west", "db") == "[]"
    shop = dev.get("/services/shop")
    expect shop.json_at("availability_percent") == "99.899900"
    expect list_at(shop, "weak_points", "component") == ["db"]
      and shop.json_at("obstacles.needs_ruling") == `["db"]`
    expect shop.json_at("shared") == `[{"component":"db","group":"model"}]`

    expect need(olga, "db", "power") == "[]"
    shop = dev.get("/services/shop")
    expect shop.json_at("availability_percent") == "99.889910"
    expect list_at(shop, "weak_points", "component") == ["db", "power"]
      and list_at(shop, "shared", "component") == ["db", "power"]
    expect shop.int_at("revision") == 1 and shop.json_at("model") == first.json_at("model")
    expect admin().put("/services/shop/developer", `{"developer":"dev"}`).body == shop.body

    both = "\{\"components\":[\"db\"],\"groups\":[{either_server}]}"
    expect submit(dev, "blog", 99.8, both).json_at("availability_percent") == "99.889910"
    expect revise(dev, "shop", 99.8, both).json_at("availability_percent") == "99.889910"
  })
}

// Dev's service `wide` names 32 of Olga's components, and needs all but one. Returns its model.
fn submit_wide(cast: Cast) -> Text {
  names = List.filled_by(32, i => "c{i}")
  provide(cast.olga, names.map(name => name[..]), 99.9)
  model = json.object().put("at_least", 31).put("components", names).finish()
  expect submit(cast.dev, "wide", 99.8, model).json_at("is_ready") == "true"
  "{model}"
}

test "a service in review that no longer fits blocks nothing, and recovers when the needs shrink" {
  with_instant_probation(() => {
    cast = components_confirmed()
    Cast { dev, olga, rita } = cast
    model = submit_wide(cast)
    first = dev.get("/services/wide")
    expect need(olga, "c0", "db") == "[]"

    wide = admin().put("/services/wide/developer", `{"developer":"dev"}`)
    expect wide.json_at("availability_percent") == "null" and wide.json_at("is_ready") == "false"
    expect wide.json_at("obstacles")
      == `{"shortfall":false,"unconfirmed":[],"needs_ruling":[],"must_fix":[],"full":[],"too_large":true}`
    expect list_at(wide, "components", "name") == list_at(first, "components", "name")
    expect dev.get("/services/wide").body == wide.body
    expect refusal(begin_probation(rita, "wide")) == "409 not_ready"
    for reply in [submit(dev, "wider", 99.8, model), revise(dev, "wide", 99.8, model)] {
      expect refusal(reply) == "400 model_too_large" and reply.text_at("field") == "model"
    }

    if each(true, false) {
      expect list_needs(olga, "c0", []).status() == 200
      recovered = dev.get("/services/wide")
      expect recovered.json_at("availability_percent") == first.json_at("availability_percent")
      expect recovered.json_at("obstacles.too_large") == "false"
    } else {
      revised = revise(dev, "wide", 99, `{"components":["c0"]}`)
      expect revised.json_at("availability_percent") == "99.800100"
      expect rule_on(rita, "wide", "db", "tolerated", revision: 2).status() == 200
    }
  })
}

test "a service that no longer fits is ruled on as it's written" {
  with_instant_probation(() => {
    Cast { dev, olga, rita } = components_confirmed()
    names = List.filled_by(32, i => "c{i}")
    provide(olga, names.map(name => name[..]), 99.9)
    model = json.object().put("components", names).finish()
    expect submit(dev, "wide", 99.8, model).json_at("availability_percent") == "96.849107"
    expect need(olga, "c0", "db") == "[]"

    ruled = rule_on(rita, "wide", "c0", "tolerated")
    expect ruled.status() == 200 and ruled.json_at("availability_percent") == "null"
    expect ruled.json_at("obstacles.too_large") == "true"
    expect ruled.json_at("obstacles.shortfall") == "true"
    expect list_at(ruled, "obstacles.needs_ruling") == names[1..]
    expect refusal(rule_on(rita, "wide", "db", "tolerated")) == "409 not_a_weak_point"

    expect list_needs(olga, "c0", []).status() == 200
    wide = dev.get("/services/wide")
    expect wide.json_at("obstacles.too_large") == "false"
    expect list_at(wide, "obstacles.needs_ruling") == names[1..]
  })
}

test "two tiers fit on ten hosts when each machine lists its host" {
  with_instant_probation(() => {
    olga = engineer("olga")
    tiers = TwoTiers { hosts: 10 }.with_naming(:listed)
    provide_tiers(olga, tiers, 90)
    reply = submit(olga, "shop", 99.8, json.encode_deep(tiers.model()))
    expect reply.status() == 201 and reply.json_at("availability_percent") == "99.999468"
  })
}

fn accepted_on_either_server() -> Cast {
  cast = components_confirmed()
  cast.add_accepted("shop", either_server)
  cast
}

test "a new weak point reopens a service, unless a ruling that was kept tolerates it" {
  with_instant_probation(() => {
    Cast { dev, olga, rita } = accepted_on_either_server()
    expect need(olga, "east", "db") == "[]"
    reply = list_needs(olga, "west", ["db"])
    expect reply.json_at("reopened") == `["shop"]`
    var shop = dev.get("/services/shop")
    expect shop.text_at("status") == "reopened" and shop.json_at("obstacles.shortfall") == "false"
    at = reply.text_at("component.needs_listed.at")
    expect shop.json_at("status_details")
      == json.object().put("by", "olga").put("at", at).put("component", "west").finish()

    take_to_acceptance(rita, "shop")
    for name in ["west", "east"] {
      expect list_needs(olga, name, []).json_at("reopened") == "[]"
      expect dev.get("/services/shop").json_at("weak_points") == "[]"
    }

    expect need(olga, "east", "db") == "[]" and need(olga, "west", "db") == "[]"
    shop = dev.get("/services/shop")
    expect shop.text_at("status") == "accepted" and shop.int_at("revision") == 1
    expect shop.text_at("weak_points.0.ruling.by") == "rita"
  })
}

test "a revision clears the rulings on its service's needs, and no other's" {
  with_instant_probation(() => {
    Cast { dev, olga, rita } = components_confirmed()
    expect need(olga, "east", "db") == "[]" and need(olga, "west", "db") == "[]"
    for name in ["shop", "shop2"] {
      submit_shop(dev, name)
      expect rule_on(rita, name, "db", "must_fix").json_at("obstacles.must_fix") == `["db"]`
    }

    expect revise(dev, "shop", 99.8, either_server).json_at("obstacles.needs_ruling") == `["db"]`
    expect dev.get("/services/shop2").json_at("obstacles.must_fix") == `["db"]`
  })
}

test "a lower figure on what a service only reaches can reopen it, even after a restart" {
  with_instant_probation(() => {
    Cast { dev, olga, rita } = components_confirmed()
    submit_shop(dev)
    for (name, needed) in [("east", "db"), ("west", "db"), ("db", "power")] {
      expect need(olga, name, needed) == "[]"
    }

    take_to_acceptance(rita, "shop")
    restart()
    expect set_figure(olga, "power", 99.95).json_at("reopened") == "[]"
    expect dev.get("/services/shop").json_at("availability_percent") == "99.849950"
    expect set_figure(olga, "power", 99.8).json_at("reopened") == `["shop"]`
    expect dev.get("/services/shop").json_at("availability_percent") == "99.700100"
  })
}

test "an unconfirmed need reopens an acceptance, and holds up a probation that goes on" {
  with_instant_probation(() => {
    Cast { dev, olga, rita } = components_confirmed()
    expect dev.post("/components", `{"name":"dns","availability_percent":99.99}`).status() == 201
    for name in ["shop", "store"] { submit_shop(dev, name) }
    probation = begin_probation(rita, "shop").json_at("status_details")
    take_to_acceptance(rita, "store")
    expect need(olga, "east", "dns") == `["store"]`
    for name in ["shop", "store"] {
      expect dev.get("/services/{name}").json_at("obstacles.unconfirmed") == `["dns"]`
    }

    expect status_of(dev, "shop") == "probation"
    expect dev.get("/services/shop").json_at("status_details") == probation
    expect refusal(take_over(rita, "shop")) == "409 not_ready"
    expect set_figure(dev, "dns", 99.99).status() == 200
    expect take_over(rita, "shop").text_at("status") == "accepted"
    expect status_of(dev, "store") == "reopened"
  })
}

fn expect_no_room_for(service: Str, owner: TestClient, component: Str, needed: Str) {
  paths: List<Text> = ["/components/{component}", "/services/{service}"]
  before = paths.map(path => owner.get(path).body)
  reply = list_needs(owner, component, [needed])
  expect refusal(reply) == "409 no_room" and reply.text_at("message").contains(" {service} ")
  expect paths.map(path => owner.get(path).body) == before
}

test "a service takes places on what it gains, and frees those on what it loses" {
  set_time_limit(2m)
  with_instant_probation(() => {
    cast = accepted_on_either_server()
    Cast { dev, olga, rita } = cast
    for i in 0..250 { cast.add_accepted("s{i}", on_power) }
    expect_no_room_for("shop", olga, "east", "power")
    expect give_back(rita, "s7").status() == 200
    expect need(olga, "east", "power") == "[]" and status_of(dev, "shop") == "accepted"
    expect dev.get("/services/s7").json_at("obstacles.full") == `["power"]`
    expect list_needs(olga, "east", []).status() == 200
    expect dev.get("/services/s7").json_at("obstacles.full") == "[]"
  })
}

test "a service that's reopened takes no place, and leaves its own to another" {
  set_time_limit(2m)
  with_instant_probation(() => {
    cast = accepted_on_either_server()
    Cast { dev, olga, .. } = cast
    for i in 0..249 { cast.add_accepted("s{i}", on_power) }

    // This holds the last place on power. It comes after shop, which is about to need that place.
    backed_up = `{"components":["east"],"groups":[{"at_least":1,"components":["db","power"]}]}`
    cast.add_accepted("wiki", backed_up)
    cast.add_accepted("blog", `{"components":["east"]}`)

    expect need(olga, "east", "power") == `["blog","wiki"]`
    expect status_of(dev, "shop") == "accepted"
    expect dev.get("/services/blog").json_at("obstacles.full") == `["power"]`
  })
}

test "needs that wouldn't fit a service in probation or accepted are refused" {
  with_instant_probation(() => {
    cast = components_confirmed()
    Cast { olga, rita, .. } = cast
    _ = submit_wide(cast)
    expect begin_probation(rita, "wide").status() == 200
    expect_no_room_for("wide", olga, "c0", "db")
    expect take_over(rita, "wide").status() == 200
    expect_no_room_for("wide", olga, "c0", "db")
    expect give_back(rita, "wide").status() == 200
    expect need(olga, "c0", "db") == "[]"
  })
}

test "250 services on five hosts are reopened once power becomes their weak point" {
  set_time_limit(2m)
  with_instant_probation(() => {
    cast = components_confirmed()
    Cast { dev, olga, .. } = cast
    tiers = TwoTiers { hosts: 5 }.with_naming(:listed)
    provide_tiers(olga, tiers, 99.9)
    for i in 0..250 { cast.add_accepted("s{i}", json.encode_deep(tiers.model())) }

    for i in 0..3 { expect need(olga, "host{i}", "power") == "[]" }
    expect list_needs(olga, "host3", ["power"]).int_at("reopened.size") == 250
    expect list_at(dev.get("/services/s249"), "weak_points", "component") == ["power"]
  })
}

test "a power feed under ten hosts reopens two tiers, whichever is written first" {
  set_time_limit(2m)
  with_instant_probation(() => {
    cast = components_confirmed()
    Cast { dev, olga, .. } = cast
    web = Tier { naming: each(Naming.named, Naming.both) }
    tiers = TwoTiers { hosts: 10, web, db: Tier { naming: :listed } }
    provide_tiers(olga, tiers, 99.9)
    var model = tiers.model()
    if each(false, true) { model.groups.reverse() }
    cast.add_accepted("shop", json.encode_deep(model))

    for i in 0..8 { expect need(olga, "host{i}", "power") == "[]" }
    var shop = dev.get("/services/shop")
    expect shop.text_at("status") == "accepted" and shop.json_at("weak_points") == "[]"
    expect shop.json_at("availability_percent") == "99.999940"

    expect need(olga, "host8", "power") == `["shop"]`
    shop = dev.get("/services/shop")
    expect shop.json_at("availability_percent") == "99.989999"
    expect list_at(shop, "weak_points", "component") == ["power"]

    expect need(olga, "host9", "power") == "[]"
    eight = TwoTiers { ..tiers, hosts: 8 }.model()
    blog = submit(dev, "blog", 99.8, json.encode_deep(eight))
    expect blog.status() == 201 and blog.json_at("availability_percent") == "99.989999"
    expect list_at(blog, "weak_points", "component") == ["power"]

    expect set_figure(olga, "power", 90).status() == 200
    expect dev.get("/services/shop").json_at("availability_percent") == "89.999999"
  })
}

test "an acceptance that races a new need is refused or reopened" {
  with_instant_probation(() => {
    Cast { dev, olga, rita } = components_confirmed()
    submit_shop(dev)
    expect need(olga, "east", "db") == "[]"
    expect begin_probation(rita, "shop").status() == 200
    (acceptance, reopened) = simulate(
      only: [],
      () => tasks.all(() => take_over(rita, "shop"), () => need(olga, "west", "db")),
    )
    expect (status_of(dev, "shop"), reopened)
      == if acceptance.status() == 200 { ("reopened", `["shop"]`) } else { ("probation", "[]") }
  })
}

test "whatever fails, new needs and their reopening are saved together" {
  with_instant_probation(() => {
    Cast { dev, olga, .. } = accepted_on_either_server()
    expect need(olga, "east", "db") == "[]"
    reply = simulate(() => list_needs(olga, "west", ["db"]))
    is_listed = dev.get("/components/west").json_at("needs") == `["db"]`
    if reply.end is :status(200) { expect is_listed }
    expect status_of(dev, "shop") == if is_listed { "reopened" } else { "accepted" }
  })
}

test "only services that hold places count toward the limit on recalculating" {
  set_time_limit(2m)
  with_instant_probation(() => {
    Cast { dev, olga, rita } = components_confirmed()
    names = List.filled_by(15, i => "c{i}")
    provide(olga, names.map(name => name[..]), 99.9)

    // Each of these takes about 74,700 steps. Most of its size is gone after the first fork, which
    // keeps it within a scene's limit on CPU, and test/needs.stet has the slowest.
    pairs = [0, 1, 3].flat_map(offset => List.filled_by(7, i => Group {
      components: [Name(names[i]), Name(names[7 + (i + offset) % 7])],
    }))

    repeats = Group { at_least: 1, groups: List.filled(68, Group { components: ["c14"] }) }
    model = json.encode_deep(Group { at_least: 4, groups: [repeats] + pairs })
    for i in 0..40 {
      expect submit(dev, "s{i.zero_pad(2)}", 99.8, model).status() == 201
    }

    expect need(olga, "c0", "db") == "[]"
    for i in 0..40 {
      expect begin_probation(rita, "s{i.zero_pad(2)}").status() == 200
    }

    refused = list_needs(olga, "c1", ["db"])
    expect refusal(refused) == "409 no_room"
    expect refused.text_at("message") == "the service s33 is one too many to recalculate at once"
    expect olga.get("/components/c1").json_at("needs_listed") == "null"
    for i in 33..40 { expect give_back(rita, "s{i}").status() == 200 }
    expect need(olga, "c1", "db") == "[]"
  })
}
