import json
import tasks
import server/scenarios { Reply, TestClient, kill, move_clock, start }
import ./percent { Percent }
import ./plain { two_bare_tiers }
import ./scenes {
  admin, begin_probation, revise, rule_on, submit, engineer, list_needs, provide, register,
  reviewer, set_figure, with_server,
}

with scenarios

data Team { ann: TestClient, bob: TestClient, rita: TestClient }

// Ann owns the components, Bob develops the services, and Rita reviews them.
fn team() -> Team {
  kill()
  start(["PROBATION=0"])
  members = Team { ann: engineer("ann"), bob: engineer("bob"), rita: reviewer("rita") }
  provide(members.ann, ["east", "west", "db"], 99.9)
  provide(members.ann, ["power"], 99.99)
  members
}

// Lists one need, which has to be allowed, and returns the services that it reopens, as JSON.
fn need(owner: TestClient, component: Str, needed: Str) -> Text {
  list_needs(owner, component, [needed]).json_at("reopened")
}

const either_server = `{"at_least":1,"components":["east","west"]}`

fn submit_shop(bob: TestClient, name: Str = "shop") {
  expect submit(bob, name, 99.8, either_server).status() == 201
}

// One field of each item in a report's list, with spaces between them.
fn listed(report: Reply, list: Str, field: Str = "component") -> Text {
  List.filled_by(report.int_at("{list}.size"), i => report.text_at("{list}.{i}.{field}")).join(" ")
}

fn refusal(reply: Reply) -> Text { "{reply.status()} {reply.text_at("error")}" }

test "a list of needs replaces the last, is signed, and leaves the figure as it was" {
  with_server(() => {
    Team { ann, bob, .. } = team()
    before = bob.get("/components/east")
    move_clock(1h)
    reply = list_needs(ann, "east", ["power", "db"])
    expect reply.status() == 200 and reply.json_at("reopened") == "[]"
    expect reply.json_at("component.needs") == `["power","db"]`
    expect reply.text_at("component.needs_listed.by") == "ann"
    expect reply.text_at("component.needs_listed.at").starts_with("2027-03-01T10:00")
    for field in ["availability_percent", "confirmed"] {
      expect reply.json_at("component.{field}") == before.json_at(field)
    }

    kill()
    start([])
    expect bob.get("/components?from=").json_at("components.1") == reply.json_at("component")
    expect set_figure(ann, "east", 99).json_at("component.needs") == `["power","db"]`
    expect admin().put("/components/east/owner", `{"owner":"bob"}`).int_at("needs.size") == 2

    emptied = list_needs(bob, "east", [])
    expect emptied.json_at("component.needs") == "[]"
    expect emptied.text_at("component.needs_listed.by") == "bob"
  })
}

test "a cycle, a bad list or someone else's list is refused, and changes nothing" {
  with_server(() => {
    Team { ann, bob, .. } = team()
    expect need(ann, "east", "db") == "[]" and need(ann, "db", "power") == "[]"
    for name in ["east", "power"] {
      expect refusal(list_needs(ann, "power", [name])) == "409 cycle"
    }

    nine = List.filled_by(9, i => "c{i}")
    for name in nine { register(bob, name) }
    lists = [`["dns"]`, `["west","west"]`, json.encode(nine), `["WEST"]`, `[1]`, `"west"`, "null"]
    for body in lists.map(list => "\{\"needs\":{list}}") + ["\{}"] {
      reply = ann.put("/components/power/needs", body)
      expect reply.status() == 400 and reply.text_at("field") == "needs"
    }

    for other in [bob, admin()] {
      expect refusal(list_needs(other, "power", ["west"])) == "403 not_owner"
    }

    expect list_needs(ann, "dns", []).status() == 404
    power = bob.get("/components/power")
    expect power.json_at("needs") == "[]" and power.json_at("needs_listed") == "null"

    expect list_needs(ann, "east", ["db", "power"]).status() == 200
    expect list_needs(ann, "power", nine[..8].map(name => name[..])).status() == 200
  })
}

test "the last of a chain of 1,500 components can't need the first" {
  set_time_limit(2m)
  with_server(() => {
    ann = engineer("ann")
    for i in 0..1_500 { register(ann, "c{i}") }
    for i in 0..1_499 { expect need(ann, "c{i}", "c{i + 1}") == "[]" }
    expect refusal(list_needs(ann, "c1499", ["c0"])) == "409 cycle"
  })
}

test "of two components that race to need each other, just one does" {
  with_server(() => {
    Team { ann, .. } = team()
    (east, west) = simulate(
      only: [],
      () => tasks.all(
        () => list_needs(ann, "east", ["west"]),
        () => list_needs(ann, "west", ["east"]),
      ),
    )
    expect [east.status(), west.status()].sorted() == [200, 409]
  })
}

test "a report follows needs at once, and finds the sharing that its model leaves out" {
  with_server(() => {
    Team { ann, bob, .. } = team()
    submit_shop(bob)
    first = bob.get("/services/shop")
    expect first.json_at("availability_percent") == "99.999900"

    expect need(ann, "east", "db") == "[]"
    var shop = bob.get("/services/shop")
    expect shop.json_at("availability_percent") == "99.999800"
    expect shop.json_at("weak_points") == "[]"
    expect listed(shop, "components", "name") == "east west db"
    expect shop.json_at("components.0.needs") == `["db"]`

    expect need(ann, "west", "db") == "[]"
    shop = bob.get("/services/shop")
    expect shop.json_at("availability_percent") == "99.899900"
    expect listed(shop, "weak_points") == "db"
      and shop.json_at("obstacles.needs_ruling") == `["db"]`
    expect shop.json_at("shared") == `[{"component":"db","group":"model"}]`

    expect need(ann, "db", "power") == "[]"
    shop = bob.get("/services/shop")
    expect shop.json_at("availability_percent") == "99.889910"
    expect listed(shop, "weak_points") == "db power" and listed(shop, "shared") == "db power"
    expect shop.int_at("revision") == 1 and shop.json_at("model") == first.json_at("model")
    expect admin().put("/services/shop/developer", `{"developer":"bob"}`).body == shop.body

    both = "\{\"components\":[\"db\"],\"groups\":[{either_server}]}"
    expect submit(bob, "blog", 99.8, both).json_at("availability_percent") == "99.889910"
    expect revise(bob, "shop", 99.8, both).json_at("availability_percent") == "99.889910"
  })
}

// Bob's service `wide` names 32 of Ann's components, and needs all but one. Returns its model.
fn submit_wide(members: Team) -> Text {
  names = List.filled_by(32, i => "c{i}")
  provide(members.ann, names.map(name => name[..]), 99.9)
  model = json.object().put("at_least", 31).put("components", names).finish()
  expect submit(members.bob, "wide", 99.8, model).json_at("is_ready") == "true"
  "{model}"
}

test "a service in review that no longer fits blocks nothing, and recovers when the needs shrink" {
  with_server(() => {
    members = team()
    Team { ann, bob, rita } = members
    model = submit_wide(members)
    first = bob.get("/services/wide")
    expect need(ann, "c0", "db") == "[]"

    wide = admin().put("/services/wide/developer", `{"developer":"bob"}`)
    expect wide.json_at("availability_percent") == "null" and wide.json_at("is_ready") == "false"
    expect wide.json_at("obstacles")
      == `{"shortfall":false,"unconfirmed":[],"needs_ruling":[],"must_fix":[],"full":[],"too_large":true}`
    expect listed(wide, "components", "name") == listed(first, "components", "name")
    expect bob.get("/services/wide").body == wide.body
    expect refusal(begin_probation(rita, "wide")) == "409 not_ready"
    for reply in [submit(bob, "wider", 99.8, model), revise(bob, "wide", 99.8, model)] {
      expect refusal(reply) == "400 model_too_large" and reply.text_at("field") == "model"
    }

    if each(true, false) {
      expect list_needs(ann, "c0", []).status() == 200
      recovered = bob.get("/services/wide")
      expect recovered.json_at("availability_percent") == first.json_at("availability_percent")
      expect recovered.json_at("obstacles.too_large") == "false"
    } else {
      revised = revise(bob, "wide", 99, `{"components":["c0"]}`)
      expect revised.json_at("availability_percent") == "99.800100"
      expect rule_on(rita, "wide", "db", "tolerated", revision: 2).status() == 200
    }
  })
}

test "two tiers fit on ten hosts when each machine lists its host" {
  with_server(() => {
    ann = engineer("ann")
    put_machines_on_hosts(ann, 10, 90)
    reply = submit(ann, "shop", 99.8, json.encode_deep(two_bare_tiers(10, 2, 2)))
    expect reply.status() == 201 and reply.json_at("availability_percent") == "99.999468"
  })
}

fn put_machines_on_hosts(ann: TestClient, hosts: Size, figure: Percent) {
  for i in 0..hosts {
    provide(ann, ["host{i}", "web{i}", "db{i}"], figure)
    for machine in ["web{i}", "db{i}"] { expect need(ann, machine, "host{i}") == "[]" }
  }
}
