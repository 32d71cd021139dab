import json
import tasks
import server/scenarios { Reply, TestClient, kill, move_clock, start }
import ./percent { Percent }
import ./model { Group }
import ./name { Name }
import ./plain { two_bare_tiers, two_tiers }
import ./scenes {
  admin, give_back, on_power, take_over, begin_probation, revise, rule_on, submit, engineer,
  list_needs, provide, register, reviewer, set_figure, with_server,
}

with scenarios

data Team { ann: TestClient, bob: TestClient, rita: TestClient }

// Ann owns the components, Bob develops the services, and Rita reviews them.
fn team() -> Team {
  kill()
  start(["PROBATION=0"])
  members = Team { ann: engineer("ann"), bob: engineer("bob"), rita: reviewer("rita") }
  provide(members.ann, ["east", "west", "db"], 99.9)
  provide(members.ann, ["power"], 99.99)
  members
}

// Lists one need, which has to be allowed, and returns the services that it reopens, as JSON.
fn need(owner: TestClient, component: Str, needed: Str) -> Text {
  list_needs(owner, component, [needed]).json_at("reopened")
}

const either_server = `{"at_least":1,"components":["east","west"]}`

fn submit_shop(bob: TestClient, name: Str = "shop") {
  expect submit(bob, name, 99.8, either_server).status() == 201
}

// One field of each item in a report's list, with spaces between them.
fn listed(report: Reply, list: Str, field: Str = "component") -> Text {
  List.filled_by(report.int_at("{list}.size"), i => report.text_at("{list}.{i}.{field}")).join(" ")
}

fn refusal(reply: Reply) -> Text { "{reply.status()} {reply.text_at("error")}" }

test "a list of needs replaces the last, is signed, and leaves the figure as it was" {
  with_server(() => {
    Team { ann, bob, .. } = team()
    before = bob.get("/components/east")
    move_clock(1h)
    reply = list_needs(ann, "east", ["power", "db"])
    expect reply.status() == 200 and reply.json_at("reopened") == "[]"
    expect reply.json_at("component.needs") == `["power","db"]`
    expect reply.text_at("component.needs_listed.by") == "ann"
    expect reply.text_at("component.needs_listed.at").starts_with("2027-03-01T10:00")
    for field in ["availability_percent", "confirmed"] {
      expect reply.json_at("component.{field}") == before.json_at(field)
    }

    kill()
    start([])
    expect bob.get("/components?from=").json_at("components.1") == reply.json_at("component")
    expect set_figure(ann, "east", 99).json_at("component.needs") == `["power","db"]`
    expect admin().put("/components/east/owner", `{"owner":"bob"}`).int_at("needs.size") == 2

    emptied = list_needs(bob, "east", [])
    expect emptied.json_at("component.needs") == "[]"
    expect emptied.text_at("component.needs_listed.by") == "bob"
  })
}

test "a cycle, a bad list or someone else's list is refused, and changes nothing" {
  with_server(() => {
    Team { ann, bob, .. } = team()
    expect need(ann, "east", "db") == "[]" and need(ann, "db", "power") == "[]"
    for name in ["east", "power"] {
      expect refusal(list_needs(ann, "power", [name])) == "409 cycle"
    }

    nine = List.filled_by(9, i => "c{i}")
    for name in nine { register(bob, name) }
    lists = [`["dns"]`, `["west","west"]`, json.encode(nine), `["WEST"]`, `[1]`, `"west"`, "null"]
    for body in lists.map(list => "\{\"needs\":{list}}") + ["\{}"] {
      reply = ann.put("/components/power/needs", body)
      expect reply.status() == 400 and reply.text_at("field") == "needs"
    }

    for other in [bob, admin()] {
      expect refusal(list_needs(other, "power", ["west"])) == "403 not_owner"
    }

    expect list_needs(ann, "dns", []).status() == 404
    power = bob.get("/components/power")
    expect power.json_at("needs") == "[]" and power.json_at("needs_listed") == "null"

    expect list_needs(ann, "east", ["db", "power"]).status() == 200
    expect list_needs(ann, "power", nine[..8].map(name => name[..])).status() == 200
  })
}

test "the last of a chain of 1,500 components can't need the first" {
  set_time_limit(2m)
  with_server(() => {
    ann = engineer("ann")
    for i in 0..1_500 { register(ann, "c{i}") }
    for i in 0..1_499 { expect need(ann, "c{i}", "c{i + 1}") == "[]" }
    expect refusal(list_needs(ann, "c1499", ["c0"])) == "409 cycle"
  })
}

test "of two components that race to need each other, just one does" {
  with_server(() => {
    Team { ann, .. } = team()
    (east, west) = simulate(
      only: [],
      () => tasks.all(
        () => list_needs(ann, "east", ["west"]),
        () => list_needs(ann, "west", ["east"]),
      ),
    )
    expect [east.status(), west.status()].sorted() == [200, 409]
  })
}

test "a report follows needs at once, and finds the sharing that its model leaves out" {
  with_server(() => {
    Team { ann, bob, .. } = team()
    submit_shop(bob)
    first = bob.get("/services/shop")
    expect first.json_at("availability_percent") == "99.999900"

    expect need(ann, "east", "db") == "[]"
    var shop = bob.get("/services/shop")
    expect shop.json_at("availability_percent") == "99.999800"
    expect shop.json_at("weak_points") == "[]"
    expect listed(shop, "components", "name") == "east west db"
    expect shop.json_at("components.0.needs") == `["db"]`

    expect need(ann, "west", "db") == "[]"
    shop = bob.get("/services/shop")
    expect shop.json_at("availability_percent") == "99.899900"
    expect listed(shop, "weak_points") == "db"
      and shop.json_at("obstacles.needs_ruling") == `["db"]`
    expect shop.json_at("shared") == `[{"component":"db","group":"model"}]`

    expect need(ann, "db", "power") == "[]"
    shop = bob.get("/services/shop")
    expect shop.json_at("availability_percent") == "99.889910"
    expect listed(shop, "weak_points") == "db power" and listed(shop, "shared") == "db power"
    expect shop.int_at("revision") == 1 and shop.json_at("model") == first.json_at("model")
    expect admin().put("/services/shop/developer", `{"developer":"bob"}`).body == shop.body

    both = "\{\"components\":[\"db\"],\"groups\":[{either_server}]}"
    expect submit(bob, "blog", 99.8, both).json_at("availability_percent") == "99.889910"
    expect revise(bob, "shop", 99.8, both).json_at("availability_percent") == "99.889910"
  })
}

// Bob's service `wide` names 32 of Ann's components, and needs all but one. Returns its model.
fn submit_wide(members: Team) -> Text {
  names = List.filled_by(32, i => "c{i}")
  provide(members.ann, names.map(name => name[..]), 99.9)
  model = json.object().put("at_least", 31).put("components", names).finish()
  expect submit(members.bob, "wide", 99.8, model).json_at("is_ready") == "true"
  "{model}"
}

test "a service in review that no longer fits blocks nothing, and recovers when the needs shrink" {
  with_server(() => {
    members = team()
    Team { ann, bob, rita } = members
    model = submit_wide(members)
    first = bob.get("/services/wide")
    expect need(ann, "c0", "db") == "[]"

    wide = admin().put("/services/wide/developer", `{"developer":"bob"}`)
    expect wide.json_at("availability_percent") == "null" and wide.json_at("is_ready") == "false"
    expect wide.json_at("obstacles")
      == `{"shortfall":false,"unconfirmed":[],"needs_ruling":[],"must_fix":[],"full":[],"too_large":true}`
    expect listed(wide, "components", "name") == listed(first, "components", "name")
    expect bob.get("/services/wide").body == wide.body
    expect refusal(begin_probation(rita, "wide")) == "409 not_ready"
    for reply in [submit(bob, "wider", 99.8, model), revise(bob, "wide", 99.8, model)] {
      expect refusal(reply) == "400 model_too_large" and reply.text_at("field") == "model"
    }

    if each(true, false) {
      expect list_needs(ann, "c0", []).status() == 200
      recovered = bob.get("/services/wide")
      expect recovered.json_at("availability_percent") == first.json_at("availability_percent")
      expect recovered.json_at("obstacles.too_large") == "false"
    } else {
      revised = revise(bob, "wide", 99, `{"components":["c0"]}`)
      expect revised.json_at("availability_percent") == "99.800100"
      expect rule_on(rita, "wide", "db", "tolerated", revision: 2).status() == 200
    }
  })
}

test "two tiers fit on ten hosts when each machine lists its host" {
  with_server(() => {
    ann = engineer("ann")
    put_machines_on_hosts(ann, 10, 90)
    reply = submit(ann, "shop", 99.8, json.encode_deep(two_bare_tiers(10, 2, 2)))
    expect reply.status() == 201 and reply.json_at("availability_percent") == "99.999468"
  })
}

fn put_machines_on_hosts(ann: TestClient, hosts: Size, figure: Percent) {
  for i in 0..hosts {
    provide(ann, ["host{i}", "web{i}", "db{i}"], figure)
    for machine in ["web{i}", "db{i}"] { expect need(ann, machine, "host{i}") == "[]" }
  }
}

// Tolerates each weak point, and takes the service through its probation.
fn accept(rita: TestClient, service: Str) {
  for weak_point in listed(rita.get("/services/{service}"), "weak_points").words() {
    expect rule_on(rita, service, weak_point, "tolerated").status() == 200
  }

  expect begin_probation(rita, service).status() == 200
  expect take_over(rita, service).text_at("status") == "accepted"
}

fn team_with_shop_accepted() -> Team {
  members = team()
  submit_shop(members.bob)
  accept(members.rita, "shop")
  members
}

fn status_of(reader: TestClient, service: Str) -> Text {
  reader.get("/services/{service}").text_at("status")
}

test "a new weak point reopens a service, unless a ruling that was kept tolerates it" {
  with_server(() => {
    Team { ann, bob, rita } = team_with_shop_accepted()
    expect need(ann, "east", "db") == "[]"
    reply = list_needs(ann, "west", ["db"])
    expect reply.json_at("reopened") == `["shop"]`
    var shop = bob.get("/services/shop")
    expect shop.text_at("status") == "reopened" and shop.json_at("obstacles.shortfall") == "false"
    at = reply.text_at("component.needs_listed.at")
    expect shop.json_at("status_details")
      == json.object().put("by", "ann").put("at", at).put("component", "west").finish()

    accept(rita, "shop")
    for name in ["west", "east"] {
      expect list_needs(ann, name, []).json_at("reopened") == "[]"
      expect bob.get("/services/shop").json_at("weak_points") == "[]"
    }

    expect need(ann, "east", "db") == "[]" and need(ann, "west", "db") == "[]"
    shop = bob.get("/services/shop")
    expect shop.text_at("status") == "accepted" and shop.int_at("revision") == 1
    expect shop.text_at("weak_points.0.ruling.by") == "rita"
  })
}

test "a revision clears the rulings on its service's needs, and no other's" {
  with_server(() => {
    Team { ann, bob, rita } = team()
    expect need(ann, "east", "db") == "[]" and need(ann, "west", "db") == "[]"
    for name in ["shop", "shop2"] {
      submit_shop(bob, name)
      expect rule_on(rita, name, "db", "must_fix").json_at("obstacles.must_fix") == `["db"]`
    }

    expect revise(bob, "shop", 99.8, either_server).json_at("obstacles.needs_ruling") == `["db"]`
    expect bob.get("/services/shop2").json_at("obstacles.must_fix") == `["db"]`
  })
}

test "a lower figure on what a service only reaches can reopen it, even after a restart" {
  with_server(() => {
    Team { ann, bob, rita } = team()
    submit_shop(bob)
    for (name, needed) in [("east", "db"), ("west", "db"), ("db", "power")] {
      expect need(ann, name, needed) == "[]"
    }

    accept(rita, "shop")
    kill()
    start([])
    expect set_figure(ann, "power", 99.95).json_at("reopened") == "[]"
    expect bob.get("/services/shop").json_at("availability_percent") == "99.849950"
    expect set_figure(ann, "power", 99.8).json_at("reopened") == `["shop"]`
    expect bob.get("/services/shop").json_at("availability_percent") == "99.700100"
  })
}

test "an unconfirmed need reopens an acceptance, and holds up a probation that goes on" {
  with_server(() => {
    Team { ann, bob, rita } = team()
    expect bob.post("/components", `{"name":"dns","availability_percent":99.99}`).status() == 201
    for name in ["shop", "store"] { submit_shop(bob, name) }
    probation = begin_probation(rita, "shop").json_at("status_details")
    accept(rita, "store")
    expect need(ann, "east", "dns") == `["store"]`
    for name in ["shop", "store"] {
      expect bob.get("/services/{name}").json_at("obstacles.unconfirmed") == `["dns"]`
    }

    expect status_of(bob, "shop") == "probation"
    expect bob.get("/services/shop").json_at("status_details") == probation
    expect refusal(take_over(rita, "shop")) == "409 not_ready"
    expect set_figure(bob, "dns", 99.99).status() == 200
    expect take_over(rita, "shop").text_at("status") == "accepted"
    expect status_of(bob, "store") == "reopened"
  })
}

fn expect_no_room_for(service: Str, owner: TestClient, component: Str, needed: Str) {
  paths: List<Text> = ["/components/{component}", "/services/{service}"]
  before = paths.map(path => owner.get(path).body)
  reply = list_needs(owner, component, [needed])
  expect refusal(reply) == "409 no_room" and reply.text_at("message").contains(" {service} ")
  expect paths.map(path => owner.get(path).body) == before
}

fn accept_on_power(members: Team, count: Int) {
  for i in 0..count {
    expect submit(members.bob, "s{i}", 99.8, on_power).status() == 201
    accept(members.rita, "s{i}")
  }
}

test "a service takes places on what it gains, and frees those on what it loses" {
  set_time_limit(2m)
  with_server(() => {
    members = team_with_shop_accepted()
    Team { ann, bob, rita } = members
    accept_on_power(members, 250)
    expect_no_room_for("shop", ann, "east", "power")
    expect give_back(rita, "s7").status() == 200
    expect need(ann, "east", "power") == "[]" and status_of(bob, "shop") == "accepted"
    expect bob.get("/services/s7").json_at("obstacles.full") == `["power"]`
    expect list_needs(ann, "east", []).status() == 200
    expect bob.get("/services/s7").json_at("obstacles.full") == "[]"
  })
}

test "a service that's reopened takes no place, and leaves its own to another" {
  set_time_limit(2m)
  with_server(() => {
    members = team_with_shop_accepted()
    Team { ann, bob, rita } = members
    accept_on_power(members, 249)

    // This holds the last place on power. It comes after shop, which is about to need that place.
    backed_up = `{"components":["east"],"groups":[{"at_least":1,"components":["db","power"]}]}`
    expect submit(bob, "wiki", 99.8, backed_up).status() == 201
    accept(rita, "wiki")
    expect submit(bob, "blog", 99.8, `{"components":["east"]}`).status() == 201
    accept(rita, "blog")

    expect need(ann, "east", "power") == `["blog","wiki"]`
    expect status_of(bob, "shop") == "accepted"
    expect bob.get("/services/blog").json_at("obstacles.full") == `["power"]`
  })
}

test "needs that wouldn't fit a service in probation or accepted are refused" {
  with_server(() => {
    members = team()
    Team { ann, rita, .. } = members
    _ = submit_wide(members)
    expect begin_probation(rita, "wide").status() == 200
    expect_no_room_for("wide", ann, "c0", "db")
    expect take_over(rita, "wide").status() == 200
    expect_no_room_for("wide", ann, "c0", "db")
    expect give_back(rita, "wide").status() == 200
    expect need(ann, "c0", "db") == "[]"
  })
}

test "250 services on five hosts are reopened once power becomes their weak point" {
  set_time_limit(2m)
  with_server(() => {
    Team { ann, bob, rita } = team()
    put_machines_on_hosts(ann, 5, 99.9)
    for i in 0..250 {
      expect submit(bob, "s{i}", 99.8, json.encode_deep(two_bare_tiers(5, 2, 2))).status() == 201
      accept(rita, "s{i}")
    }

    for i in 0..3 { expect need(ann, "host{i}", "power") == "[]" }
    expect list_needs(ann, "host3", ["power"]).int_at("reopened.size") == 250
    expect listed(bob.get("/services/s249"), "weak_points") == "power"
  })
}

test "a power feed under ten hosts reopens two tiers, whichever is written first" {
  set_time_limit(2m)
  with_server(() => {
    Team { ann, bob, rita } = team()
    web_lists_hosts = each(false, true)
    for i in 0..10 {
      provide(ann, ["host{i}", "web{i}", "db{i}"], 99.9)
      expect need(ann, "db{i}", "host{i}") == "[]"
      if web_lists_hosts { expect need(ann, "web{i}", "host{i}") == "[]" }
    }

    var model = Group {
      groups: [two_tiers(10, 2, 2).groups[0], two_bare_tiers(10, 2, 2).groups[1]],
    }

    if each(false, true) { model.groups.reverse() }
    expect submit(bob, "shop", 99.8, json.encode_deep(model)).status() == 201
    accept(rita, "shop")

    for i in 0..8 { expect need(ann, "host{i}", "power") == "[]" }
    var shop = bob.get("/services/shop")
    expect shop.text_at("status") == "accepted" and shop.json_at("weak_points") == "[]"
    expect shop.json_at("availability_percent") == "99.999940"

    expect need(ann, "host8", "power") == `["shop"]`
    shop = bob.get("/services/shop")
    expect shop.json_at("availability_percent") == "99.989999"
    expect listed(shop, "weak_points") == "power"

    expect need(ann, "host9", "power") == "[]"
    eight = Group { groups: [two_tiers(8, 2, 2).groups[0], two_bare_tiers(8, 2, 2).groups[1]] }
    blog = submit(bob, "blog", 99.8, json.encode_deep(eight))
    expect blog.status() == 201 and blog.json_at("availability_percent") == "99.989999"
    expect listed(blog, "weak_points") == "power"

    expect set_figure(ann, "power", 90).status() == 200
    expect bob.get("/services/shop").json_at("availability_percent") == "89.999999"
  })
}

test "an acceptance that races a new need is refused or reopened" {
  with_server(() => {
    Team { ann, bob, rita } = team()
    submit_shop(bob)
    expect need(ann, "east", "db") == "[]"
    expect begin_probation(rita, "shop").status() == 200
    (acceptance, reopened) = simulate(
      only: [],
      () => tasks.all(() => take_over(rita, "shop"), () => need(ann, "west", "db")),
    )
    expect (status_of(bob, "shop"), reopened)
      == if acceptance.status() == 200 { ("reopened", `["shop"]`) } else { ("probation", "[]") }
  })
}

test "whatever fails, new needs and their reopening are saved together" {
  with_server(() => {
    Team { ann, bob, .. } = team_with_shop_accepted()
    expect need(ann, "east", "db") == "[]"
    reply = simulate(() => list_needs(ann, "west", ["db"]))
    is_listed = bob.get("/components/west").json_at("needs") == `["db"]`
    if reply.end is :status(200) { expect is_listed }
    expect status_of(bob, "shop") == if is_listed { "reopened" } else { "accepted" }
  })
}

test "only services that hold places count toward the limit on recalculating" {
  set_time_limit(2m)
  with_server(() => {
    Team { ann, bob, rita } = team()
    names = List.filled_by(15, i => "c{i}")
    provide(ann, names.map(name => name[..]), 99.9)

    // Each of these takes about 74,700 steps. Most of its size is gone after the first fork, which
    // keeps it within a scene's limit on CPU, and test/needs.stet has the slowest.
    pairs = [0, 1, 3].flat_map(offset => List.filled_by(7, i => Group {
      components: [Name(names[i]), Name(names[7 + (i + offset) % 7])],
    }))

    repeats = Group { at_least: 1, groups: List.filled(68, Group { components: ["c14"] }) }
    model = json.encode_deep(Group { at_least: 4, groups: [repeats] + pairs })
    for i in 0..40 {
      expect submit(bob, "s{i.zero_pad(2)}", 99.8, model).status() == 201
    }

    expect need(ann, "c0", "db") == "[]"
    for i in 0..40 {
      expect begin_probation(rita, "s{i.zero_pad(2)}").status() == 200
    }

    refused = list_needs(ann, "c1", ["db"])
    expect refusal(refused) == "409 no_room"
    expect refused.text_at("message") == "the service s33 is one too many to recalculate at once"
    expect ann.get("/components/c1").json_at("needs_listed") == "null"
    for i in 33..40 { expect give_back(rita, "s{i}").status() == 200 }
    expect need(ann, "c1", "db") == "[]"
  })
}
