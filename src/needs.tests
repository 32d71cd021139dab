import json
import tasks
import server/scenarios { Reply, TestClient, kill, move_clock, start }
import ./scenes {
  admin, engineer, list_needs, provide, register, reviewer, set_figure, with_server,
}

with scenarios

data Team { ann: TestClient, bob: TestClient, rita: TestClient }

// Ann owns the components, Bob develops the services, and Rita reviews them.
fn team() -> Team {
  kill()
  start(["PROBATION=0"])
  members = Team { ann: engineer("ann"), bob: engineer("bob"), rita: reviewer("rita") }
  provide(members.ann, ["east", "west", "db"], 99.9)
  provide(members.ann, ["power"], 99.99)
  members
}

// Lists one need, which has to be allowed, and returns the services that it reopens, as JSON.
fn need(owner: TestClient, component: Str, needed: Str) -> Text {
  list_needs(owner, component, [needed]).json_at("reopened")
}

fn refusal(reply: Reply) -> Text { "{reply.status()} {reply.text_at("error")}" }

test "a list of needs replaces the last, is signed, and leaves the figure as it was" {
  with_server(() => {
    Team { ann, bob, .. } = team()
    before = bob.get("/components/east")
    move_clock(1h)
    reply = list_needs(ann, "east", ["power", "db"])
    expect reply.status() == 200 and reply.json_at("reopened") == "[]"
    expect reply.json_at("component.needs") == `["power","db"]`
    expect reply.text_at("component.needs_listed.by") == "ann"
    expect reply.text_at("component.needs_listed.at").starts_with("2027-03-01T10:00")
    for field in ["availability_percent", "confirmed"] {
      expect reply.json_at("component.{field}") == before.json_at(field)
    }

    kill()
    start([])
    expect bob.get("/components?from=").json_at("components.1") == reply.json_at("component")
    expect set_figure(ann, "east", 99).json_at("component.needs") == `["power","db"]`
    expect admin().put("/components/east/owner", `{"owner":"bob"}`).int_at("needs.size") == 2

    emptied = list_needs(bob, "east", [])
    expect emptied.json_at("component.needs") == "[]"
    expect emptied.text_at("component.needs_listed.by") == "bob"
  })
}

test "a cycle, a bad list or someone else's list is refused, and changes nothing" {
  with_server(() => {
    Team { ann, bob, .. } = team()
    expect need(ann, "east", "db") == "[]" and need(ann, "db", "power") == "[]"
    for name in ["east", "power"] {
      expect refusal(list_needs(ann, "power", [name])) == "409 cycle"
    }

    nine = List.filled_by(9, i => "c{i}")
    for name in nine { register(bob, name) }
    lists = [`["dns"]`, `["west","west"]`, json.encode(nine), `["WEST"]`, `[1]`, `"west"`, "null"]
    for body in lists.map(list => "\{\"needs\":{list}}") + ["\{}"] {
      reply = ann.put("/components/power/needs", body)
      expect reply.status() == 400 and reply.text_at("field") == "needs"
    }

    for other in [bob, admin()] {
      expect refusal(list_needs(other, "power", ["west"])) == "403 not_owner"
    }

    expect list_needs(ann, "dns", []).status() == 404
    power = bob.get("/components/power")
    expect power.json_at("needs") == "[]" and power.json_at("needs_listed") == "null"

    expect list_needs(ann, "east", ["db", "power"]).status() == 200
    expect list_needs(ann, "power", nine[..8].map(name => name[..])).status() == 200
  })
}

test "the last of a chain of 1,500 components can't need the first" {
  set_time_limit(2m)
  with_server(() => {
    ann = engineer("ann")
    for i in 0..1_500 { register(ann, "c{i}") }
    for i in 0..1_499 { expect need(ann, "c{i}", "c{i + 1}") == "[]" }
    expect refusal(list_needs(ann, "c1499", ["c0"])) == "409 cycle"
  })
}

test "of two components that race to need each other, just one does" {
  with_server(() => {
    Team { ann, .. } = team()
    (east, west) = simulate(
      only: [],
      () => tasks.all(
        () => list_needs(ann, "east", ["west"]),
        () => list_needs(ann, "west", ["east"]),
      ),
    )
    expect [east.status(), west.status()].sorted() == [200, 409]
  })
}
