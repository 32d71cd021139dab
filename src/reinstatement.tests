import tasks
import server/scenarios { Reply, TestClient, kill, move_clock, start }
import ./percent { Percent }
import ./scenes {
  admin, begin_probation, engineer, give_back, give_role, list_needs, provide, reinstate, reviewer,
  revise, rule_on, set_figure, submit, take_over, with_server,
}

with scenarios

data Team { ann: TestClient, bob: TestClient, rita: TestClient }

const on_db = `{"components":["db"]}`

// Bob's shop promises 99.8% on Ann's db, and Rita has accepted it.
fn shop_accepted() -> Team {
  kill()
  start(["PROBATION=0"])
  team = Team { ann: engineer("ann"), bob: engineer("bob"), rita: reviewer("rita") }
  provide(team.ann, ["db"], 99.9)
  provide(team.ann, ["power"], 99.99)
  put_on_probation(team, "shop")
  expect take_over(team.rita, "shop").text_at("status") == "accepted"
  team
}

fn put_on_probation(team: Team, service: Str) {
  expect submit(team.bob, service, 99.8, on_db).status() == 201
  expect rule_on(team.rita, service, "db", "tolerated").status() == 200
  expect begin_probation(team.rita, service).status() == 200
}

fn mistype_and_correct(ann: TestClient) {
  expect set_figure(ann, "db", 9.99).json_at("reopened") == `["shop"]`
  expect set_figure(ann, "db", 99.9).json_at("reopened") == "[]"
}

fn shop_reopened() -> Team {
  team = shop_accepted()
  mistype_and_correct(team.ann)
  team
}

fn expect_reinstated(by: TestClient) -> Reply {
  reply = reinstate(by, "shop")
  expect reply.status() == 200 and reply.text_at("status") == "accepted"
  expect by.get("/services/shop").body == reply.body
  reply
}

// Tries a reinstatement that has to change nothing, and returns its status and error code.
fn refusal(by: TestClient, service: Str = "shop") -> Text {
  before = by.get("/services/{service}").body
  reply = reinstate(by, service)
  expect by.get("/services/{service}").body == before
  "{reply.status()} {reply.text_at("error")}"
}

test "a reviewer reinstates a service with no new probation, once the figure is corrected" {
  with_server(() => {
    Team { ann, bob, rita } = shop_accepted()
    accepted = bob.get("/services/shop")
    expect accepted.json_at("status_details")
      == "\{\"by\":\"rita\",\"at\":{accepted.json_at("status_details.at")}}"

    kill()
    start(["PROBATION=30d"])
    mistype_and_correct(ann)
    move_clock(1h)
    reopened = bob.get("/services/shop")
    expect reopened.text_at("status") == "reopened" and reopened.json_at("is_ready") == "true"

    shop = expect_reinstated(rita)
    expect shop.text_at("status_details.by") == "rita"
    expect shop.text_at("status_details.at").starts_with("2027-03-01T10:00")
    expect shop.text_at("status_details.reason") == "The figure was mistyped."
    expect shop.json_at("weak_points") == accepted.json_at("weak_points")

    kill()
    start([])
    expect bob.get("/services/shop").body == shop.body
    expect bob.get("/services?status=accepted").text_at("services.0.name") == "shop"
    expect give_back(rita, "shop").text_at("status") == "handed_back"
  })
}

test "a shortfall blocks a reinstatement, and reopens a reinstated service" {
  with_server(() => {
    Team { ann, bob, rita } = shop_accepted()
    expect set_figure(ann, "db", 9.99).status() == 200
    expect refusal(rita) == "409 not_ready"
    expect set_figure(ann, "db", 99.8).status() == 200
    _ = expect_reinstated(rita)

    expect set_figure(ann, "db", 99.799999).json_at("reopened") == `["shop"]`
    shop = bob.get("/services/shop")
    expect shop.text_at("status_details.by") == "ann"
    expect shop.text_at("status_details.component") == "db"
    expect not shop.json_at("status_details").contains("reason")
    expect set_figure(ann, "db", 99.9).status() == 200
    _ = expect_reinstated(rita)
  })
}

test "a service that new needs reopened is reinstated with those needs" {
  with_server(() => {
    Team { ann, rita, .. } = shop_accepted()
    expect list_needs(ann, "db", ["power"]).json_at("reopened") == `["shop"]`
    expect refusal(rita) == "409 not_ready"
    expect rule_on(rita, "shop", "power", "tolerated").status() == 200
    expect expect_reinstated(rita).json_at("availability_percent") == "99.890010"
    expect set_figure(ann, "power", 99.8).json_at("reopened") == `["shop"]`
  })
}

test "a reinstatement goes by the needs that were listed while the service was reopened" {
  with_server(() => {
    Team { ann, rita, .. } = shop_reopened()
    chain = List.filled_by(32, i => "c{i}")
    provide(ann, chain.map(name => name[..]), 100)
    for i in 0..31 {
      expect list_needs(ann, chain[i], [chain[i + 1]]).status() == 200
    }

    expect list_needs(ann, "db", ["c0"]).status() == 200
    expect rita.get("/services/shop").json_at("obstacles.too_large") == "true"
    expect refusal(rita) == "409 not_ready"

    expect list_needs(ann, "db", ["power"]).status() == 200
    expect rule_on(rita, "shop", "power", "must_fix").status() == 200
    expect refusal(rita) == "409 not_ready"
    expect rule_on(rita, "shop", "power", "tolerated").status() == 200

    // This ruling saves the shop's row without the need, which then comes back.
    expect list_needs(ann, "db", []).status() == 200
    expect rule_on(rita, "shop", "db", "tolerated").status() == 200
    expect list_needs(ann, "db", ["power"]).status() == 200
    _ = expect_reinstated(rita)
    expect set_figure(ann, "power", 99.8).json_at("reopened") == `["shop"]`
  })
}

test "a reinstatement takes a reason, and a reviewer whose service it isn't" {
  with_server(() => {
    Team { ann, bob, rita } = shop_reopened()
    before = bob.get("/services/shop").body
    expect refusal(ann) == "403 forbidden"
    expect give_role(admin(), "bob", "reviewer").status() == 204
    expect refusal(bob) == "403 own_service"
    for reply in [
      rita.post("/services/shop/reinstatement", `{}`),
      reinstate(rita, "shop", "..."),
      reinstate(rita, "shop", "x".repeat(4_001)),
    ] {
      expect reply.status() == 400 and reply.text_at("field") == "reason"
    }

    expect reinstate(rita, "blog").status() == 404
    acceptance = take_over(rita, "shop")
    expect acceptance.status() == 409 and acceptance.text_at("error") == "wrong_status"
    expect bob.get("/services/shop").body == before

    // Bob still wrote the proposal.
    expect admin().put("/services/shop/developer", `{"developer":"rita"}`).status() == 200
    for member in [bob, rita] { expect refusal(member) == "403 own_service" }
  })
}

test "only a reopened service is reinstated" {
  with_server(() => {
    Team { ann, bob, rita } = shop_accepted()
    expect refusal(rita) == "409 wrong_status"
    expect submit(bob, "blog", 99.8, on_db).status() == 201
    expect refusal(rita, "blog") == "409 wrong_status"
    mistype_and_correct(ann)
    expect begin_probation(rita, "shop").status() == 200
    expect refusal(rita) == "409 wrong_status"
    expect give_back(rita, "shop").status() == 200
    expect refusal(rita) == "409 wrong_status"
  })
}

test "a reinstatement needs a free place, and takes it" {
  set_time_limit(2m)
  with_server(() => {
    team = shop_reopened()
    rita = team.rita
    for i in 0..250 { put_on_probation(team, "s{i}") }
    expect rita.get("/services/shop").json_at("obstacles.full") == `["db"]`
    expect refusal(rita) == "409 not_ready"
    expect give_back(rita, "s0").json_at("obstacles.full") == "[]"
    _ = expect_reinstated(rita)
    expect rita.get("/services/s0").json_at("obstacles.full") == `["db"]`
  })
}

// Revises the shop, and tolerates its weak point, so that it has no obstacles.
fn revise_and_rule(team: Team, promise: Percent, component: Str) {
  revised = revise(team.bob, "shop", promise, "\{\"components\":[\"{component}\"]}")
  expect revised.text_at("status") == "reopened"
  expect refusal(team.rita) == "409 not_ready"
  ruled = rule_on(team.rita, "shop", component, "tolerated", revised.int_at("revision"))
  expect ruled.json_at("is_ready") == "true"
}

test "a model or promise that never served a probation isn't reinstated" {
  with_server(() => {
    team = shop_reopened()
    (promise, component) =
      each((Percent(99.9), "db"), (Percent(99), "db"), (Percent(99.8), "power"))
    for _ in 0..2 {
      revise_and_rule(team, promise, component)
      expect refusal(team.rita) == "409 needs_probation"
      kill()
      start([])
    }

    // Once the new terms have served, they're the ones that count.
    expect begin_probation(team.rita, "shop", revision: 3).status() == 200
    expect take_over(team.rita, "shop").status() == 200
    expect set_figure(team.ann, component, 9.99).json_at("reopened") == `["shop"]`
    expect set_figure(team.ann, component, 99.9).status() == 200
    revise_and_rule(team, 99.8, "db")
    expect refusal(team.rita) == "409 needs_probation"
    revise_and_rule(team, promise, component)
    _ = expect_reinstated(team.rita)
  })
}

test "a revision that changes nothing, or that's undone, doesn't block a reinstatement" {
  with_server(() => {
    team = shop_reopened()
    if each(true, false) { revise_and_rule(team, 9, "db") }
    revise_and_rule(team, 99.8, "db")
    _ = expect_reinstated(team.rita)
    mistype_and_correct(team.ann)
    _ = expect_reinstated(team.rita)
  })
}

test "a reinstatement that races a lower figure is refused or reopened" {
  with_server(() => {
    Team { ann, rita, .. } = shop_reopened()
    (reinstatement, lowering) = simulate(
      only: [],
      () => tasks.all(() => reinstate(rita, "shop"), () => set_figure(ann, "db", 99)),
    )
    if reinstatement.status() == 200 {
      expect lowering.json_at("reopened") == `["shop"]`
    } else {
      expect reinstatement.text_at("error") == "not_ready" and lowering.json_at("reopened") == "[]"
    }

    expect rita.get("/services/shop").text_at("status") == "reopened"
  })
}

test "a reinstatement that races a revision never accepts the new model" {
  with_server(() => {
    Team { bob, rita, .. } = shop_reopened()

    // This model has no obstacles, so only its lack of a probation keeps it from acceptance.
    other = `{"at_least":1,"components":["db","power"]}`
    (reinstatement, revision) = simulate(
      only: [],
      () => tasks.all(() => reinstate(rita, "shop"), () => revise(bob, "shop", 99.8, other)),
    )
    shop = bob.get("/services/shop")
    if reinstatement.status() == 200 {
      expect revision.text_at("error") == "wrong_status"
      expect shop.text_at("status") == "accepted" and shop.int_at("revision") == 1
    } else {
      expect reinstatement.text_at("error") == "needs_probation"
      expect shop.text_at("status") == "reopened" and shop.int_at("revision") == 2
    }
  })
}
