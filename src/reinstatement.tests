import tasks
import server/scenarios { Reply, TestClient, move_clock }
import ./percent { Percent }
import ./scenes {
  Cast, accepted_on_db_and_power, admin, begin_probation, components_confirmed, give_back,
  give_role, list_needs, on_db, provide, refusal, reinstate, restart, revise, rule_on, set_figure,
  submit, take_over, take_to_probation, tolerate_weak_points, with_instant_probation,
}

with scenarios

fn accepted_on_db() -> Cast {
  cast = components_confirmed()
  cast.add_accepted("shop", on_db)
  cast
}

fn mistype_and_correct(olga: TestClient) {
  expect set_figure(olga, "db", 9.99).json_at("reopened") == `["shop"]`
  expect set_figure(olga, "db", 99.9).json_at("reopened") == "[]"
}

fn reopened_on_db() -> Cast {
  cast = accepted_on_db()
  mistype_and_correct(cast.olga)
  cast
}

fn expect_reinstated(by: TestClient) -> Reply {
  reply = reinstate(by, "shop")
  expect reply.status() == 200 and reply.text_at("status") == "accepted"
  expect by.get("/services/shop").body == reply.body
  reply
}

// Tries a reinstatement that has to change nothing, and returns its status and error code.
fn refused_reinstatement(by: TestClient, service: Str = "shop") -> Text {
  before = by.get("/services/{service}").body
  reply = reinstate(by, service)
  expect by.get("/services/{service}").body == before
  refusal(reply)
}

test "a reviewer reinstates a service with no new probation, once the figure is corrected" {
  with_instant_probation(() => {
    Cast { dev, olga, rita } = accepted_on_db()
    accepted = dev.get("/services/shop")
    expect accepted.json_at("status_details")
      == "\{\"by\":\"rita\",\"at\":{accepted.json_at("status_details.at")}}"

    restart(["PROBATION=30d"])
    mistype_and_correct(olga)
    move_clock(1h)
    reopened = dev.get("/services/shop")
    expect reopened.text_at("status") == "reopened" and reopened.json_at("is_ready") == "true"

    shop = expect_reinstated(rita)
    expect shop.text_at("status_details.by") == "rita"
    expect shop.text_at("status_details.at").starts_with("2027-03-01T10:00")
    expect shop.text_at("status_details.reason") == "The figure was mistyped."
    expect shop.json_at("weak_points") == accepted.json_at("weak_points")

    restart()
    expect dev.get("/services/shop").body == shop.body
    expect dev.get("/services?status=accepted").text_at("services.0.name") == "shop"
    expect give_back(rita, "shop").text_at("status") == "handed_back"
  })
}

test "a shortfall blocks a reinstatement, and reopens a reinstated service" {
  with_instant_probation(() => {
    Cast { dev, olga, rita } = accepted_on_db()
    expect set_figure(olga, "db", 9.99).status() == 200
    expect refused_reinstatement(rita) == "409 not_ready"
    expect set_figure(olga, "db", 99.8).status() == 200
    _ = expect_reinstated(rita)

    expect set_figure(olga, "db", 99.799999).json_at("reopened") == `["shop"]`
    shop = dev.get("/services/shop")
    expect shop.text_at("status_details.by") == "olga"
    expect shop.text_at("status_details.component") == "db"
    expect not shop.json_at("status_details").contains("reason")
    expect set_figure(olga, "db", 99.9).status() == 200
    _ = expect_reinstated(rita)
  })
}

test "a service that new needs reopened is reinstated with those needs" {
  with_instant_probation(() => {
    Cast { olga, rita, .. } = accepted_on_db()
    expect list_needs(olga, "db", ["power"]).json_at("reopened") == `["shop"]`
    expect refused_reinstatement(rita) == "409 not_ready"
    expect rule_on(rita, "shop", "power", "tolerated").status() == 200
    expect expect_reinstated(rita).json_at("availability_percent") == "99.890010"
    expect set_figure(olga, "power", 99.8).json_at("reopened") == `["shop"]`
  })
}

test "a reinstatement goes by the needs that were listed while the service was reopened" {
  with_instant_probation(() => {
    Cast { olga, rita, .. } = reopened_on_db()
    chain = List.filled_by(32, i => "c{i}")
    provide(olga, chain.map(name => name[..]), 100)
    for i in 0..31 {
      expect list_needs(olga, chain[i], [chain[i + 1]]).status() == 200
    }

    expect list_needs(olga, "db", ["c0"]).status() == 200
    expect rita.get("/services/shop").json_at("obstacles.too_large") == "true"
    expect refused_reinstatement(rita) == "409 not_ready"

    expect list_needs(olga, "db", ["power"]).status() == 200
    expect rule_on(rita, "shop", "power", "must_fix").status() == 200
    expect refused_reinstatement(rita) == "409 not_ready"
    expect rule_on(rita, "shop", "power", "tolerated").status() == 200

    // This ruling saves the shop's row without the need, which then comes back.
    expect list_needs(olga, "db", []).status() == 200
    expect rule_on(rita, "shop", "db", "tolerated").status() == 200
    expect list_needs(olga, "db", ["power"]).status() == 200
    _ = expect_reinstated(rita)
    expect set_figure(olga, "power", 99.8).json_at("reopened") == `["shop"]`
  })
}

test "a reinstatement takes a reason, and a reviewer whose service it isn't" {
  with_instant_probation(() => {
    Cast { dev, olga, rita } = reopened_on_db()
    before = dev.get("/services/shop").body
    expect refused_reinstatement(olga) == "403 forbidden"
    expect give_role(admin(), "dev", "reviewer").status() == 204
    expect refused_reinstatement(dev) == "403 own_service"
    for reply in [
      rita.post("/services/shop/reinstatement", `{}`),
      reinstate(rita, "shop", "..."),
      reinstate(rita, "shop", "x".repeat(4_001)),
    ] {
      expect reply.status() == 400 and reply.text_at("field") == "reason"
    }

    expect reinstate(rita, "blog").status() == 404
    expect refusal(take_over(rita, "shop")) == "409 wrong_status"
    expect dev.get("/services/shop").body == before

    // Dev still wrote the proposal.
    expect admin().put("/services/shop/developer", `{"developer":"rita"}`).status() == 200
    for member in [dev, rita] { expect refused_reinstatement(member) == "403 own_service" }
  })
}

test "only a reopened service is reinstated" {
  with_instant_probation(() => {
    Cast { dev, olga, rita } = accepted_on_db()
    expect refused_reinstatement(rita) == "409 wrong_status"
    expect submit(dev, "blog", 99.8, on_db).status() == 201
    expect refused_reinstatement(rita, "blog") == "409 wrong_status"
    mistype_and_correct(olga)
    expect begin_probation(rita, "shop").status() == 200
    expect refused_reinstatement(rita) == "409 wrong_status"
    expect give_back(rita, "shop").status() == 200
    expect refused_reinstatement(rita) == "409 wrong_status"
  })
}

test "a reinstatement needs a free place, and takes it" {
  set_time_limit(2m)
  with_instant_probation(() => {
    Cast { dev, rita, .. } = reopened_on_db()
    for i in 0..250 {
      expect submit(dev, "s{i}", 99.8, on_db).status() == 201
      take_to_probation(rita, "s{i}")
    }

    expect rita.get("/services/shop").json_at("obstacles.full") == `["db"]`
    expect refused_reinstatement(rita) == "409 not_ready"
    expect give_back(rita, "s0").json_at("obstacles.full") == "[]"
    _ = expect_reinstated(rita)
    expect rita.get("/services/s0").json_at("obstacles.full") == `["db"]`
  })
}

// Revises the shop, and tolerates its weak point, so that it has no obstacles.
fn revise_and_rule(cast: Cast, promise: Percent, component: Str) {
  revised = revise(cast.dev, "shop", promise, "\{\"components\":[\"{component}\"]}")
  expect revised.text_at("status") == "reopened"
  expect refused_reinstatement(cast.rita) == "409 not_ready"
  ruled = rule_on(cast.rita, "shop", component, "tolerated", revised.int_at("revision"))
  expect ruled.json_at("is_ready") == "true"
}

test "a model or promise that never served a probation isn't reinstated" {
  with_instant_probation(() => {
    cast = reopened_on_db()
    (promise, component) =
      each((Percent(99.9), "db"), (Percent(99), "db"), (Percent(99.8), "power"))
    for _ in 0..2 {
      revise_and_rule(cast, promise, component)
      expect refused_reinstatement(cast.rita) == "409 needs_probation"
      restart()
    }

    // Once the new terms have served, they're the ones that count.
    expect begin_probation(cast.rita, "shop", revision: 3).status() == 200
    expect take_over(cast.rita, "shop").status() == 200
    expect set_figure(cast.olga, component, 9.99).json_at("reopened") == `["shop"]`
    expect set_figure(cast.olga, component, 99.9).status() == 200
    revise_and_rule(cast, 99.8, "db")
    expect refused_reinstatement(cast.rita) == "409 needs_probation"
    revise_and_rule(cast, promise, component)
    _ = expect_reinstated(cast.rita)
  })
}

test "a revision that changes nothing, or that's undone, doesn't block a reinstatement" {
  with_instant_probation(() => {
    cast = reopened_on_db()
    if each(true, false) { revise_and_rule(cast, 9, "db") }
    revise_and_rule(cast, 99.8, "db")
    _ = expect_reinstated(cast.rita)
    mistype_and_correct(cast.olga)
    _ = expect_reinstated(cast.rita)
  })
}

test "a model is the one that served only if it's written the same way, in the same order" {
  with_instant_probation(() => {
    Cast { dev, olga, rita } = accepted_on_db_and_power()
    mistype_and_correct(olga)
    for model in [`{"components":["power","db"]}`, `{"at_least":2,"components":["db","power"]}`] {
      expect revise(dev, "shop", 99.8, model).status() == 200
      expect tolerate_weak_points(rita, "shop").json_at("is_ready") == "true"
      expect refused_reinstatement(rita) == "409 needs_probation"
    }

    expect revise(dev, "shop", 99.8, `{"components":["db","power"],"groups":[]}`).status() == 200
    expect tolerate_weak_points(rita, "shop").json_at("is_ready") == "true"
    _ = expect_reinstated(rita)
  })
}

test "a reinstatement that races a lower figure is refused or reopened" {
  with_instant_probation(() => {
    Cast { olga, rita, .. } = reopened_on_db()
    (reinstatement, lowering) = simulate(
      only: [],
      () => tasks.all(() => reinstate(rita, "shop"), () => set_figure(olga, "db", 99)),
    )
    if reinstatement.status() == 200 {
      expect lowering.json_at("reopened") == `["shop"]`
    } else {
      expect reinstatement.text_at("error") == "not_ready" and lowering.json_at("reopened") == "[]"
    }

    expect rita.get("/services/shop").text_at("status") == "reopened"
  })
}

test "a reinstatement that races a revision never accepts the new model" {
  with_instant_probation(() => {
    Cast { dev, rita, .. } = reopened_on_db()

    // This model has no obstacles, so only its lack of a probation keeps it from acceptance.
    other = `{"at_least":1,"components":["db","power"]}`
    (reinstatement, revision) = simulate(
      only: [],
      () => tasks.all(() => reinstate(rita, "shop"), () => revise(dev, "shop", 99.8, other)),
    )
    shop = dev.get("/services/shop")
    if reinstatement.status() == 200 {
      expect revision.text_at("error") == "wrong_status"
      expect shop.text_at("status") == "accepted" and shop.int_at("revision") == 1
    } else {
      expect reinstatement.text_at("error") == "needs_probation"
      expect shop.text_at("status") == "reopened" and shop.int_at("revision") == 2
    }
  })
}
