import random
import tasks
import server/scenarios { Reply, TestClient, main_host, move_clock, power_loss, start }
import ./percent { Percent }
import ./scenes {
  Cast, admin, begin_probation, components_confirmed, give_back, give_role, on_db, on_power,
  probation_length, refusal, register, restart, revise, rule_on, set_figure, shared_database,
  shop_accepted, shop_in_probation, shop_in_review, status_of, submit, take_over, take_to_probation,
  tolerate_weak_points, with_instant_probation, with_server,
}

with scenarios

test "a weak point is an obstacle until it's tolerated" {
  with_server(() => {
    Cast { dev, rita, .. } = shop_in_review()
    expect dev.get("/services/shop").json_at("obstacles")
      == `{"shortfall":false,"unconfirmed":[],"needs_ruling":["db"],"must_fix":[],"full":[],"too_large":false}`

    refused = rule_on(rita, "shop", "db", "must_fix")
    expect refused.json_at("obstacles.must_fix") == `["db"]`
      and refused.json_at("is_ready") == "false"

    tolerated = rule_on(rita, "shop", "db", "tolerated")
    expect tolerated.text_at("weak_points.0.ruling.by") == "rita"
    expect tolerated.json_at("is_ready") == "true"
    expect rule_on(rita, "shop", "east", "tolerated").text_at("error") == "not_a_weak_point"

    blank = `{"revision":1,"verdict":"tolerated","reason":" "}`
    expect rita.put("/services/shop/rulings/db", blank).text_at("field") == "reason"
  })
}

test "no ruling makes up for a shortfall or an unconfirmed figure" {
  with_server(() => {
    Cast { dev, olga, rita } = shop_in_review()
    expect set_figure(olga, "db", 99.899999).status() == 200
    short = rule_on(rita, "shop", "db", "tolerated")
    expect short.json_at("obstacles.shortfall") == "true" and short.json_at("is_ready") == "false"

    register(olga, "spare")
    estimated = revise(dev, "shop", 99, `{"at_least":1,"components":["db","spare"]}`)
    expect estimated.json_at("obstacles")
      == `{"shortfall":false,"unconfirmed":["spare"],"needs_ruling":[],"must_fix":[],"full":[],"too_large":false}`
    expect estimated.json_at("is_ready") == "false"
  })
}

test "a ruling is only for the revision that the reviewer read" {
  with_server(() => {
    Cast { dev, olga, rita } = shop_in_review()
    expect rule_on(rita, "shop", "db", "tolerated").status() == 200
    expect revise(olga, "shop", 99, shared_database).text_at("error") == "not_developer"
    expect revise(dev, "shop", 99, `{"components":["dns"]}`).text_at("error") == "unknown_component"
    expect revise(dev, "shop", 99, shared_database).json_at("obstacles.needs_ruling") == `["db"]`
    expect rule_on(rita, "shop", "db", "tolerated").text_at("error") == "revised"
    expect rule_on(rita, "shop", "db", "tolerated", revision: 2).status() == 200
  })
}

test "only a reviewer rules, and not on their own service" {
  with_server(() => {
    Cast { dev, olga, .. } = shop_in_review()
    expect rule_on(olga, "shop", "db", "tolerated").status() == 403
    expect give_role(admin(), "dev", "reviewer").status() == 204
    expect rule_on(dev, "shop", "db", "tolerated").text_at("error") == "own_service"
  })
}

test "a probation begins only when the service is ready" {
  with_server(() => {
    Cast { rita, .. } = shop_in_review()
    expect begin_probation(rita, "shop").text_at("error") == "not_ready"
    expect rule_on(rita, "shop", "db", "tolerated").status() == 200
    expect take_over(rita, "shop").text_at("error") == "wrong_status"
    expect begin_probation(rita, "shop", revision: 2).text_at("error") == "revised"
    expect begin_probation(rita, "shop")
      .text_at("status_details.ends")
      .starts_with("2027-03-08T09:00")
    expect begin_probation(rita, "shop").text_at("error") == "wrong_status"
  })
}

test "a probation ends in acceptance once it has run its length, whatever the setting is by then" {
  with_server(() => {
    Cast { dev, olga, rita } = shop_in_probation()
    expect revise(dev, "shop", 99, shared_database).text_at("error") == "wrong_status"
    restart(["PROBATION=1s"])
    move_clock(probation_length - 1m)
    expect take_over(rita, "shop").text_at("error") == "too_early"

    move_clock(1m)
    expect status_of(dev, "shop") == "probation"
    expect take_over(olga, "shop").status() == 403
    expect take_over(rita, "shop").text_at("status") == "accepted"
    expect revise(dev, "shop", 99, shared_database).text_at("error") == "wrong_status"
    expect rule_on(rita, "shop", "db", "must_fix").text_at("error") == "wrong_status"
    expect give_back(rita, "shop").text_at("status") == "handed_back"
  })
}

test "a lower figure or a new ruling during probation blocks the acceptance" {
  with_server(() => {
    Cast { olga, rita, .. } = shop_in_probation()
    move_clock(probation_length)
    expect set_figure(olga, "east", 98.999999).status() == 200
    expect take_over(rita, "shop").text_at("error") == "not_ready"
    expect set_figure(olga, "east", 99).status() == 200
    expect rule_on(rita, "shop", "db", "must_fix").status() == 200
    expect take_over(rita, "shop").text_at("error") == "not_ready"
  })
}

test "after a handback, the developer can ask again from the start" {
  with_server(() => {
    Cast { dev, rita, .. } = shop_in_probation()
    expect give_back(rita, "shop").text_at("status_details.reason") == "It pages too often."
    move_clock(probation_length)
    expect take_over(rita, "shop").text_at("error") == "wrong_status"
    expect begin_probation(rita, "shop").text_at("error") == "wrong_status"
    expect revise(dev, "shop", 99, shared_database).text_at("status") == "in_review"
    expect begin_probation(rita, "shop", revision: 2).text_at("error") == "not_ready"
  })
}

test "lowering a figure reopens just the acceptances that it no longer supports" {
  with_server(() => {
    Cast { dev, olga, rita } = shop_accepted()
    for (name, model) in [("blog", on_db), ("wiki", `{"components":["east"]}`)] {
      expect submit(dev, name, 99, model).status() == 201
      take_to_probation(rita, name)
    }

    move_clock(probation_length)
    for name in ["blog", "wiki"] { expect take_over(rita, name).status() == 200 }
    expect set_figure(olga, "db", 99.99).json_at("reopened") == "[]"
    expect set_figure(olga, "db", 99.9).json_at("reopened") == "[]"
    expect set_figure(olga, "db", 99.899999).json_at("reopened") == `["shop"]`
    expect set_figure(olga, "db", 0).json_at("reopened") == `["blog"]`
    expect status_of(dev, "wiki") == "accepted"

    shop = dev.get("/services/shop")
    expect shop.text_at("status") == "reopened" and shop.text_at("status_details.component") == "db"
    expect shop.json_at("status_details.lowered_to_percent") == "99.899999"
  })
}

test "a service stays reopened when the figure goes back up, and can serve a new probation" {
  with_server(() => {
    Cast { dev, olga, rita } = shop_accepted()
    expect set_figure(olga, "west", 98).json_at("reopened") == `["shop"]`
    expect begin_probation(rita, "shop").text_at("error") == "not_ready"
    expect set_figure(olga, "west", 99).status() == 200
    expect status_of(dev, "shop") == "reopened"
    expect take_over(rita, "shop").text_at("error") == "wrong_status"
    expect begin_probation(rita, "shop").status() == 200
    move_clock(probation_length)
    expect take_over(rita, "shop").text_at("status") == "accepted"
  })
}

test "a reopened service can be revised or handed back" {
  with_server(() => {
    Cast { dev, olga, rita } = shop_accepted()
    expect set_figure(olga, "db", 99).status() == 200
    expect revise(dev, "shop", 98, shared_database).text_at("status") == "reopened"
    expect give_back(rita, "shop").text_at("status") == "handed_back"
  })
}

test "an acceptance that races a lower figure is refused or reopened" {
  with_server(() => {
    Cast { dev, olga, rita } = shop_in_probation()
    move_clock(probation_length)
    (acceptance, lowering) = simulate(
      only: [],
      () => tasks.all(() => take_over(rita, "shop"), () => set_figure(olga, "db", 99)),
    )
    expect lowering.status() == 200
    expected = if acceptance.status() == 200 { "reopened" } else { "probation" }
    expect status_of(dev, "shop") == expected
  })
}

test "two lower figures that race reopen a service once, though neither would alone" {
  with_server(() => {
    Cast { dev, olga, .. } = shop_accepted()
    expect set_figure(olga, "db", 99.92).status() == 200
    (east, west) = simulate(
      only: [],
      () => tasks.all(() => set_figure(olga, "east", 98), () => set_figure(olga, "west", 98)),
    )
    expect [east.json_at("reopened"), west.json_at("reopened")].sorted() == [`["shop"]`, "[]"]
    expect status_of(dev, "shop") == "reopened"
  })
}

test "a probation that races a revision never begins on the unreviewed one" {
  with_server(() => {
    Cast { dev, rita, .. } = shop_in_review()
    expect rule_on(rita, "shop", "db", "tolerated").status() == 200

    // This model has no obstacles, so only its revision keeps it from probation.
    other = `{"at_least":1,"components":["east","west"]}`
    (probation, revision) = simulate(
      only: [],
      () => tasks.all(() => begin_probation(rita, "shop"), () => revise(dev, "shop", 99, other)),
    )
    shop = dev.get("/services/shop")
    if probation.status() == 200 {
      expect revision.text_at("error") == "wrong_status"
      expect shop.text_at("status") == "probation" and shop.int_at("revision") == 1
    } else {
      expect probation.text_at("error") == "revised"
      expect shop.text_at("status") == "in_review" and shop.int_at("revision") == 2
    }
  })
}

test "whatever fails, a lower figure and its reopening are saved together" {
  with_server(() => {
    Cast { dev, olga, .. } = shop_accepted()
    reply = simulate(() => set_figure(olga, "db", 99))
    is_lowered = dev.get("/components/db").json_at("availability_percent") == "99.000000"
    if reply.end is :status(200) { expect is_lowered }
    expect status_of(dev, "shop") == if is_lowered { "reopened" } else { "accepted" }
  })
}

test "a full disk doesn't keep a service accepted on a figure that its owner has lowered" {
  with_server(() => {
    Cast { dev, olga, .. } = shop_accepted()
    expect set_figure(olga, "db", 99.92).status() == 200
    main_host().edit_disk(disk => disk.free_bytes = 0)

    // The store may have found out already, or else a lower figure is the first write to fail.
    if each(true, false) {
      expect submit(dev, "blog", 99, shared_database).status() == 507
    }

    // The first of these reopens nothing, but the second wouldn't without it.
    expect set_figure(olga, "east", 98).json_at("reopened") == "[]"
    expect set_figure(olga, "west", 98).json_at("reopened") == `["shop"]`

    // Other figures can wait, and mustn't use up the store's reserve.
    for figure in [Percent(98), Percent(99)] {
      expect set_figure(olga, "west", figure).status() == 507
    }

    power_loss()
    start([])
    expect status_of(dev, "shop") == "reopened"
  })
}

// Has 249 services accepted on Olga's power, and two more ready, a and b.
fn one_place_left() -> Cast {
  cast = components_confirmed()
  for i in 0..249 { cast.add_accepted("s{i}", on_power) }
  for name in ["a", "b"] {
    expect submit(cast.dev, name, 99.8, on_power).status() == 201
    expect tolerate_weak_points(cast.rita, name).json_at("is_ready") == "true"
  }

  cast
}

fn readiness(report: Reply) -> Text {
  "{report.json_at("is_ready")} {report.json_at("obstacles.full")}"
}

test "a service holds a place from when its probation begins until it's handed back or reopened" {
  set_time_limit(2m)
  with_instant_probation(() => {
    Cast { dev, olga, rita } = one_place_left()
    for name in ["a", "b"] { expect readiness(dev.get("/services/{name}")) == "true []" }
    expect readiness(begin_probation(rita, "a")) == "true []"
    expect readiness(dev.get("/services/b")) == `false ["power"]`
    expect refusal(begin_probation(rita, "b")) == "409 not_ready"
    expect readiness(take_over(rita, "a")) == "true []"

    expect give_back(rita, "a").status() == 200
    expect readiness(dev.get("/services/b")) == "true []"
    expect begin_probation(rita, "b").status() == 200
    expect take_over(rita, "b").text_at("status") == "accepted"

    expect submit(dev, "c", 99, on_power).status() == 201
    expect readiness(tolerate_weak_points(rita, "c")) == `false ["power"]`
    expect set_figure(olga, "power", 99.5).int_at("reopened.size") == 250
    expect readiness(dev.get("/services/c")) == "true []"
  })
}

test "of the probations that race for the last place, just one begins, and it can be accepted" {
  set_time_limit(2m)
  with_instant_probation(() => {
    rita = one_place_left().rita
    (a, b) = tasks.all(() => begin_probation(rita, "a"), () => begin_probation(rita, "b"))
    expect [a.status(), b.status()].sorted() == [200, 409]
    expect take_over(rita, if a.status() == 200 { "a" } else { "b" }).status() == 200
  })
}

// Gives Dev's shop a ruling and then a handback for this reason. Both are saved as they were sent,
// or else both are refused and change nothing.
fn is_taken_as_reason(cast: Cast, reason: Str) -> Bool {
  before = cast.dev.get("/services/shop").body
  ruling = rule_on(cast.rita, "shop", "db", "must_fix", reason: reason)
  handback = give_back(cast.rita, "shop", reason)
  if ruling.status() == 200 {
    expect ruling.text_at("weak_points.0.ruling.reason") == reason
    expect handback.text_at("status_details.reason") == reason
    return true
  }

  for reply in [ruling, handback] {
    expect refusal(reply) == "400 bad_request"
    expect reply.text_at("field") == "reason"
  }

  expect cast.dev.get("/services/shop").body == before
  false
}

test "a reason needs a letter or a digit" {
  with_server(() => {
    cast = shop_in_probation()
    for reason in [" ", "\u{200B}", "..."] { expect not is_taken_as_reason(cast, reason) }
    expect is_taken_as_reason(cast, each("ok", "7", "可以"))
  })
}

// Spaces, controls, joiners, marks, punctuation and symbols. The last four are Hangul's fillers,
// which Unicode counts as letters, though they show nothing.
const wordless = " \n\u{7}\u{A0}\u{AD}\u{200B}\u{200D}\u{202E}\u{2060}\u{FEFF}\u{FE0F}\u{E0041}\u{301}\u{2800}._。€👍\u{115F}\u{1160}\u{3164}\u{FFA0}"

const letters_and_digits = "aZéжשक可한𐐷0٣７"

fn draw_char(chars: Str, edit rng: random.Rng) -> Text {
  "{chars.char_list()[rng.below(chars.char_count())]}"
}

test "a reason is taken just when it shows a letter or a digit, of any script" (seed: u32) {
  set_time_limit(5m)
  with_server(() => {
    var rng = random.new(seed)
    cast = shop_in_probation()
    for char in wordless.chars { expect not is_taken_as_reason(cast, "{char}") }
    var pieces = List.filled_by(1 + rng.below(5), _ => draw_char(wordless, edit rng))
    expect not is_taken_as_reason(cast, pieces.join(""))
    pieces.push(draw_char(letters_and_digits, edit rng))
    rng.shuffle(edit pieces)
    expect is_taken_as_reason(cast, pieces.join(""))
  })
}
