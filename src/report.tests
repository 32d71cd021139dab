import random
import server/scenarios { Reply, TestClient, move_clock }
import ./percent { Places }
import ./plain { letters, plain_availability, plain_sharing, uses }
import ./plain_review { PlainReview, PlainService, Turn, crowded_on, owner_of }
import ./scenes {
  Cast, begin_probation, engineer, give_back, list_at, list_needs, log_in, probation_length,
  register, reinstate, restart, reviewer, revise, rule_on, set_figure, shop_in_review, submit,
  take_over, with_server,
}

const turns_in_a_run = 110

fn send(client: TestClient, turn: Turn, plain: PlainReview) -> Reply {
  name = turn.service
  match turn.step {
    :confirm(component, percent) => set_figure(client, letters[component], Places(percent))
    :list(component, needs) => list_needs(client, letters[component], needs.map(need => need[..]))
    :propose(model, promise) => if plain.services.has(name) {
      revise(client, name, Places.units(promise), json.encode_deep(model))
    } else {
      submit(client, name, Places.units(promise), json.encode_deep(model))
    }
    :rule(component, is_tolerated, revision) => {
      rule_on(client, name, letters[component], verdict_for(is_tolerated), revision)
    }
    :begin(revision) => begin_probation(client, name, revision)
    :accept => take_over(client, name)
    :reinstate => reinstate(client, name)
    :hand_back => give_back(client, name)
    :wait_half_a_probation => client.get("/services")
  }
}

fn verdict_for(is_tolerated: Bool) -> Str {
  if is_tolerated { "tolerated" } else { "must_fix" }
}

// This reads the JSON by its documented names, and not through the server's own types.
fn expect_report(reply: Reply, plain: PlainReview, service: PlainService) {
  whole_model = plain.whole_model(service)
  expect reply.text_at("status") == service.status.name
  expect reply.text_at("developer") == service.developer.name
  expect reply.int_at("revision") == service.revision
  if service.decided_by is some(member) { expect reply.text_at("status_details.by") == member.name }
  expect json.decode<Group>(reply.json_at("model")) == service.model
  expect reply.json_at("promise_percent") == "{Places.units(service.promise)}"
  expect reply.json_at("availability_percent")
    == "{Places.units(plain_availability(whole_model, plain.percents))}"
  shown = list_at(reply, "components", "name")
  expect shown.sorted() == letters.filter(name => uses(whole_model, name))
  (shared, groups) = (list_at(reply, "shared", "component"), list_at(reply, "shared", "group"))
  expect List.filled_by(shared.size, i => (Name(shared[i]), groups[i])).sorted()
    == plain_sharing(whole_model)

  weak_points = plain.weak_points(service)
  described = List.filled_by(reply.int_at("weak_points.size"), i => weak_point_at(reply, i))
  expect described.sorted() == weak_points.map(name => {
    (is_tolerated, by) = service.rulings.get(name) else return "{name}"
    "{name}: {verdict_for(is_tolerated)} by {by.name}"
  })

  expect reply.json_at("is_ready") == "{plain.is_ready(service)}"
  expect reply.json_at("obstacles.shortfall") == "{plain.is_short(service)}"
  expect reply.json_at("obstacles.too_large") == "false"
  expect list_at(reply, "obstacles.unconfirmed").sorted() == plain.unconfirmed(service)
  expect list_at(reply, "obstacles.needs_ruling").sorted()
    == weak_points.filter(name => not service.rulings.has(name))
  expect list_at(reply, "obstacles.must_fix").sorted()
    == weak_points.filter(name => service.rulings.get(name) is some((false, _)))
  expect shown.filter(name => not uses(service.model, Name(name))).is_sorted()
  for i, name in shown {
    expect reply.json_at("components.{i}.needs") == json.encode(plain.needs.get(Name(name)) else [])
  }

  full = plain.full(service)
  expect reply.json_at("obstacles.full") == json.encode(shown.filter(name => full.has(Name(name))))
}

fn weak_point_at(reply: Reply, index: Int) -> Text {
  at = "weak_points.{index}"
  name = reply.text_at("{at}.component")
  if reply.json_at("{at}.ruling") == "null" { return name }
  "{name}: {reply.text_at("{at}.ruling.verdict")} by {reply.text_at("{at}.ruling.by")}"
}

// Returns a client for each member, once they've registered their components.
fn set_up() -> List<TestClient> {
  clients: List<TestClient> = [reviewer("ann"), reviewer("bo"), engineer("cy")]
  for i, name in letters { register(clients[Int(owner_of(i))], name) }
  clients
}

fn compare_drawn_turns(take clients: List<TestClient>, take plain: PlainReview, seed: u32) {
  var rng = random.new(seed)
  for _ in 0..turns_in_a_run {
    turn = plain.draw_turn(edit rng)
    if turn.step is :wait_half_a_probation {
      move_clock(probation_length / 2)
      for edit client in clients { client = log_in(client.name) }  // Sessions expire.
    }

    reply = send(clients[Int(turn.by)], turn, plain)
    if plain.expected_error(turn) is some(code) {
      expect reply.text_at("error") == code
    } else {
      is_new = turn.step is :propose(_, _) and not plain.services.has(turn.service)
      expect reply.status() == if is_new { 201 } else { 200 }
      reopened = plain.apply(turn)
      match turn.step {
        :confirm(_, _) | :list(_, _) => expect list_at(reply, "reopened").sorted() == reopened
        :wait_half_a_probation => {}
        else =>
          expect_report(reply, plain, plain.services.get(turn.service) else panic("it's saved"))
      }
    }

    if rng.below(40) == 0 { restart() }

    for name, service in plain.services {
      expect_report(clients[2].get("/services/{name}"), plain, service)
    }
  }
}

test "every reply and report agrees with a plain version of the review" (seed: u32) with scenarios {
  set_time_limit(5m)
  with_server(() => compare_drawn_turns(set_up(), PlainReview {}, seed))
}

const crowded: List<Name> = ["a", "b", "c"]

test "they agree too when some components have one place left" (seed: u32) with scenarios {
  set_time_limit(5m)
  with_server(() => {
    clients = set_up()
    for i, name in crowded {
      expect set_figure(clients[Int(owner_of(i))], name, 100).status() == 200
    }

    model = json.encode_deep(Group { at_least: 1, components: crowded })
    for i in 0..249 {
      expect submit(clients[2], "bystander{i}", 0, model).status() == 201
      expect begin_probation(clients[0], "bystander{i}").status() == 200
    }

    compare_drawn_turns(clients, crowded_on(crowded), seed)
  })
}

// The rarest outcome below, one figure that reopens both services, comes about once in 25 runs.
const sampled_runs = 150

test "the drawn turns refuse a probation, and a list of needs, for lack of a place alone" {
  var refusals = Map<Text, Int>()
  for seed in 0..sampled_runs {
    var rng = random.new(seed), plain = crowded_on(crowded)
    for _ in 0..turns_in_a_run {
      turn = plain.draw_turn(edit rng)
      if plain.expected_error(turn) is some(code) {
        if PlainReview { ..plain, crowded: [] }.expected_error(turn) is none {
          refusals.increment(code)
        }
      } else {
        _ = plain.apply(turn)
      }
    }
  }

  expect (refusals.get("not_ready") else 0) >= 150 and (refusals.get("no_room") else 0) >= 15
}

test "the drawn turns reach every refusal, and reopen one service or both in each way" {
  var seen = Set<Text>()
  for seed in 0..sampled_runs {
    var rng = random.new(seed), plain = PlainReview {}
    for _ in 0..turns_in_a_run {
      turn = plain.draw_turn(edit rng)
      way = if turn.step is :list(_, _) { " by needs" } else { "" }
      seen.add(plain.expected_error(turn) else "{plain.apply(turn).size} reopened{way}")
    }
  }

  expect seen.keys().sorted() == [
    "0 reopened",
    "0 reopened by needs",
    "1 reopened",
    "1 reopened by needs",
    "2 reopened",
    "2 reopened by needs",
    "cycle",
    "forbidden",
    "needs_probation",
    "not_a_weak_point",
    "not_developer",
    "not_found",
    "not_owner",
    "not_ready",
    "own_service",
    "revised",
    "too_early",
    "wrong_status",
  ]
}

test "the drawn turns reinstate services, some of them revised, and refuse others" {
  var outcomes = Map<Text, Int>()
  for seed in 0..sampled_runs {
    var rng = random.new(seed), plain = PlainReview {}, accepted_revisions = Map<Text, Int>()
    for _ in 0..turns_in_a_run {
      turn = plain.draw_turn(edit rng)
      code = plain.expected_error(turn)
      if code is none { _ = plain.apply(turn) }
      revision = plain.services.get(turn.service)?.revision else continue
      if turn.step is :reinstate {
        is_revised = accepted_revisions.get(turn.service) != revision
        outcomes.increment(code else if is_revised { "revised" } else { "unrevised" })
      }

      if code is none and turn.step is :accept | :reinstate {
        accepted_revisions[turn.service] = revision
      }
    }
  }

  for outcome in ["unrevised", "revised", "needs_probation", "not_ready", "wrong_status"] {
    expect (outcomes.get(outcome) else 0) >= 10
  }
}

// Each step is an hour after the last, so that a report can't show one's time for another's.
test "a report says who did each thing, when and why" with scenarios {
  with_server(() => {
    Cast { dev, olga, rita } = shop_in_review()
    move_clock(1h)
    expect set_figure(olga, "db", 99.9).status() == 200
    move_clock(1h)
    expect rule_on(rita, "shop", "db", "tolerated").status() == 200
    move_clock(1h)
    shop = begin_probation(rita, "shop")
    expect shop.text_at("name") == "shop"
    expect signed_at(shop, "submitted") == "dev 2027-03-01T09:00"
    expect shop.text_at("components.1.name") == "db"
      and shop.text_at("components.1.owner") == "olga"
    expect signed_at(shop, "components.1.confirmed") == "olga 2027-03-01T10:00"
    expect signed_at(shop, "weak_points.0.ruling") == "rita 2027-03-01T11:00"
    expect shop.text_at("weak_points.0.ruling.reason") == "We met."
    expect signed_at(shop, "status_details") == "rita 2027-03-01T12:00"

    move_clock(probation_length + 1h)
    expect signed_at(take_over(rita, "shop"), "status_details") == "rita 2027-03-08T13:00"
    move_clock(1h)
    expect set_figure(olga, "db", 99).status() == 200
    expect signed_at(dev.get("/services/shop"), "status_details") == "olga 2027-03-08T14:00"
    move_clock(1h)
    expect signed_at(give_back(rita, "shop"), "status_details") == "rita 2027-03-08T15:00"
  })
}

// A signature's name, and its time to the minute.
fn signed_at(reply: Reply, path: Str) -> Text {
  "{reply.text_at("{path}.by")} {reply.text_at("{path}.at").first_bytes(16)}"
}
