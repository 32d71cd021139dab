// Tests of writes that have an Idempotency-Key.
import json
import tasks
import server/scenarios { Reply, TestClient, move_clock, wait }
import ./scenes {
  Cast, accepted_on_db_and_power, admin, engineer, give_role, log_in, provide, refusal, register,
  reinstate, restart, reviewer, revise, rule_on, set_figure, shared_database, shop_in_review,
  submit, with_instant_probation, with_server,
}

with scenarios

fn keyed(client: TestClient, key: Str) -> TestClient { client.with_header("idempotency-key", key) }

fn rule_at_length(rita: TestClient, reason_bytes: Size) -> Reply {
  rule_on(rita, "shop", "db", "tolerated", reason: "x".repeat(reason_bytes))
}

// The size of the longest report that a repeat gets again, rounded up.
fn longest_kept_reply(rita: TestClient) -> Int {
  var reason_bytes = 4_000
  loop {
    sender = keyed(rita, "length-{reason_bytes}")
    first = rule_at_length(sender, reason_bytes)
    if rule_at_length(sender, reason_bytes).body == first.body { return first.body.size + 100 }
    reason_bytes -= 100
  }
}

test "all the keys that a member may have, each with the longest reply, take 50 MB at most" {
  set_time_limit(5m)
  with_server(() => {
    Cast { olga, rita, .. } = shop_in_review()

    // The built server takes about 1,000 bytes for a key, besides its reply.
    bytes_for_a_key = 1_500 + longest_kept_reply(rita)

    // The first key expires while the rest still last, which mustn't start a new allowance.
    expect set_figure(keyed(olga, "first"), "east", 99).status() == 200
    var keys = 0
    for pause in [23h, 2h] {
      move_clock(pause)
      wait(10m)
      while set_figure(keyed(olga, "key-{keys}"), "east", 99).status() == 200 {
        keys += 1
        expect keys * bytes_for_a_key <= 50_000_000
      }
    }

    // The limit outlasts a restart and a new login, and refuses only this member's new keys.
    expect keys == 10_000
    restart()
    refused = set_figure(keyed(log_in("olga"), "one-more"), "east", 50)
    expect refusal(refused) == "429 too_many"
    expect olga.get("/components/east").json_at("availability_percent") == "99.000000"
    expect set_figure(keyed(olga, "key-0"), "east", 99).status() == 200
    expect set_figure(olga, "east", 50).status() == 200
    expect rule_at_length(keyed(rita, "one-more"), 1).status() == 200

    wait(24h)
    expect set_figure(keyed(olga, "one-more"), "east", 50).status() == 200
  })
}

test "an engineer can use their whole quota with a key on every request" {
  set_time_limit(5m)
  with_server(() => {
    ann = engineer("ann")
    for i in 0..2_000 {
      register(keyed(ann, "register-{i}"), "c{i}")
      expect set_figure(keyed(ann, "confirm-{i}"), "c{i}", 99.9).status() == 200
    }

    for i in 0..300 {
      model = json.object().put("components", ["c{i}"]).finish()
      expect submit(keyed(ann, "submit-{i}"), "s{i}", 99, model).status() == 201
    }
  })
}

test "a repeat gets its first reply, and doesn't undo a later write, until its key expires" {
  with_server(() => {
    ann = engineer("ann")
    register(ann, "db")
    first = set_figure(keyed(ann, "a"), "db", 99.5)
    expect set_figure(keyed(ann, "b"), "db", 99.9).status() == 200
    for _ in 0..2 {
      repeat = set_figure(keyed(ann, "a"), "db", 99.5)
      expect repeat.status() == 200 and repeat.body == first.body
      expect set_figure(keyed(ann, "a"), "db", 50).text_at("error") == "key_reused"
      expect ann.get("/components/db").json_at("availability_percent") == "99.900000"
      restart()
      wait(11h + 55m)
    }

    wait(15m)
    expect set_figure(keyed(ann, "a"), "db", 99.5).status() == 200
    expect ann.get("/components/db").json_at("availability_percent") == "99.500000"
  })
}

test "a key is one member's, isn't used up by a refusal, and never repeats a reopening" {
  with_instant_probation(() => {
    Cast { dev, olga, rita } = accepted_on_db_and_power()
    provide(dev, ["cache"], 99)
    expect refusal(set_figure(keyed(olga, "k"), "cache", 98)) == "403 not_owner"
    first = set_figure(keyed(olga, "k"), "db", 99)
    expect first.status() == 200 and first.json_at("reopened") == `["shop"]`
    expect set_figure(keyed(dev, "k"), "cache", 98).status() == 200

    expect set_figure(olga, "db", 99.9).status() == 200
    expect reinstate(rita, "shop").status() == 200
    repeat = set_figure(keyed(olga, "k"), "db", 99)
    expect repeat.status() == 200 and repeat.body == first.body
    shop = dev.get("/services/shop")
    expect shop.text_at("status") == "accepted"
    expect shop.json_at("availability_percent") == "99.890010"
  })
}

test "a reply of 3,000 bytes is kept, and a longer one's repeat says that the write was done" {
  with_server(() => {
    rita = shop_in_review().rita
    longest_reason = 3_000 - rule_at_length(rita, 1).body.size + 1
    kept = rule_at_length(keyed(rita, "a"), longest_reason)
    expect kept.body.size == 3_000
    saved = rule_at_length(keyed(rita, "b"), longest_reason + 1)
    expect saved.status() == 200

    move_clock(1h)
    expect rule_at_length(keyed(rita, "a"), longest_reason).body == kept.body
    repeat = rule_at_length(keyed(rita, "b"), longest_reason + 1)
    expect refusal(repeat) == "409 already_done"
    expect rita.get("/services/shop").body == saved.body
  })
}

test "a repeat from a member whose role was lowered says so" {
  with_server(() => {
    rita = keyed(reviewer("rita"), "a")
    register(rita, "db")
    expect give_role(admin(), "rita", "engineer").status() == 204
    body = `{"name":"db","availability_percent":100}`
    expect rita.post("/components", body).text_at("error") == "role_lowered"
  })
}

data Write { by: TestClient, method: Text, path: Text, body: Text }

fn Write.send(self, key: Str) -> Reply { keyed(@by, key).call(@method, @path, @body) }

// One of each write that takes a key. They leave the shop's report about as long as `reason`.
fn every_write(cast: Cast, root: TestClient, reason: Str) -> List<Write> {
  Cast { dev, olga, rita } = cast
  why = json.object().put("reason", reason).finish()
  ruling =
    json.object().put("revision", 2).put("verdict", "tolerated").put("reason", reason).finish()
  terms = "\"promise_percent\":99,\"model\":{shared_database}"
  writes: List<(TestClient, Text, Text, Text)> = [
    (olga, "POST", "/components", `{"name":"power","availability_percent":100}`),
    (olga, "PUT", "/components/power/figure", `{"availability_percent":100}`),
    (olga, "PUT", "/components/east/needs", `{"needs":["power"]}`),
    (dev, "POST", "/services", "\{\"name\":\"blog\",{terms}}"),
    (dev, "PUT", "/services/shop/proposal", "\{{terms}}"),
    (rita, "PUT", "/services/shop/rulings/db", "{ruling}"),
    (rita, "POST", "/services/shop/probation", `{"revision":2}`),
    (rita, "POST", "/services/shop/acceptance", ""),
    (olga, "PUT", "/components/db/figure", `{"availability_percent":50}`),
    (olga, "PUT", "/components/db/figure", `{"availability_percent":99.9}`),
    (rita, "POST", "/services/shop/reinstatement", "{why}"),
    (rita, "POST", "/services/shop/handback", "{why}"),
    (root, "PUT", "/components/db/owner", `{"owner":"dev"}`),
    (root, "PUT", "/components/db/owner", `{"owner":"olga"}`),
    (root, "PUT", "/services/shop/developer", `{"developer":"olga"}`),
    (root, "PUT", "/services/shop/developer", `{"developer":"dev"}`),
    (root, "PUT", "/members/dev/role", `{"role":"newcomer"}`),
    (root, "PUT", "/members/dev/role", `{"role":"reviewer"}`),
  ]

  writes.map(((by, method, path, body)) => Write { by, method, path, body })
}

test "no write is done twice, whether or not its reply was kept" {
  with_instant_probation(() => {
    cast = shop_in_review()
    writes = every_write(cast, admin(), "x".repeat(each(1, 4_000)))
    var firsts = List<Reply>()
    for i, write in writes { firsts.push(write.send("key-{i}")) }
    paths: List<Text> = ["/components", "/services/shop", "/services/blog"]
    records = paths.map(path => cast.dev.get(path).body)

    restart()
    move_clock(23h)
    for i, write in writes {
      (first, repeat) = (firsts[i], write.send("key-{i}"))
      expect first.status() < 300
      if first.body.size <= 3_000 {
        expect repeat.status() == first.status() and repeat.body == first.body
      } else {
        expect refusal(repeat) == "409 already_done"
      }

      expect paths.map(path => cast.dev.get(path).body) == records
    }
  })
}

test "whatever fails, a revision that several senders repeat at once is made once" {
  with_server(() => {
    Cast { dev, .. } = shop_in_review()
    name = "x".repeat(64)
    register(dev, name)

    // The reply is kept for the first of these, and not for the second.
    model = json.object().put("components", List.filled(each(1, 200), name)).finish()
    sender = keyed(dev, "a")
    _ = simulate(() => tasks.map_index(3, _ => revise(sender, "shop", 99, model)))
    last = revise(sender, "shop", 99, model)
    expect last.status() == 200 or last.text_at("error") == "already_done"
    expect dev.get("/services/shop").int_at("revision") == 2
  })
}
