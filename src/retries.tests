// Tests of writes that have an Idempotency-Key.
import json
import server/scenarios { Reply, TestClient, kill, move_clock, start, wait }
import ./scenes {
  Cast, engineer, log_in, register, rule_on, set_figure, shop_in_review, submit, with_server,
}

with scenarios

fn keyed(client: TestClient, key: Str) -> TestClient { client.with_header("idempotency-key", key) }

fn rule_at_length(rita: TestClient, reason_bytes: Size) -> Reply {
  rule_on(rita, "shop", "db", "tolerated", reason: "x".repeat(reason_bytes))
}

// The size of the longest report that a repeat gets again, rounded up.
fn longest_kept_reply(rita: TestClient) -> Int {
  var reason_bytes = 4_000
  loop {
    sender = keyed(rita, "length-{reason_bytes}")
    first = rule_at_length(sender, reason_bytes)
    if rule_at_length(sender, reason_bytes).body == first.body { return first.body.size + 100 }
    reason_bytes -= 100
  }
}

test "all the keys that a member may have, each with the longest reply, take 50 MB at most" {
  set_time_limit(5m)
  with_server(() => {
    Cast { olga, rita, .. } = shop_in_review()

    // The built server takes about 1,000 bytes for a key, besides its reply.
    bytes_for_a_key = 1_500 + longest_kept_reply(rita)

    // The first key expires while the rest still last, which mustn't start a new allowance.
    expect set_figure(keyed(olga, "first"), "east", 99).status() == 200
    var keys = 0
    for pause in [23h, 2h] {
      move_clock(pause)
      wait(10m)
      while set_figure(keyed(olga, "key-{keys}"), "east", 99).status() == 200 {
        keys += 1
        expect keys * bytes_for_a_key <= 50_000_000
      }
    }

    // The limit outlasts a restart and a new login, and refuses only this member's new keys.
    expect keys == 10_000
    kill()
    start([])
    refused = set_figure(keyed(log_in("olga"), "one-more"), "east", 50)
    expect refused.status() == 429 and refused.text_at("error") == "too_many"
    expect olga.get("/components/east").json_at("availability_percent") == "99.000000"
    expect set_figure(keyed(olga, "key-0"), "east", 99).status() == 200
    expect set_figure(olga, "east", 50).status() == 200
    expect rule_at_length(keyed(rita, "one-more"), 1).status() == 200

    wait(24h)
    expect set_figure(keyed(olga, "one-more"), "east", 50).status() == 200
  })
}

test "an engineer can use their whole quota with a key on every request" {
  set_time_limit(5m)
  with_server(() => {
    ann = engineer("ann")
    for i in 0..2_000 {
      register(keyed(ann, "register-{i}"), "c{i}")
      expect set_figure(keyed(ann, "confirm-{i}"), "c{i}", 99.9).status() == 200
    }

    for i in 0..300 {
      model = json.object().put("components", ["c{i}"]).finish()
      expect submit(keyed(ann, "submit-{i}"), "s{i}", 99, model).status() == 201
    }
  })
}
