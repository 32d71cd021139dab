import json
import random
import tasks
import server/scenarios { Reply, anonymous }
import ./scenes {
  admin, change_password, engineer, give_role, refusal, restart, reviewer, shop_in_review, sign_up,
  with_server,
}

with scenarios

test "a member can use the service only while the admin lets them" {
  with_server(() => {
    ann = sign_up("ann")
    body = `{"name":"db","availability_percent":99.95}`
    expect ann.post("/components", body).status() == 403
    expect give_role(admin(), "ann", "engineer").status() == 204
    expect ann.post("/components", body).status() == 201
    expect give_role(admin(), "ann", "newcomer").status() == 204
    expect ann.post("/components", body).status() == 403
  })
}

test "a repeated write gets its first reply, but not once its member is shut out" {
  with_server(() => {
    ann = engineer("ann").with_header("idempotency-key", "first-component")
    body = `{"name":"db","availability_percent":99.95}`
    first = ann.post("/components", body)
    repeat = ann.post("/components", body)
    expect repeat.status() == 201 and repeat.body == first.body
    expect give_role(admin(), "ann", "newcomer").status() == 204
    expect ann.post("/components", body).status() == 403
  })
}

test "only an admin gives roles, and can't add or remove an admin" {
  with_server(() => {
    (ann, rita, root) = (sign_up("ann"), reviewer("rita"), admin())
    expect give_role(ann, "ann", "reviewer").status() == 403
    expect give_role(rita, "ann", "engineer").status() == 403
    expect give_role(root, "ann", "admin").status() == 400
    expect give_role(root, "root", "engineer").status() == 403
    expect give_role(root, "nobody", "engineer").status() == 404
  })
}

test "an email address is refused as a name, and leaves no account behind" {
  with_server(() => {
    login = `{"name":"ann@example.com","password":"a long password"}`
    refused = anonymous().post("/join", login)
    expect refusal(refused) == "400 bad_name"
    expect anonymous().post("/login", login).status() == 401
  })
}

// These mean something in an address, a path or a query, or have another case.
const name_pieces: List<Text> = [
  "ann", "Bo", "é", "İ", "@", "x.org", ".", "..", "/", "\\", " ", "+", "%2F", "?", "#", "&", ";",
  "*",
]

test "whoever can join can be let in, and be given a component and a service" (seed: u32) {
  set_time_limit(5m)
  with_server(() => {
    var rng = random.new(seed)
    _ = shop_in_review()
    root = admin()
    for _ in 0..12 {
      var name = ""
      for _ in 0..=rng.below(3) { name.add(name_pieces[rng.below(name_pieces.size)]) }
      login = json.object().put("name", name).put("password", "a long password").finish()
      joined = anonymous().post("/join", login)
      if joined.status() != 200 {
        expect joined.text_at("error") is "bad_name" | "taken"
        continue
      }

      expect give_role(root, name.percent_encode(), "engineer").status() == 204
      expect root.put("/components/db/owner", json.object().put("owner", name).finish())
          .text_at("owner")
        == name
      expect root.get("/components?owner={name.percent_encode()}").text_at("components.0.name")
        == "db"
      expect root.put("/services/shop/developer", json.object().put("developer", name).finish())
          .text_at("developer")
        == name
    }
  })
}

fn try_login(name: Str, password: Str) -> Reply {
  anonymous().post("/login", json.object().put("name", name).put("password", password).finish())
}

test "a new password ends every earlier session, and a restart doesn't bring the old one back" {
  with_server(() => {
    (first, second, ann) = (admin(), admin(), engineer("ann"))
    expect change_password(first, "a wrong password", "a new password").status() == 403
    expect try_login("root", "a new password").status() == 401
    for client in [first, second] { expect client.get("/services").status() == 200 }

    changed = change_password(first, "root password", "a new password")
    expect changed.status() == 200 and changed.text_at("name") == "root"
    root = anonymous().with_login(changed)
    for restarts in [false, true] {
      if restarts { restart() }

      expect give_role(root, "ann", "reviewer").status() == 204
      expect ann.get("/services").status() == 200
      for client in [first, second] { expect client.get("/services").status() == 401 }
      expect try_login("root", "root password").status() == 401
      expect try_login("root", "a new password").status() == 200
    }
  })
}

test "even a newcomer can change their password, under the same rules as at joining" {
  with_server(() => {
    ann = sign_up("ann")
    for weak in ["", "7 chars", "password", "x".repeat(4_097)] {
      at_joining =
        anonymous().post("/join", json.object().put("name", "bob").put("password", weak).finish())
      refused = change_password(ann, "ann password", weak)
      expect refused.status() == 400 and refused.text_at("error") == at_joining.text_at("error")
    }

    expect ann.put("/password", `{"new_password":"a new password"}`).status() == 400
    expect change_password(anonymous(), "ann password", "a new password").status() == 401
    changed = change_password(ann, "ann password", "a new password")
    expect anonymous().with_login(changed).get("/services").status() == 403
  })
}

test "a login with the old password that races its change leaves no token that works" {
  with_server(() => {
    ann = engineer("ann")
    (changed, login) = simulate(
      only: [],
      () => tasks.all(
        () => change_password(ann, "ann password", "a new password"),
        () => try_login("ann", "ann password"),
      ),
    )
    expect changed.status() == 200
    if login.status() == 200 {
      expect anonymous().with_login(login).get("/services").status() == 401
    }
  })
}

test "joining, logging in and out, and changing a password ignore a key" {
  with_server(() => {
    login = `{"name":"cy","password":"a long password"}`
    joiner = anonymous().with_header("idempotency-key", "join")
    expect joiner.post("/join", login).status() == 200
    repeat = joiner.post("/join", login)
    expect refusal(repeat) == "409 taken"

    visitor = anonymous().with_header("idempotency-key", "login")
    (first, second) = (visitor.post("/login", login), visitor.post("/login", login))
    expect first.text_at("token") != second.text_at("token")

    leaver = anonymous().with_login(first).with_header("idempotency-key", "logout")
    expect leaver.post("/logout", "").status() == 204
    expect leaver.post("/logout", "").status() == 401

    cy = anonymous().with_login(second).with_header("idempotency-key", "password")
    expect change_password(cy, "a long password", "a new password").status() == 200
    expect change_password(cy, "a long password", "a new password").status() == 401
    expect try_login("cy", "a new password").status() == 200
  })
}
