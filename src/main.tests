// Tests of the whole server, which find each route by themselves.
import json
import server/access_test { Customer }
import server/request_search
import server/scenarios { anonymous, move_clock }
import server/two_worlds
import ./percent { Percent }
import ./scenes {
  admin, change_password, engineer, give_back, give_role, list_needs, log_in, on_db,
  probation_length, provide, reinstate, reviewer, revise, set_figure, sign_up, submit, take_over,
  take_to_probation, with_server,
}

with scenarios

// Takes one service through every status, and leaves another accepted, so that generated requests
// have a working example of each route.
fn set_up_team(name: Str) -> Customer {
  (root, dev) = (admin(), engineer("{name}-dev"))
  password = "{name}-reviewer password"
  expect change_password(reviewer("{name}-reviewer"), password, password).status() == 200
  rita = log_in("{name}-reviewer")
  (db, shop, blog) = ("{name}-db", "{name}-shop", "{name}-blog")
  model = `{"at_least":1,"components":["DB"],"groups":[{"components":["DB"]}]}`.replace("DB", db)
  provide(dev, [db], 99.9)
  provide(dev, ["{name}-queue"], 100)
  expect list_needs(dev, "{name}-queue", [db]).status() == 200
  for (service, promise) in [(shop, Percent(99.9)), (blog, Percent(99))] {
    expect submit(dev, service, promise, model).status() == 201
    take_to_probation(rita, service)
  }

  move_clock(probation_length)
  for service in [shop, blog] { expect take_over(rita, service).status() == 200 }
  expect set_figure(dev, db, 99.5).status() == 200
  expect set_figure(dev, db, 99.9).status() == 200
  expect reinstate(rita, shop).status() == 200
  expect set_figure(dev, db, 99.5).status() == 200
  expect give_back(rita, shop).status() == 200
  expect revise(dev, shop, 99, model).status() == 200
  expect root.put("/components/{db}/owner", json.object().put("owner", dev.name).finish()).status()
    == 200
  expect root.put("/services/{shop}/developer", json.object().put("developer", dev.name).finish())
      .status()
    == 200

  // The spare is shut out, though they still own a component and speak for a service.
  (newcomer, spare) = (sign_up("{name}-newcomer"), engineer("{name}-spare"))
  provide(spare, ["{name}-cache"], 99)
  expect submit(spare, "{name}-wiki", 99, model).status() == 201
  expect give_role(root, spare.name, "newcomer").status() == 204
  Customer {
    people: [root, rita, dev, newcomer, spare],
    refused: [
      (newcomer, "/* except /join /login /logout /password /healthz"),
      (spare, "/* except /join /login /logout /password /healthz"),
      (dev, "/services/:name/rulings/:component"),
      (dev, "POST /services/:name/*"),
      (rita, "/members/*"),
      (rita, "/components/:name/owner"),
      (rita, "/services/:name/developer"),
    ],
  }
}

// Everyone who has been let in shares the records, so this tests strangers and the roles.
test "each route refuses those who lack its role" {
  set_time_limit(5m)
  access_test.run(with_server, set_up_team, [:shared("/*")])
}

// The records say where the organization is weakest, so even their names are kept from outsiders.
test "a newcomer or a stranger can't tell what has been registered or submitted" {
  set_time_limit(5m)
  two_worlds.run(with_server, worlds => {
    (dev, newcomer) = (engineer("dev"), sign_up("newcomer"))
    _ = worlds.secretly(owner: dev, outsiders: [newcomer, anonymous()], () => {
      provide(dev, ["db"], 99.9)
      submit(dev, "shop", 99, on_db)
    })

    expect change_password(newcomer, "a wrong password", "a new password").status() == 403
  })
}

test "no sequence of requests breaks a rule or gets a 500" (seed: request_search.Seed) {
  set_time_limit(5m)
  request_search.run(with_server, seed, set_up_team)
}
