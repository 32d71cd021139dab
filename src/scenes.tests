// Helpers for the tests that run the real server on a simulated network, disk and clock.
import json
import server/scenarios { Reply, TestClient, anonymous, as_user, kill, move_clock, start }
import ./component { Catalog, Component }
import ./main
import ./model { Group }
import ./needs { Needs }
import ./percent { Percent }
import ./person { Person }
import ./plain { NeedLists }
import /test/support/two_tiers { TwoTiers }

fn run_server(probation: Str, scene: fn()) {
  scenarios.run(
    main.main,
    settings: ["ADMIN_NAME=root", "ADMIN_PASSWORD=root password", "PROBATION={probation}"],
    scene,
  )
}

pub const probation_length = 24h * 7

// A probation lasts for `probation_length` here.
pub fn with_server(scene: fn()) { run_server("7d", scene) }

// Here a service can be accepted as soon as its probation has begun.
pub fn with_instant_probation(scene: fn()) { run_server("0", scene) }

// Kills the server, and starts it again. Any new settings also apply to later starts.
pub fn restart(settings: [Text] = []) {
  kill()
  start(settings)
}

// Reading replies

// A refusal's status and error code, as in "409 cycle".
pub fn refusal(reply: Reply) -> Text { "{reply.status()} {reply.text_at("error")}" }

// The texts in one of a reply's lists, or else one field of each of its items.
pub fn list_at(reply: Reply, list: Str, field: Str = "") -> List<Text> {
  suffix = if field.is_empty() { "" } else { ".{field}" }
  List.filled_by(reply.int_at("{list}.size"), i => reply.text_at("{list}.{i}{suffix}"))
}

pub fn status_of(reader: TestClient, service: Str) -> Text {
  reader.get("/services/{service}").text_at("status")
}

// Members

pub fn sign_up(name: Str) -> TestClient {
  as_user(name).with_login(anonymous().post("/join", "name={name}&password={name}+password", :form))
}

pub fn log_in(name: Str) -> TestClient {
  as_user(name)
    .with_login(anonymous().post("/login", "name={name}&password={name}+password", :form))
}

pub fn change_password(by: TestClient, password: Str, new_password: Str) -> Reply {
  body = json.object().put("password", password).put("new_password", new_password)
  by.put("/password", body.finish())
}

pub fn admin() -> TestClient { log_in("root") }

pub fn give_role(by: TestClient, name: Str, role: Str) -> Reply {
  by.put("/members/{name}/role", json.object().put("role", role).finish())
}

fn with_role(name: Str, role: Str) -> TestClient {
  client = sign_up(name)
  expect give_role(admin(), name, role).status() == 204
  client
}

pub fn engineer(name: Str) -> TestClient { with_role(name, "engineer") }
pub fn reviewer(name: Str) -> TestClient { with_role(name, "reviewer") }

// Components

pub fn set_figure(by: TestClient, component: Str, figure: Percent) -> Reply {
  by.put("/components/{component}/figure", "\{\"availability_percent\":{figure}}")
}

pub fn list_needs(by: TestClient, component: Str, needs: [Str]) -> Reply {
  by.put("/components/{component}/needs", json.object().put("needs", needs).finish())
}

// What the server would read for this model, from a catalog with these lists.
pub fn needs_of(model: Group, lists: NeedLists) -> Needs {
  var catalog = Catalog()
  owner = Person { id: "ann", name: "ann" }
  for name, needed in lists {
    catalog.insert(name, Component { owner, figure: 100, needs: needed })
  }

  Needs.read(model.names(), catalog, 100) else panic("the lists are short")
}

pub fn register_for(by: TestClient, component: Str, owner: Str) -> Reply {
  body = json.object().put("name", component).put("owner", owner).put("availability_percent", 100)
  by.post("/components", body.finish())
}

pub fn register(owner: TestClient, component: Str) {
  body = json.object().put("name", component).put("availability_percent", 100).finish()
  expect owner.post("/components", body).status() == 201
}

// Registers these components, and confirms the same figure for each.
pub fn provide(owner: TestClient, components: [Str], figure: Percent) {
  for component in components {
    register(owner, component)
    expect set_figure(owner, component, figure).status() == 200
  }
}

// Provides the tiers' machines and hosts, and lists their needs.
pub fn provide_tiers(owner: TestClient, tiers: TwoTiers, figure: Percent) {
  provide(owner, tiers.machines_and_hosts().map(name => name[..]), figure)
  for component, needed in tiers.lists() {
    expect list_needs(owner, component, needed.map(name => name[..])).json_at("reopened") == "[]"
  }
}

// Services

// Two application servers that back each other up, and share a database.
pub const shared_database =
  `{"at_least":1,"groups":[{"components":["east","db"]},{"components":["west","db"]}]}`

pub const on_db = `{"components":["db"]}`
pub const on_power = `{"components":["power"]}`
pub const on_db_and_power = `{"components":["db","power"]}`

pub fn submit(by: TestClient, service: Str, promise: Percent, model: Str) -> Reply {
  by.post("/services", "\{\"name\":\"{service}\",\"promise_percent\":{promise},\"model\":{model}}")
}

pub fn revise(by: TestClient, service: Str, promise: Percent, model: Str) -> Reply {
  by.put("/services/{service}/proposal", "\{\"promise_percent\":{promise},\"model\":{model}}")
}

pub fn rule_on(
  by: TestClient,
  service: Str,
  component: Str,
  verdict: Str,
  revision: Int = 1,
  reason: Str = "We met.",
) -> Reply {
  body = json.object().put("revision", revision).put("verdict", verdict).put("reason", reason)
  by.put("/services/{service}/rulings/{component}", body.finish())
}

pub fn begin_probation(by: TestClient, service: Str, revision: Int = 1) -> Reply {
  by.post("/services/{service}/probation", json.object().put("revision", revision).finish())
}

pub fn take_over(by: TestClient, service: Str) -> Reply {
  by.post("/services/{service}/acceptance", "")
}

pub fn reinstate(by: TestClient, service: Str, reason: Str = "The figure was mistyped.") -> Reply {
  by.post("/services/{service}/reinstatement", json.object().put("reason", reason).finish())
}

pub fn give_back(by: TestClient, service: Str, reason: Str = "It pages too often.") -> Reply {
  by.post("/services/{service}/handback", json.object().put("reason", reason).finish())
}

// Returns the report after the last ruling.
pub fn tolerate_weak_points(by: TestClient, service: Str) -> Reply {
  var report = by.get("/services/{service}")
  for component in list_at(report, "weak_points", "component") {
    report = rule_on(by, service, component, "tolerated", report.int_at("revision"))
    expect report.status() == 200
  }

  report
}

pub fn take_to_probation(by: TestClient, service: Str) {
  revision = tolerate_weak_points(by, service).int_at("revision")
  expect begin_probation(by, service, revision).text_at("status") == "probation"
}

// This is for a scene `with_instant_probation`.
pub fn take_to_acceptance(by: TestClient, service: Str) {
  take_to_probation(by, service)
  expect take_over(by, service).text_at("status") == "accepted"
}

// Where scenes begin

// Dev develops the services, Olga owns the components, and Rita reviews.
pub data Cast { dev: TestClient, olga: TestClient, rita: TestClient }

pub fn Cast.new() -> Cast {
  Cast { dev: engineer("dev"), olga: engineer("olga"), rita: reviewer("rita") }
}

// Olga has confirmed east, west and db at 99.9%, and power at 99.99%.
pub fn components_confirmed() -> Cast {
  cast = Cast()
  provide(cast.olga, ["east", "west", "db"], 99.9)
  provide(cast.olga, ["power"], 99.99)
  cast
}

// Dev submits a service that promises 99.8%, and Rita takes it to acceptance.
pub fn Cast.add_accepted(self, service: Str, model: Str) {
  expect submit(@dev, service, 99.8, model).status() == 201
  take_to_acceptance(@rita, service)
}

// Dev's shop promises 99.8%, and has been accepted at 99.89001% with two weak points.
pub fn accepted_on_db_and_power() -> Cast {
  cast = components_confirmed()
  cast.add_accepted("shop", on_db_and_power)
  cast
}

// Dev's shop promises 99.89001%, which is just what Olga's figures support. Its weak point, db,
// still needs a ruling from Rita.
pub fn shop_in_review() -> Cast {
  cast = Cast()
  provide(cast.olga, ["east", "west"], 99)
  provide(cast.olga, ["db"], 99.9)
  expect submit(cast.dev, "shop", 99.89001, shared_database).status() == 201
  cast
}

pub fn shop_in_probation() -> Cast {
  cast = shop_in_review()
  take_to_probation(cast.rita, "shop")
  cast
}

pub fn shop_accepted() -> Cast {
  cast = shop_in_probation()
  move_clock(probation_length)
  expect take_over(cast.rita, "shop").text_at("status") == "accepted"
  cast
}
