// Helpers for the tests that run the real server on a simulated network, disk and clock.
import json
import server/scenarios { Reply, TestClient, anonymous, as_user }
import ./main
import ./percent { Percent }

pub fn with_server(scene: fn()) {
  scenarios.run(main.main, settings: ["ADMIN_NAME=root", "ADMIN_PASSWORD=root password"], scene)
}

pub fn sign_up(name: Str) -> TestClient {
  as_user(name).with_login(anonymous().post("/join", "name={name}&password={name}+password", :form))
}

pub fn log_in(name: Str) -> TestClient {
  as_user(name)
    .with_login(anonymous().post("/login", "name={name}&password={name}+password", :form))
}

pub fn admin() -> TestClient { log_in("root") }

pub fn give_role(by: TestClient, name: Str, role: Str) -> Reply {
  by.put("/members/{name}/role", json.object().put("role", role).finish())
}

fn with_role(name: Str, role: Str) -> TestClient {
  client = sign_up(name)
  expect give_role(admin(), name, role).status() == 204
  client
}

pub fn engineer(name: Str) -> TestClient { with_role(name, "engineer") }
pub fn reviewer(name: Str) -> TestClient { with_role(name, "reviewer") }

pub fn set_figure(by: TestClient, component: Str, figure: Percent) -> Reply {
  by.put("/components/{component}/figure", "\{\"availability_percent\":{figure}}")
}

pub fn register(owner: TestClient, component: Str) {
  body = json.object().put("name", component).put("availability_percent", 100).finish()
  expect owner.post("/components", body).status() == 201
}

// Registers these components, and confirms the same figure for each.
pub fn provide(owner: TestClient, components: [Str], figure: Percent) {
  for component in components {
    register(owner, component)
    expect set_figure(owner, component, figure).status() == 200
  }
}

pub fn submit(by: TestClient, service: Str, promise: Percent, model: Str) -> Reply {
  by.post("/services", "\{\"name\":\"{service}\",\"promise_percent\":{promise},\"model\":{model}}")
}

// Two application servers that back each other up, and share a database.
pub const shared_database =
  `{"at_least":1,"groups":[{"components":["east","db"]},{"components":["west","db"]}]}`
