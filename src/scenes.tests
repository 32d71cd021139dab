// Helpers for the tests that run the real server on a simulated network, disk and clock.
import json
import server/scenarios { Reply, TestClient, anonymous, as_user }
import ./main
import ./percent { Percent }

pub fn with_server(scene: fn()) {
  scenarios.run(main.main, settings: ["ADMIN_NAME=root", "ADMIN_PASSWORD=root password"], scene)
}

pub fn sign_up(name: Str) -> TestClient {
  as_user(name).with_login(anonymous().post("/join", "name={name}&password={name}+password", :form))
}

pub fn log_in(name: Str) -> TestClient {
  as_user(name)
    .with_login(anonymous().post("/login", "name={name}&password={name}+password", :form))
}

pub fn admin() -> TestClient { log_in("root") }

pub fn give_role(by: TestClient, name: Str, role: Str) -> Reply {
  by.put("/members/{name}/role", json.object().put("role", role).finish())
}

fn with_role(name: Str, role: Str) -> TestClient {
  client = sign_up(name)
  expect give_role(admin(), name, role).status() == 204
  client
}

pub fn engineer(name: Str) -> TestClient { with_role(name, "engineer") }
pub fn reviewer(name: Str) -> TestClient { with_role(name, "reviewer") }

pub fn set_figure(by: TestClient, component: Str, figure: Percent) -> Reply {
  by.put("/components/{component}/figure", "\{\"availability_percent\":{figure}}")
}
