// The requests that scripts send. Each fails if it's refused, unless it says otherwise. URL is the
// server's address.
import error
import json { Json }
import settings
import web
import /src/model { Group }
import /src/name { Name }
import ./harness { password }

data Login is Json { name: Text, password: Text }
data Joined is Json { token: Text }

pub fn sign_in(path: Url, name: Str) -> web.Client {
  url = settings.url("URL") else panic("URL isn't set")
  var api = web.Client { site: web.site(url) }
  token = api.post_json<Joined>(path, json.encode(Login { name, password })).token
  api.auth = web.bearer_from_secret(copy token, url)
  api
}

pub fn engineer(root: web.Client, name: Str) -> web.Client {
  member = sign_in("/join", name)
  _ = put(root, "/members/{name}/role", `{"role":"engineer"}`)
  member
}

fn put(api: web.Client, path: Url, body: json.Whole) -> List<u8> {
  api.request(path, web.Request { method: "PUT", body: :json(body) }).body
}

// Whether the request gets 409.
pub fn is_refused(send: fn() fails error.Error | json.Error) -> Bool {
  send() catch error.Error { code: "409", .. } { return true }
  false
}

pub data Confirmation is Json { reopened: List<Text> }

pub fn set_figure(owner: web.Client, component: Str, figure: F64) -> Confirmation {
  body = json.object().put("availability_percent", figure).finish()
  json.decode<Confirmation>(put(owner, "/components/{component}/figure", body))
}

pub fn list_needs(owner: web.Client, component: Str, needs: [Name]) -> Confirmation {
  body = json.object().put("needs", needs).finish()
  json.decode<Confirmation>(put(owner, "/components/{component}/needs", body))
}

// Registers these components, and confirms the same figure for each.
pub fn provide(owner: web.Client, names: [Name], figure: F64) {
  for name in names {
    _ = owner.post(
      "/components",
      :json(json.object().put("name", name).put("availability_percent", 99).finish()),
    )
    _ = set_figure(owner, name, figure)
  }
}

pub fn report(reader: web.Client, service: Str) -> json.Doc {
  json.parse(reader.request("/services/{service}", web.Request {}).body)
}

pub data NewService is Json { name: Text, promise_percent: F64, model: Group }
data WeakPoint is Json { component: Name }
data Submitted is Json { weak_points: List<WeakPoint> }

// Returns its weak points.
pub fn submit(developer: web.Client, service: NewService) -> List<Name> {
  submitted = developer.post_json<Submitted>("/services", json.encode_deep(service))
  submitted.weak_points.map(weak_point => weak_point.component)
}

const longest_reason = "x".repeat(4_000)

// Gives each of these weak points the longest ruling that there can be.
pub fn tolerate(reviewer: web.Client, service: Str, weak_points: [Name]) {
  ruling = json.object()
    .put("revision", 1)
    .put("verdict", "tolerated")
    .put("reason", longest_reason)
    .finish()
  for component in weak_points {
    _ = put(reviewer, "/services/{service}/rulings/{component}", ruling)
  }
}

pub fn submit_and_tolerate(developer: web.Client, reviewer: web.Client, service: NewService) {
  tolerate(reviewer, service.name, submit(developer, service))
}

pub fn begin_probation(reviewer: web.Client, service: Str) {
  _ = reviewer.post("/services/{service}/probation", :json(`{"revision":1}`))
}

pub fn take_over(reviewer: web.Client, service: Str) {
  _ = reviewer.post("/services/{service}/acceptance", :empty)
}

// Takes a service that's ready through its probation.
pub fn accept(reviewer: web.Client, service: Str) {
  begin_probation(reviewer, service)
  take_over(reviewer, service)
}

pub fn add_accepted(developer: web.Client, reviewer: web.Client, service: NewService) {
  submit_and_tolerate(developer, reviewer, service)
  accept(reviewer, service.name)
}

// Gives the longest reason that there can be.
pub fn reinstate(reviewer: web.Client, service: Str) {
  body = json.object().put("reason", longest_reason).finish()
  _ = reviewer.post("/services/{service}/reinstatement", :json(body))
}

pub fn give_back(reviewer: web.Client, service: Str) {
  _ = reviewer.post("/services/{service}/handback", :json(`{"reason":"To make room."}`))
}
