// Runs the slowest change that the limits allow through the built server: one lower figure that
// reopens as many services as may depend on it, each with a model at the limits. PROGRAM is the
// server's path, and URL its address.
import error
import exec
import gzip
import io
import json { Json }
import settings
import tasks
import unix
import web

data Login is Json { name: Text, password: Text }
data Joined is Json { token: Text }
data WeakPoint is Json { component: Text }
data Report is Json { status: Text, weak_points: List<WeakPoint> }
pub data Confirmation is Json { reopened: List<Text> }

const password = "a long password"
pub const enough_memory: Setting = "512M"  // README.md says that this is enough.
pub const service_count = 250

// Starts the server, and waits until it says that it's ready.
pub fn start(memory: Setting) -> exec.Child {
  program = settings.program("PROGRAM") else panic("PROGRAM isn't set")
  variables: List<exec.EnvVar> = [
    exec.EnvVar { name: "ADMIN_NAME", value: "root" },
    exec.EnvVar { name: "ADMIN_PASSWORD", value: password },
    exec.EnvVar { name: "PROBATION", value: "0" },
    exec.EnvVar { name: "STET_MEMORY", value: memory },
  ]

  options = exec.Start {
    output: :pipe,
    error: :inherit,
    settings: variables,
    overrides: exec.any_environment(),
  }

  :started(server) = exec.start(program, options) else panic("the server didn't start")
  if Exec.stream(server, :output)?.next() is none { panic("the server didn't start") }
  server
}

// Fills the data folder with gzipped files that an earlier release saved.
pub fn restore(files: [(Str, [u8])]) {
  io.make_folders("data")
  for (name, bytes) in files {
    io.save("data/{name.trim_suffix(".gz")}", gzip.decompress(bytes))
  }
}

pub fn check(holds: Bool, what: Str) {
  if not holds { panic("expected that {what}") }
}

pub fn report(reader: web.Client, service: Str) -> json.Doc {
  json.parse(reader.request("/services/{service}", web.Request {}).body)
}

pub fn is_refused(
  reviewer: web.Client,
  service: Str,
  step: Str,
  take body: web.Body = :empty,
) -> Bool {
  _ = reviewer.post("/services/{service}/{step}", body) catch error.Error { code: "409", .. } {
    return true
  }

  false
}

pub fn sign_in(path: Url, name: Str) -> web.Client {
  url = settings.url("URL") else panic("URL isn't set")
  var api = web.Client { site: web.site(url) }
  token = api.post_json<Joined>(path, json.encode(Login { name, password })).token
  api.auth = web.bearer_from_secret(copy token, url)
  api
}

pub fn put(api: web.Client, path: Url, body: json.Whole) -> List<u8> {
  api.request(path, web.Request { method: "PUT", body: :json(body) }).body
}

pub fn set_figure(owner: web.Client, component: Str, figure: F64) -> Confirmation {
  body = json.object().put("availability_percent", figure).finish()
  json.decode<Confirmation>(put(owner, "/components/{component}/figure", body))
}

// Returns none if the change gets 409.
pub fn list_needs(owner: web.Client, component: Str, needs: [Text]) -> Confirmation? {
  body = json.object().put("needs", needs).finish()
  reply = put(owner, "/components/{component}/needs", body) catch error.Error { code: "409", .. } {
    return none
  }

  json.decode<Confirmation>(reply)
}

pub fn engineer(root: web.Client, name: Str) -> web.Client {
  member = sign_in("/join", name)
  _ = put(root, "/members/{name}/role", `{"role":"engineer"}`)
  member
}

// Registers these components, and confirms the same figure for each.
pub fn provide(owner: web.Client, names: [Text], figure: F64) {
  for name in names {
    _ = owner.post(
      "/components",
      :json(json.object().put("name", name).put("availability_percent", 99).finish()),
    )
    _ = set_figure(owner, name, figure)
  }
}

pub data Group is Json {
  at_least: Int? = none,
  components: List<Text> = [],
  groups: List<Group> = [],
}

// Nine feeds and nine racks are tangled, so that the diagram has most of its forks above the other
// components' layers, where the numbers are longest. Repeats bring the model's size to 200.
fn largest_model(names: [Text]) -> Group {
  pairs = List.filled_by(9, i => Group { components: [names[i], names[9 + i]] })
  Group {
    groups: [
      Group { at_least: 1, components: copy names[..9] },
      Group { at_least: 1, groups: pairs },
      Group { components: copy names[18..] },
      Group { at_least: 1, components: List.filled(146, names[31]) },
    ],
  }
}

// Gives each weak point the longest ruling that there can be.
pub fn submit_and_tolerate(developer: web.Client, reviewer: web.Client, service: NewService) {
  (name, body) = (service.name, json.encode_deep(service))
  ruling = json.object()
    .put("revision", 1)
    .put("verdict", "tolerated")
    .put("reason", "x".repeat(4_000))
    .finish()
  for weak_point in developer.post_json<Report>("/services", body).weak_points {
    _ = put(reviewer, "/services/{name}/rulings/{weak_point.component}", ruling)
  }
}

pub fn take_to_acceptance(developer: web.Client, reviewer: web.Client, service: NewService) {
  submit_and_tolerate(developer, reviewer, service)
  accept(reviewer, service.name)
}

pub fn accept(reviewer: web.Client, service: Str) {
  _ = reviewer.post_json<Report>("/services/{service}/probation", `{"revision":1}`)
  _ = reviewer.post("/services/{service}/acceptance", :empty)
}

// Gives the longest reason that there can be.
pub fn reinstate(reviewer: web.Client, service: Str) {
  body = json.object().put("reason", "x".repeat(4_000)).finish()
  _ = reviewer.post("/services/{service}/reinstatement", :json(body))
}

pub data NewService is Json { name: Text, promise_percent: F64, model: Group }

fn main() { lower_a_figure_under(largest_model) }

// `make_model` is given the names of 32 components, and has to depend on the last.
pub fn lower_a_figure_under(make_model: fn([Text]) -> Group) {
  var server = start(enough_memory)
  root = sign_in("/login", "root")
  dev = engineer(root, "dev")
  names = List.filled_by(32, i => i.zero_pad(64))
  provide(dev, names, 99.999997)
  model = make_model(names)
  _ = tasks.map_index(service_count, max_tasks: 3, i => take_to_acceptance(dev, root, NewService {
    name: "service{i}",
    promise_percent: 99,
    model,
  }))

  if not set_figure(dev, names[31], 99.9).reopened.is_empty() { panic("a service was reopened") }
  if set_figure(dev, names[31], 50).reopened.size != service_count { panic("one wasn't reopened") }

  // The reopening is really on the disk.
  _ = exec.stop(server, :kill, 0s)
  server = start(enough_memory)
  if dev.get_json<Report>("/services/service0").status != "reopened" { panic("the change is lost") }

  // Reinstated services have larger rows, since each has a reason.
  _ = set_figure(dev, names[31], 99.9)
  for i in 0..service_count { reinstate(root, "service{i}") }
  if set_figure(dev, names[31], 50).reopened.size != service_count { panic("one stayed accepted") }

  // On Windows, :term is a kill.
  stopped = exec.stop(server, :term, 10s)
  if stopped is not :exited(0) and Process.system() is not :windows {
    panic("the server didn't stop cleanly")
  }
}
