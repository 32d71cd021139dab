// Data at the limits, and the largest reopening, which several scripts share.
import exec
import tasks
import unix
import web
import /src/model { Group }
import /src/name { Name }
import ./api { NewService, add_accepted, engineer, provide, reinstate, report, set_figure, sign_in }
import ./harness { check, enough_memory, kill, start }

// This many fill a component's places.
pub const service_count = 250

// Confirms as many components as a model may reach, with names as long as they can be.
pub fn provide_long_names(owner: web.Client, prefix: Str = "") -> List<Name> {
  names = List.filled_by(32, i => Name("{prefix}{i.zero_pad(64 - prefix.size)}"))
  provide(owner, names, 99.999997)
  names
}

// This makes the largest row. It lists 200 names, and each of the 32 components is a weak point
// that can have a long ruling.
pub fn bulky_model(names: [Name]) -> Group {
  Group { components: names + List.filled(168, names[31]) }
}

// Has `service_count` services accepted with this model, from service0 on.
pub fn fill_places(developer: web.Client, reviewer: web.Client, model: Group) {
  _ = tasks.map_index(service_count, max_tasks: 3, i => {
    add_accepted(developer, reviewer, NewService { name: "service{i}", promise_percent: 99, model })
  })
}

pub fn reopen_all(owner: web.Client, component: Str, figure: F64) {
  reopened = set_figure(owner, component, figure).reopened
  check(reopened.size == service_count, "a lower figure reopens all {service_count}")
}

// Reinstates the services of `fill_places`. That makes their rows larger, since each has a reason.
pub fn reinstate_all(reviewer: web.Client) {
  for i in 0..service_count { reinstate(reviewer, "service{i}") }
}

// A whole script, in which one lower figure reopens as many services as may depend on it.
// `make_model` is given the names of 32 components, and has to depend on the last.
pub fn lower_a_figure_under(make_model: fn([Name]) -> Group) {
  var server = start(enough_memory)
  root = sign_in("/login", "root")
  dev = engineer(root, "dev")
  names = provide_long_names(dev)
  fill_places(dev, root, make_model(names))
  check(set_figure(dev, names[31], 99.9).reopened.is_empty(), "a figure that's enough reopens none")
  reopen_all(dev, names[31], 50)

  kill(server)
  server = start(enough_memory)
  check(report(dev, "service0").at("status").text() == "reopened", "the reopening is on the disk")

  _ = set_figure(dev, names[31], 99.9)
  reinstate_all(root)
  reopen_all(dev, names[31], 50)

  // On Windows, :term is a kill.
  stopped = exec.stop(server, :term, 10s)
  check(stopped is :exited(0) or Process.system() is :windows, "the server stops cleanly")
}
