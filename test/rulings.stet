// As needs come and go, each of 250 services gathers 94 long rulings, which are all kept. A lower
// figure still has to reopen them all.
import exec
import json
import tasks
import web
import ./run {
  Group, NewService, engineer, enough_memory, provide, put, service_count, set_figure, sign_in,
  start,
}

fn list_need(owner: web.Client, component: Str, need: Str) {
  _ = put(owner, "/components/{component}/needs", json.object().put("needs", [need]).finish())
}

fn tolerate_everywhere(reviewer: web.Client, components: [Text]) {
  ruling = json.object()
    .put("revision", 1)
    .put("verdict", "tolerated")
    .put("reason", "x".repeat(4_000))
    .finish()
  _ = tasks.map_index(service_count, max_tasks: 3, i => {
    for component in components {
      _ = put(reviewer, "/services/s{i}/rulings/{component}", ruling)
    }
  })
}

fn main() {
  var server = start(enough_memory)
  root = sign_in("/login", "root")
  dev = engineer(root, "dev")
  provide(dev, ["hub"], 100)
  for i in 0..service_count {
    service = NewService { name: "s{i}", promise_percent: 99, model: Group { components: ["hub"] } }
    _ = dev.post("/services", :json(json.encode_deep(service)))
  }

  tolerate_everywhere(root, ["hub"])
  for prefix in ["a", "b", "c"] {
    chain = List.filled_by(31, i => "{prefix}{i}")
    provide(dev, chain, 100)
    for i in 0..30 { list_need(dev, chain[i], chain[i + 1]) }
    list_need(dev, "hub", chain[0])
    tolerate_everywhere(root, chain)
  }

  list_need(dev, "hub", "a0")
  for i in 0..service_count {
    _ = root.post("/services/s{i}/probation", :json(`{"revision":1}`))
    _ = root.post("/services/s{i}/acceptance", :empty)
  }

  if set_figure(dev, "a30", 50).reopened.size != service_count { panic("one wasn't reopened") }
  _ = exec.stop(server, :kill, 0s)
}
