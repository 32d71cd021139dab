// As needs come and go, each of 250 services gathers 94 long rulings, which are all kept. A lower
// figure still has to reopen them all.
import tasks
import web
import /src/model { Group }
import /src/name { Name }
import ./support/api {
  NewService, accept, engineer, list_needs, provide, sign_in, submit, tolerate,
}
import ./support/harness { enough_memory, kill, start }
import ./support/largest { reopen_all, service_count }

fn tolerate_everywhere(reviewer: web.Client, components: [Name]) {
  _ = tasks.map_index(service_count, max_tasks: 3, i => tolerate(reviewer, "s{i}", components))
}

fn main() {
  server = start(enough_memory)
  root = sign_in("/login", "root")
  dev = engineer(root, "dev")
  provide(dev, ["hub"], 100)
  for i in 0..service_count {
    service = NewService { name: "s{i}", promise_percent: 99, model: Group { components: ["hub"] } }
    _ = submit(dev, service)
  }

  tolerate_everywhere(root, ["hub"])
  for prefix in ["a", "b", "c"] {
    chain = List.filled_by(31, i => Name("{prefix}{i}"))
    provide(dev, chain, 100)
    for i in 0..30 { _ = list_needs(dev, chain[i], [chain[i + 1]]) }
    _ = list_needs(dev, "hub", [chain[0]])
    tolerate_everywhere(root, chain)
  }

  _ = list_needs(dev, "hub", ["a0"])
  for i in 0..service_count { accept(root, "s{i}") }
  reopen_all(dev, "a30", 50)
  kill(server)
}
