// On a server with little memory, a reviewer sends many rulings that each have a new idempotency
// key and the largest reply. Another member's lower figure still has to reopen all that it should.
import exec
import json
import tasks
import web
import ./run {
  Group, NewService, check, engineer, provide, reinstate, service_count, set_figure, sign_in, start,
  submit_and_tolerate, take_to_acceptance,
}

const little_memory: Setting = "256M"

fn main() {
  var server = start(little_memory)
  root = sign_in("/login", "root")
  ann = engineer(root, "ann")
  names = List.filled_by(32, i => i.zero_pad(64))
  provide(ann, names, 99.999997)
  model = Group { components: names + List.filled(168, names[31]) }
  _ = tasks.map_index(service_count, max_tasks: 3, i => take_to_acceptance(ann, root, NewService {
    name: "service{i}",
    promise_percent: 99,
    model,
  }))

  _ = set_figure(ann, names[31], 9)
  _ = set_figure(ann, names[31], 99.99)
  for i in 0..service_count { reinstate(root, "service{i}") }
  submit_and_tolerate(ann, root, NewService { name: "big", promise_percent: 99, model })
  _ = exec.stop(server, :kill, 0s)
  server = start(little_memory)

  ruling = json.object().put("revision", 1).put("verdict", "tolerated").put("reason", "ok").finish()
  for i in 0..415 {
    _ = root.request("/services/big/rulings/{names[0]}", web.Request {
      method: "PUT",
      headers: [("idempotency-key", "ruling{i}")],
      body: :json(ruling),
    })
  }

  check(set_figure(ann, names[31], 9).reopened.size == service_count, "all 250 are reopened")
  _ = exec.stop(server, :kill, 0s)
}
