// On a server with little memory, a reviewer sends many rulings that each have a new idempotency
// key and the largest reply. Another member's lower figure still has to reopen all that it should.
import json
import web
import ./support/api { NewService, engineer, set_figure, sign_in, submit_and_tolerate }
import ./support/harness { kill, start }
import ./support/largest { bulky_model, fill_places, provide_long_names, reinstate_all, reopen_all }

const little_memory: Setting = "256M"

fn main() {
  var server = start(little_memory)
  root = sign_in("/login", "root")
  ann = engineer(root, "ann")
  names = provide_long_names(ann)
  model = bulky_model(names)
  fill_places(ann, root, model)
  reopen_all(ann, names[31], 9)
  _ = set_figure(ann, names[31], 99.99)
  reinstate_all(root)
  submit_and_tolerate(ann, root, NewService { name: "big", promise_percent: 99, model })
  kill(server)
  server = start(little_memory)

  ruling = json.object().put("revision", 1).put("verdict", "tolerated").put("reason", "ok").finish()
  for i in 0..415 {
    _ = root.request("/services/big/rulings/{names[0]}", web.Request {
      method: "PUT",
      headers: [("idempotency-key", "ruling{i}")],
      body: :json(ruling),
    })
  }

  reopen_all(ann, names[31], 9)
  kill(server)
}
