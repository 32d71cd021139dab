// On a server with little memory, one engineer submits all the services that they can. Another's
// lower figure still has to be saved, and reopen everything that it no longer supports.
import exec
import json
import ./run {
  Group, NewService, engineer, provide, service_count, set_figure, sign_in, start,
  take_to_acceptance,
}

fn two_tiers(host_count: Size) -> Group {
  Group {
    groups: ["web", "db"].map(tier => Group {
      at_least: 2,
      groups: List.filled_by(host_count, i => Group { components: ["{tier}{i}", "host{i}"] }),
    }),
  }
}

fn main() {
  var server = start("128M")
  root = sign_in("/login", "root")
  (ann, bob) = (engineer(root, "ann"), engineer(root, "bob"))
  provide(ann, ["power"], 99.9)
  for kind in ["web", "db", "host"] { provide(ann, List.filled_by(7, i => "{kind}{i}"), 99.9) }
  model = Group { components: ["power"], groups: [two_tiers(5)] }
  for i in 0..service_count {
    take_to_acceptance(ann, root, NewService {
      name: "ann{i}",
      promise_percent: 99.8,
      model: copy model,
    })
  }

  var submitted = 0
  loop {
    service = NewService { name: "bob{submitted}", promise_percent: 99.8, model: two_tiers(7) }
    _ = bob.post("/services", :json(json.encode_deep(service))) catch _ { break }
    submitted += 1
  }

  if set_figure(ann, "power", 99).reopened.size != service_count { panic("one wasn't reopened") }
  if submitted != 300 { panic("Bob wasn't refused at his 301st service") }
  _ = exec.stop(server, :kill, 0s)
}
