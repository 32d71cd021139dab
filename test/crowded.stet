// On a server with little memory, one engineer submits all the services that they can. Another's
// lower figure still has to be saved, and reopen everything that it no longer supports.
import /src/model { Group }
import /src/name { Name }
import ./support/api { NewService, add_accepted, engineer, provide, sign_in, submit }
import ./support/harness { check, kill, start }
import ./support/largest { reopen_all, service_count }

fn two_tiers(host_count: Size) -> Group {
  Group {
    groups: ["web", "db"].map(tier => Group {
      at_least: 2,
      groups: List.filled_by(host_count, i => Group {
        components: [Name("{tier}{i}"), Name("host{i}")],
      }),
    }),
  }
}

fn main() {
  server = start("128M")
  root = sign_in("/login", "root")
  (ann, bob) = (engineer(root, "ann"), engineer(root, "bob"))
  provide(ann, ["power"], 99.9)
  for kind in ["web", "db", "host"] {
    provide(ann, List.filled_by(7, i => Name("{kind}{i}")), 99.9)
  }

  model = Group { components: ["power"], groups: [two_tiers(5)] }
  for i in 0..service_count {
    add_accepted(ann, root, NewService { name: "ann{i}", promise_percent: 99.8, model: copy model })
  }

  var submitted = 0
  loop {
    service = NewService { name: "bob{submitted}", promise_percent: 99.8, model: two_tiers(7) }
    _ = submit(bob, service) catch _ { break }
    submitted += 1
  }

  reopen_all(ann, "power", 99)
  check(submitted == 300, "Bob is refused at his 301st service")
  kill(server)
}
