// On a server with little memory, one engineer submits all the services that they can. Another's
// lower figure still has to be saved, and reopen everything that it no longer supports.
import /src/model { Group }
import ./support/api { NewService, add_accepted, engineer, provide, sign_in, submit }
import ./support/harness { check, kill, start }
import ./support/largest { reopen_all, service_count }
import ./support/two_tiers { TwoTiers }

fn main() {
  server = start("128M")
  root = sign_in("/login", "root")
  (ann, bob) = (engineer(root, "ann"), engineer(root, "bob"))
  provide(ann, ["power"], 99.9)
  provide(ann, TwoTiers { hosts: 7 }.machines_and_hosts(), 99.9)
  model = Group { components: ["power"], groups: [TwoTiers { hosts: 5 }.model()] }
  for i in 0..service_count {
    add_accepted(ann, root, NewService { name: "ann{i}", promise_percent: 99.8, model: copy model })
  }

  var submitted = 0
  loop {
    service = NewService {
      name: "bob{submitted}",
      promise_percent: 99.8,
      model: TwoTiers { hosts: 7 }.model(),
    }

    _ = submit(bob, service) catch _ { break }
    submitted += 1
  }

  reopen_all(ann, "power", 99)
  check(submitted == 300, "Bob is refused at his 301st service")
  kill(server)
}
