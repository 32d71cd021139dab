// 250 accepted services each need two machines from each of two tiers on ten hosts. Every host's
// need of power has to be saved in time, however the tiers name their hosts. The names are as long
// as they can be, and no two models are written alike.
import random
import web
import /src/model { Group }
import /src/name { Name }
import ./support/api { NewService, add_accepted, engineer, list_needs, provide, sign_in }
import ./support/harness { check, enough_memory, kill, start }
import ./support/largest { service_count }

// A named tier's model names the hosts, and a listed tier's machines list them as needs.
type Naming = named | listed | both

fn ten_names(prefix: Str) -> List<Name> {
  List.filled_by(10, i => Name("{prefix}{i}".pad_start(64, '_')))
}

fn tier(machines: [Name], hosts: [Name], naming: Naming, edit rng: random.Rng) -> Group {
  var pairs = List.filled_by(10, i => Group { components: [machines[i], hosts[i]] })
  rng.shuffle(edit pairs)
  if naming is :listed {
    Group { at_least: 2, components: pairs.map(pair => copy pair.components[0]) }
  } else {
    Group { at_least: 2, groups: pairs }
  }
}

fn put_hosts_on_power(root: web.Client, first: Naming, second: Naming) {
  team = "{first.name}-{second.name}"
  dev = engineer(root, team)
  (webs, dbs, hosts) = (ten_names("{team}-web"), ten_names("{team}-db"), ten_names("{team}-host"))
  power = Name("{team}-power")
  provide(dev, webs + dbs + hosts, 99.9)
  provide(dev, [power], 99.99)
  for i in 0..10 {
    if first is not :named { _ = list_needs(dev, webs[i], hosts[i..i + 1]) }
    if second is not :named { _ = list_needs(dev, dbs[i], hosts[i..i + 1]) }
  }

  var rng = random.new(0)
  for i in 0..service_count {
    model = Group {
      groups: [tier(webs, hosts, first, edit rng), tier(dbs, hosts, second, edit rng)],
    }

    add_accepted(dev, root, NewService { name: "{team}{i}", promise_percent: 99.8, model })
  }

  for i, host in hosts {
    saved = list_needs(dev, host, [power])
    expected = if i == 8 { service_count } else { 0 }
    check(saved.reopened.size == expected, "{team}: host {i} reopens {expected}")
  }
}

fn main() {
  server = start(enough_memory)
  root = sign_in("/login", "root")
  for first in [Naming.named, Naming.listed] {
    for second in [Naming.named, Naming.listed] { put_hosts_on_power(root, first, second) }
  }

  put_hosts_on_power(root, :both, :both)
  kill(server)
}
