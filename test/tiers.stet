// 250 accepted services each need two machines from each of two tiers on ten hosts. Every host's
// need of power has to be saved in time, however the tiers name their hosts. The names are as long
// as they can be, and no two models are written alike.
import random
import web
import ./support/api { NewService, add_accepted, engineer, list_needs, provide, sign_in }
import ./support/harness { check, enough_memory, kill, start }
import ./support/largest { service_count }
import ./support/two_tiers { Naming, Tier, TwoTiers }

fn put_hosts_on_power(root: web.Client, web_naming: Naming, db_naming: Naming) {
  team = "{web_naming.name}-{db_naming.name}"
  dev = engineer(root, team)
  tiers = TwoTiers {
    hosts: 10,
    web: Tier { naming: web_naming },
    db: Tier { naming: db_naming },
    prefix: "{team}-",
    name_size: 64,
  }

  power = tiers.name("power")
  provide(dev, tiers.machines_and_hosts(), 99.9)
  provide(dev, [power], 99.99)
  for machine, needed in tiers.lists() { _ = list_needs(dev, machine, needed) }

  var rng = random.new(0)
  for i in 0..service_count {
    var model = tiers.model()
    for edit tier in model.groups {
      rng.shuffle(edit tier.components)
      rng.shuffle(edit tier.groups)
    }

    add_accepted(dev, root, NewService { name: "{team}{i}", promise_percent: 99.8, model })
  }

  for i in 0..tiers.hosts {
    saved = list_needs(dev, tiers.name("host{i}"), [power])
    expected = if i == 8 { service_count } else { 0 }
    check(saved.reopened.size == expected, "{team}: host {i} reopens {expected}")
  }
}

fn main() {
  server = start(enough_memory)
  root = sign_in("/login", "root")
  for first in [Naming.named, Naming.listed] {
    for second in [Naming.named, Naming.listed] { put_hosts_on_power(root, first, second) }
  }

  put_hosts_on_power(root, :both, :both)
  kill(server)
}
