// The design that README.md promises will always fit. The tests in src/ and the scripts both build
// it here, so this isn't a .tests file.
import /src/model { Group }
import /src/name { Name }

// How a tier says which host each machine is on:
// - `named`: the model names the host beside the machine.
// - `listed`: the machine lists the host as its need.
// - `both`: it does both of those.
// - `nested`: the model names the host in a group of its own, with its power if it needs any.
pub type Naming = named | listed | both | nested

// A tier works while `needed` of its machines do.
pub data Tier { needed: Int = 2, naming: Naming = :named }

// A service needs both a web tier and a database tier, and each host runs one machine of each. The
// components are web0, db0, host0 and so on, and power.
pub data TwoTiers {
  hosts: Size,
  web: Tier = Tier {},
  db: Tier = Tier {},
  powered: List<Int> = [],  // These hosts need power.
  prefix: Text = "",        // Each name begins with this, and is then padded to `name_size`.
  name_size: Size = 0,
}

pub fn TwoTiers.name(self, short: Str) -> Name {
  Name("{@prefix}{short}".pad_start(@name_size, '_'))
}

pub fn TwoTiers.machines_and_hosts(self) -> List<Name> {
  ["web", "db", "host"].flat_map(kind => List.filled_by(@hosts, i => @name("{kind}{i}")))
}

pub fn TwoTiers.model(self) -> Group { Group { groups: [@tier("web", @web), @tier("db", @db)] } }

fn TwoTiers.tier(self, kind: Str, tier: Tier) -> Group {
  var components = List<Name>(), groups = List<Group>()
  for i in 0..@hosts {
    (machine, host) = (@name("{kind}{i}"), @name("host{i}"))
    match tier.naming {
      :listed => components.push(machine)
      :named | :both => groups.push(Group { components: [machine, host] })
      :nested => {
        var with_power = Group { components: [host] }
        if @powered.has(i) {
          with_power.groups.push(Group { components: [@name("power")] })
        }

        groups.push(Group { components: [machine], groups: [with_power] })
      }
    }
  }

  Group { at_least: tier.needed, components, groups }
}

// What each component has to list as its needs, to go with the model.
pub fn TwoTiers.lists(self) -> Map<Name, List<Name>> {
  var lists = Map<Name, List<Name>>()
  for i in @powered { lists[@name("host{i}")] = [@name("power")] }
  for (kind, tier) in [("web", @web), ("db", @db)] {
    if tier.naming is not :listed | :both { continue }
    for i in 0..@hosts { lists[@name("{kind}{i}")] = [@name("host{i}")] }
  }

  lists
}

// The same tiers, with both naming their hosts in this way.
pub fn TwoTiers.with_naming(self, naming: Naming) -> TwoTiers {
  TwoTiers { ..self, web: Tier { ..@web, naming }, db: Tier { ..@db, naming } }
}
