// Slow, plain versions of the calculations, which try every outage. They call none of the server's
// functions, so that one slip can't change both.
import big { Integer }
import random
import ./model { Group }
import ./name { Name }
import /test/support/two_tiers { TwoTiers }

pub const letters: List<Name> = ["a", "b", "c", "d", "e", "f", "g"]

// Bit i of `outage` says that letters[i] is down.
pub fn is_working(group: Group, outage: Int) -> Bool {
  var working = 0, members = 0
  for name in group.components {
    members += 1
    if ((outage >> (letters.find(name) else panic("it's a letter"))) & 1) == 0 { working += 1 }
  }

  for inner in group.groups {
    members += 1
    if is_working(inner, outage) { working += 1 }
  }

  working >= (group.at_least else members)
}

// The figures are whole percentages, so the total is out of 100^7, and fits in an Int.
pub fn plain_availability(model: Group, percents: [Int]) -> Int {
  var total = 0
  for outage in 0..128 {
    if not is_working(model, outage) { continue }
    var product = 1
    for i, percent in percents {
      product *= if ((outage >> i) & 1) == 0 { percent } else { 100 - percent }
    }

    total += product
  }

  total / 1_000_000
}

pub fn random_group(edit rng: random.Rng, depth: Int) -> Group {
  var components = List<Name>(), groups = List<Group>()
  size = 1 + rng.below(4)
  for _ in 0..size {
    if depth > 0 and rng.below(2) == 0 {
      groups.push(random_group(edit rng, depth - 1))
    } else {
      components.push(letters[rng.below(letters.size)])
    }
  }

  Group { at_least: if rng.below(4) == 0 { none } else { 1 + rng.below(size) }, components, groups }
}

pub type NeedLists = Map<Name, List<Name>>

// Each letter may need those that come before it in a drawn order, so there's no cycle.
pub fn random_needs(edit rng: random.Rng) -> NeedLists {
  var order = copy letters
  rng.shuffle(edit order)
  var lists = NeedLists()
  for i, name in order { lists[name] = order[..i].filter(_ => rng.below(4) == 0) }
  lists
}

// The model that a developer would have to write if there were no needs. Each component becomes a
// group of itself and its needs, after the model's own groups, so that those keep their paths.
pub fn written_out(model: Group, lists: NeedLists) -> Group {
  Group {
    at_least: model.at_least,
    groups: model.groups.map(inner => written_out(inner, lists))
      + model.components.map(name => with_its_needs(name, lists)),
  }
}

fn with_its_needs(name: Name, lists: NeedLists) -> Group {
  needed = lists.get(name) else return Group { components: [name] }
  Group { components: [name], groups: needed.map(need => with_its_needs(need, lists)) }
}

pub fn uses(group: Group, name: Name) -> Bool {
  group.components.has(name) or group.groups.any(inner => uses(inner, name))
}

// Each component that a pair of backups both use, with the path of their group.
pub fn plain_sharing(model: Group) -> List<(Name, Text)> {
  var found = List<(Name, Text)>(), waiting: List<(Text, Group)> = [("model", model)]
  while waiting.pop() is some((path, group)) {
    for i, inner in group.groups { waiting.push(("{path}.groups[{i}]", inner)) }
    members = group.components.map(name => Group { components: [name] }) + group.groups
    if group.at_least is none or group.at_least == members.size { continue }
    for name in letters {
      if members.count(member => uses(member, name)) >= 2 { found.push((name, path)) }
    }
  }

  found.sorted()
}

// None, some or all of the hosts.
pub fn random_hosts(edit rng: random.Rng, hosts: Size) -> List<Int> {
  var all = List.filled_by(hosts, i => Int(i))
  rng.shuffle(edit all)
  copy all[..rng.below(hosts + 1)]
}

// The availability of two tiers, in millionths of a percent. The figures are whole percentages.
pub fn two_tier_availability(tiers: TwoTiers, percents: Map<Name, Int>) -> Int {
  var in_outage = copy percents
  for i in tiers.powered { in_outage[Name("host{i}")] = 0 }
  power = percents.get("power") else 100
  total = two_tier_chance(tiers, percents)
    .mul_int(power)
    .add(two_tier_chance(tiers, in_outage).mul_int(100 - power))
  division =
    total.mul_int(100_000_000).div_rem_floor(Integer.from_int(100).pow(3 * tiers.hosts + 1))
  division?.quotient.to_int() else panic("a chance is at most 100%")
}

// Goes host by host, and keeps the chance of each pair of counts of working machines. The result is
// out of 100^(3 * hosts).
fn two_tier_chance(tiers: TwoTiers, percents: Map<Name, Int>) -> Integer {
  var chances = Map.of_pairs([((0, 0), Integer.from_int(1))])
  for i in 0..tiers.hosts {
    var next = Map<(Int, Int), Integer>()
    for up in 0..8 {
      (host, web, db) = (up & 1, (up >> 1) & 1, up >> 2)
      var odds = 1
      for (kind, is_up) in [("host", host), ("web", web), ("db", db)] {
        percent = percents.get(Name("{kind}{i}")) else panic("it has a figure")
        odds *= if is_up == 1 { percent } else { 100 - percent }
      }

      for (webs, dbs), chance in chances {
        edit total = next.get_or_insert((webs + host * web, dbs + host * db), Integer.from_int(0))
        total = total.add(chance.mul_int(odds))
      }
    }

    chances = next
  }

  var total = Integer.from_int(0)
  for (webs, dbs), chance in chances {
    if webs >= tiers.web.needed and dbs >= tiers.db.needed { total = total.add(chance) }
  }

  total
}

// Lists the members of each group in a random order, which doesn't change what the model means.
pub fn shuffle(edit group: Group, edit rng: random.Rng) {
  rng.shuffle(edit group.components)
  rng.shuffle(edit group.groups)
  for edit inner in group.groups { shuffle(edit inner, edit rng) }
}
