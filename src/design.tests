import random
import ./percent { Places }
import ./plain {
  Naming, NeedLists, powered_tiers, random_hosts, shuffle, two_bare_tiers, two_tier_availability,
  two_tiers,
}
import ./scenes { needs_of }

fn numbered(prefix: Str, count: Size) -> List<Name> {
  List.filled_by(count, i => Name("{prefix}{i}"))
}

fn nested(depth: Int) -> Group {
  if depth == 1 { Group { components: ["a"] } } else { Group { groups: [nested(depth - 1)] } }
}

fn fits(model: Group, lists: NeedLists = NeedLists()) -> Bool {
  _ = Design(model, needs_of(model, lists)) catch e {
    expect e.client_code() == "model_too_large"
    return false
  }

  true
}

test "a model may reach each limit, and not pass it" {
  expect fits(Group { at_least: 16, components: numbered("c", 32) })
  expect not fits(Group { components: numbered("c", 33) })
  expect fits(Group { components: List.filled(200, Name("a")) })
  expect not fits(Group { components: List.filled(201, Name("a")) })
  expect fits(nested(16)) and not fits(nested(17))
}

// Each of these components needs the next.
fn chain(names: [Name]) -> NeedLists {
  Map.of_pairs(List.filled_by(names.size - 1, i => (names[i], copy names[i + 1..i + 2])))
}

test "the limit of 32 counts what a model reaches, and those of 200 and 16 only what's written" {
  for model in [nested(16), Group { at_least: 100, components: List.filled(200, Name("a")) }] {
    expect fits(model, chain([Name("a")] + numbered("c", 31)))
    expect not fits(model, chain([Name("a")] + numbered("c", 32)))
  }
}

// Each set of feeds that's down leaves a different choice of racks, so no cases merge if the feeds
// are asked about first.
fn tangle(count: Size) -> Group {
  (feeds, racks) = (numbered("feed", count), numbered("rack", count))
  pairs = List.filled_by(count, i => Group { components: [feeds[i], racks[i]] })
  Group { groups: [Group { at_least: 1, components: feeds }, Group { at_least: 1, groups: pairs }] }
}

// Each feed is paired with four racks, so asking about them group by group doesn't help.
fn mesh(count: Size) -> Group {
  (feeds, racks) = (numbered("feed", count), numbered("rack", count))
  pairs = [0, 1, 3, 7].flat_map(offset => {
    List.filled_by(count, i => Group { components: [feeds[i], racks[(i + offset) % count]] })
  })

  Group { at_least: count, groups: pairs }
}

test "a model is refused if its diagram would be too large in every order" {
  expect fits(tangle(9)) and fits(tangle(16))
  expect fits(mesh(5)) and not fits(mesh(16))
}

test "a model that fits only if ties go to the first group still fits" {
  members = "lo iuq sji sdg emp cn np np sqk qaj hed kha lrt oin gb ftp aet".words()
    .map(word => Group { components: word.char_list().map(letter => Name("{letter}")) })
  expect fits(Group { at_least: 6, groups: members })
}

test "eight tiers across three zones fit, with each zone's power and network shared" {
  tiers = List.filled_by(8, tier => {
    replicas = List.filled_by(3, zone => Group {
      components: [Name("power{zone}"), Name("net{zone}"), Name("tier{tier}-{zone}")],
    })

    Group { at_least: 2, groups: replicas }
  })

  expect fits(Group { components: ["dns", "balancer"], groups: tiers })
}

// Lists the model in a drawn order, and weighs it on drawn figures.
fn expect_two_tiers_fit(hosts: Size, web_needed: Int, db_needed: Int, edit rng: random.Rng) {
  var model = two_tiers(hosts, web_needed, db_needed), percents = Map<Name, Int>()
  for name in model.names() { percents[name] = 50 + rng.below(51) }

  // A perfect power feed leaves the availability as it is.
  if rng.below(2) == 0 {
    model.components.push("power")
    percents["power"] = 100
  }

  shuffle(edit model, edit rng)
  figures = Map.of_pairs(percents.map((name, percent) => (name, Percent(Places(percent)))))
  expected = two_tier_availability(hosts, web_needed, db_needed, percents)
  expect Design(model).diagram.availability(figures).units == expected

  // It's the same if each machine lists its host, whether or not the model names the hosts too.
  var bare = two_bare_tiers(hosts, web_needed, db_needed), lists = NeedLists()
  for i in 0..hosts {
    for kind in ["web", "db"] { lists[Name("{kind}{i}")] = [Name("host{i}")] }
    if percents.has("power") and rng.below(2) == 0 { lists[Name("host{i}")] = ["power"] }
  }

  shuffle(edit bare, edit rng)
  for written in [bare, model] {
    expect Design(written, needs_of(written, lists)).diagram.availability(figures).units == expected
  }
}

test "two tiers on ten hosts fit and are exact, however many machines each needs" {
  set_time_limit(2m)
  var rng = random.new(0)
  for web_needed in 1..=10 {
    for db_needed in 1..=10 { expect_two_tiers_fit(10, web_needed, db_needed, edit rng) }
  }
}

test "two tiers on up to ten hosts fit and are exact, in any order" (seed: u32) {
  set_time_limit(2m)
  var rng = random.new(seed)
  hosts = 1 + rng.below(10)
  (web_needed, db_needed) = (1 + rng.below(hosts), 1 + rng.below(hosts))
  expect_two_tiers_fit(hosts, web_needed, db_needed, edit rng)
}

test "two tiers fit and are exact, however they name their hosts and whichever need power" (
  seed: u32,
) {
  set_time_limit(2m)
  var rng = random.new(seed)
  hosts = if rng.below(2) == 0 { 10 } else { 1 + rng.below(10) }
  web = (Naming.all[rng.below(Naming.all.size)], 1 + rng.below(hosts))
  db = (Naming.all[rng.below(Naming.all.size)], 1 + rng.below(hosts))
  powered = random_hosts(edit rng, hosts)
  var (model, lists) = powered_tiers(hosts, web, db, powered)
  shuffle(edit model, edit rng)

  var percents = Map<Name, Int>()
  for name in model.reach(needs_of(model, lists)) { percents[name] = 50 + rng.below(51) }
  figures = Map.of_pairs(percents.map((name, percent) => (name, Percent(Places(percent)))))
  expected = two_tier_availability(hosts, web.1, db.1, percents, powered)
  for _ in 0..2 {
    expect fits(model) and fits(model, lists)
    expect Design(model, needs_of(model, lists)).diagram.availability(figures).units == expected
    model.groups.reverse()
  }
}

test "named and listed tiers on eight to ten powered hosts fit, however many machines each needs" {
  set_time_limit(2m)
  hosts = each(8, 9, 10)
  (first, second) = (each(Naming.named, Naming.listed), each(Naming.named, Naming.listed))
  powered = if each(true, false) { List.filled_by(hosts, i => Int(i)) } else { [1, 4, 5, 7] }
  for first_needed in 1..=hosts {
    for second_needed in 1..=hosts {
      (model, lists) = powered_tiers(hosts, (first, first_needed), (second, second_needed), powered)
      expect fits(model, lists)
    }
  }
}

test "a tier that writes out its hosts' power fits after one that doesn't" {
  powered = [0, 1, 2, 3, 4, 5, 6, 7, 9]
  var (model, _) = powered_tiers(10, (:nested, 6), (:named, 3), powered)
  var rng = random.new(each(0..20))
  shuffle(edit model, edit rng)
  expect fits(model)
}
