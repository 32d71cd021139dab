import random
import ./percent { Places }
import ./plain { NeedLists, random_hosts, shuffle, two_tier_availability }
import ./scenes { needs_of }
import /test/support/two_tiers { Naming, Tier, TwoTiers }

fn numbered(prefix: Str, count: Size) -> List<Name> {
  List.filled_by(count, i => Name("{prefix}{i}"))
}

fn nested(depth: Int) -> Group {
  if depth == 1 { Group { components: ["a"] } } else { Group { groups: [nested(depth - 1)] } }
}

fn fits(model: Group, lists: NeedLists = NeedLists()) -> Bool {
  _ = Design(model, needs_of(model, lists)) catch e {
    expect e.client_code() == "model_too_large"
    return false
  }

  true
}

test "a model may reach each limit, and not pass it" {
  expect fits(Group { at_least: 16, components: numbered("c", 32) })
  expect not fits(Group { components: numbered("c", 33) })
  expect fits(Group { components: List.filled(200, Name("a")) })
  expect not fits(Group { components: List.filled(201, Name("a")) })
  expect fits(nested(16)) and not fits(nested(17))
}

// Each of these components needs the next.
fn chain(names: [Name]) -> NeedLists {
  Map.of_pairs(List.filled_by(names.size - 1, i => (names[i], copy names[i + 1..i + 2])))
}

test "the limit of 32 counts what a model reaches, and those of 200 and 16 only what's written" {
  for model in [nested(16), Group { at_least: 100, components: List.filled(200, Name("a")) }] {
    expect fits(model, chain([Name("a")] + numbered("c", 31)))
    expect not fits(model, chain([Name("a")] + numbered("c", 32)))
  }
}

// Each set of feeds that's down leaves a different choice of racks, so no cases merge if the feeds
// are asked about first.
fn tangle(count: Size) -> Group {
  (feeds, racks) = (numbered("feed", count), numbered("rack", count))
  pairs = List.filled_by(count, i => Group { components: [feeds[i], racks[i]] })
  Group { groups: [Group { at_least: 1, components: feeds }, Group { at_least: 1, groups: pairs }] }
}

// Each feed is paired with four racks, so asking about them group by group doesn't help.
fn mesh(count: Size) -> Group {
  (feeds, racks) = (numbered("feed", count), numbered("rack", count))
  pairs = [0, 1, 3, 7].flat_map(offset => {
    List.filled_by(count, i => Group { components: [feeds[i], racks[(i + offset) % count]] })
  })

  Group { at_least: count, groups: pairs }
}

test "a model is refused if its diagram would be too large in every order" {
  expect fits(tangle(9)) and fits(tangle(16))
  expect fits(mesh(5)) and not fits(mesh(16))
}

test "a model that fits only if ties go to the first group still fits" {
  members = "lo iuq sji sdg emp cn np np sqk qaj hed kha lrt oin gb ftp aet".words()
    .map(word => Group { components: word.char_list().map(letter => Name("{letter}")) })
  expect fits(Group { at_least: 6, groups: members })
}

test "eight tiers across three zones fit, with each zone's power and network shared" {
  tiers = List.filled_by(8, tier => {
    replicas = List.filled_by(3, zone => Group {
      components: [Name("power{zone}"), Name("net{zone}"), Name("tier{tier}-{zone}")],
    })

    Group { at_least: 2, groups: replicas }
  })

  expect fits(Group { components: ["dns", "balancer"], groups: tiers })
}

// Two tiers on up to ten hosts always fit. There are too many to try them all, so each of the five
// tests below covers them from another side.

// A whole percentage for each component.
fn draw_percents(names: [Name], edit rng: random.Rng) -> Map<Name, Int> {
  var percents = Map<Name, Int>()
  for name in names { percents[name] = 50 + rng.below(51) }
  percents
}

// `model` is one way to write the tiers.
fn expect_exact(model: Group, tiers: TwoTiers, percents: Map<Name, Int>) {
  figures = Map.of_pairs(percents.map((name, percent) => (name, Percent(Places(percent)))))
  expect Design(model, needs_of(model, tiers.lists())).diagram.availability(figures).units
    == two_tier_availability(tiers, percents)
}

// Tries the tiers with their hosts named, listed, and both, in a drawn order and on drawn figures.
// Half of the time, a model that names its hosts also names a perfect power feed outright, and some
// of the hosts that are listed need it.
fn expect_exact_when_named_alike(
  hosts: Size,
  web_needed: Int,
  db_needed: Int,
  edit rng: random.Rng,
) {
  var tiers = TwoTiers { hosts, web: Tier { needed: web_needed }, db: Tier { needed: db_needed } }
  var named = tiers.model(), listed = tiers.with_naming(:listed).model()
  var percents = draw_percents(named.names(), edit rng)
  if rng.below(2) == 0 {
    named.components.push("power")
    percents["power"] = 100
  }

  shuffle(edit named, edit rng)
  expect_exact(named, tiers, percents)

  for i in 0..hosts {
    if percents.has("power") and rng.below(2) == 0 { tiers.powered.push(i) }
  }

  shuffle(edit listed, edit rng)
  expect_exact(listed, tiers.with_naming(:listed), percents)
  expect_exact(named, tiers.with_naming(:both), percents)
}

// This has every pair of counts on the most hosts, which drawing would seldom cover.
test "two tiers on ten hosts fit and are exact, however many machines each needs" {
  set_time_limit(2m)
  var rng = random.new(0)
  for web_needed in 1..=10 {
    for db_needed in 1..=10 {
      expect_exact_when_named_alike(10, web_needed, db_needed, edit rng)
    }
  }
}

// This adds fewer hosts, and new orders in each run.
test "two tiers on up to ten hosts fit and are exact, in any order" (seed: u32) {
  set_time_limit(2m)
  var rng = random.new(seed)
  hosts = 1 + rng.below(10)
  (web_needed, db_needed) = (1 + rng.below(hosts), 1 + rng.below(hosts))
  expect_exact_when_named_alike(hosts, web_needed, db_needed, edit rng)
}

fn draw_tier(hosts: Size, edit rng: random.Rng) -> Tier {
  Tier { naming: Naming.all[rng.below(Naming.all.size)], needed: 1 + rng.below(hosts) }
}

// This adds tiers that name their hosts differently, with either first, and power that can fail.
test "two tiers fit and are exact, however they name their hosts and whichever need power" (
  seed: u32,
) {
  set_time_limit(2m)
  var rng = random.new(seed)
  hosts = if rng.below(2) == 0 { 10 } else { 1 + rng.below(10) }
  (web, db) = (draw_tier(hosts, edit rng), draw_tier(hosts, edit rng))
  tiers = TwoTiers { hosts, web, db, powered: random_hosts(edit rng, hosts) }
  var model = tiers.model()
  shuffle(edit model, edit rng)

  percents = draw_percents(model.reach(needs_of(model, tiers.lists())), edit rng)
  for _ in 0..2 {
    expect fits(model) and fits(model, tiers.lists())
    expect_exact(model, tiers, percents)
    model.groups.reverse()
  }
}

// This has every pair of counts for the largest of those, since a poor order refuses only some.
test "named and listed tiers on eight to ten powered hosts fit, however many machines each needs" {
  set_time_limit(2m)
  hosts = each(8, 9, 10)
  (web_naming, db_naming) = (each(Naming.named, Naming.listed), each(Naming.named, Naming.listed))
  powered = if each(true, false) { List.filled_by(hosts, i => Int(i)) } else { [1, 4, 5, 7] }
  for web_needed in 1..=hosts {
    for db_needed in 1..=hosts {
      web = Tier { needed: web_needed, naming: web_naming }
      db = Tier { needed: db_needed, naming: db_naming }
      tiers = TwoTiers { hosts, web, db, powered }
      expect fits(tiers.model(), tiers.lists())
    }
  }
}

// This keeps a rare case that was once refused, in twenty orders.
test "a tier that writes out its hosts' power fits after one that doesn't" {
  var model = TwoTiers {
    hosts: 10,
    web: Tier { needed: 6, naming: :nested },
    db: Tier { needed: 3 },
    powered: [0, 1, 2, 3, 4, 5, 6, 7, 9],
  }.model()

  var rng = random.new(each(0..20))
  shuffle(edit model, edit rng)
  expect fits(model)
}
