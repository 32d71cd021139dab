fn numbered(prefix: Str, count: Size) -> List<Name> {
  List.filled_by(count, i => Name("{prefix}{i}"))
}

fn nested(depth: Int) -> Group {
  if depth == 1 { Group { components: ["a"] } } else { Group { groups: [nested(depth - 1)] } }
}

fn fits(model: Group) -> Bool {
  _ = Design(model) catch e {
    expect e.client_code() == "model_too_large"
    return false
  }

  true
}

test "a model may reach each limit, and not pass it" {
  expect fits(Group { at_least: 16, components: numbered("c", 32) })
  expect not fits(Group { components: numbered("c", 33) })
  expect fits(Group { components: List.filled(200, Name("a")) })
  expect not fits(Group { components: List.filled(201, Name("a")) })
  expect fits(nested(16)) and not fits(nested(17))
}

// Each set of feeds that's down leaves a different choice of racks, so no cases merge.
fn tangle(count: Size) -> Group {
  (feeds, racks) = (numbered("feed", count), numbered("rack", count))
  pairs = List.filled_by(count, i => Group { components: [feeds[i], racks[i]] })
  Group { groups: [Group { at_least: 1, components: feeds }, Group { at_least: 1, groups: pairs }] }
}

test "a model is refused if its diagram would be too large" {
  expect fits(tangle(9)) and not fits(tangle(16))
}

test "eight tiers across three zones fit, with each zone's power and network shared" {
  tiers = List.filled_by(8, tier => {
    replicas = List.filled_by(3, zone => Group {
      components: [Name("power{zone}"), Name("net{zone}"), Name("tier{tier}-{zone}")],
    })

    Group { at_least: 2, groups: replicas }
  })

  expect fits(Group { components: ["dns", "balancer"], groups: tiers })
}
