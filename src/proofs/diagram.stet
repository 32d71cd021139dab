part of diagram

spec fn rest_works(rest: Rest, all: [Name], down: [Name]) -> Bool {
  match rest {
    :settled(is_up) => is_up
    :open(group) => numbered_works(group, all, down)
  }
}

spec fn numbered_works(group: Numbered, all: [Name], down: [Name]) -> Bool {
  count_up(group.components, all, down)
      + group.groups.count(inner => numbered_works(inner, all, down))
    >= group.needed
}

spec fn count_up(components: [Size], all: [Name], down: [Name]) -> Int {
  components.count(at => at < all.size and not down.has(all[at]))
}

spec fn count_working(groups: [Numbered], all: [Name], down: [Name]) -> Int {
  groups.count(inner => numbered_works(inner, all, down))
}

// Whether `all_down` is like `down`, except that all of `known` work, or that none of them do.
spec fn is_with(all_down: [Name], down: [Name], known: [Name], is_up: Bool) -> Bool {
  every name: Name {
    all_down.has(name) == if known.has(name) { not is_up } else { down.has(name) }
  }
}

// Whether `is_known` says which of `all` are in `known`.
spec fn marks(is_known: [Bool], all: [Name], known: [Name]) -> Bool {
  is_known.size == all.size and every at, name in all { is_known[at] == known.has(name) }
}

// Like `is_with`, for just the components in `all`.
spec fn is_marked_with(
  all_down: [Name],
  down: [Name],
  all: [Name],
  is_known: [Bool],
  is_up: Bool,
) -> Bool {
  is_known.size == all.size and every at, name in all {
    all_down.has(name) == if is_known[at] { not is_up } else { down.has(name) }
  }
}

// Whether `after` is what's left of `before`, once it's known that all of `known` work, or that
// none of them do.
spec fn is_given(after: Rest, before: Rest, all: [Name], known: [Name], is_up: Bool) -> Bool {
  every down: [Name], all_down: [Name] {
    if is_with(all_down, down, known, is_up) {
      rest_works(after, all, down) == rest_works(before, all, all_down)
    }
  }
}

spec fn splits(
  forks: [Fork],
  rests: [Rest],
  below: [Rest],
  all: [Name],
  working: [Name],
  stopped: [Name],
) -> Bool {
  forks.size == rests.size and every i, fork in forks {
    fork.if_up < below.size
      and fork.if_down < below.size
      and is_given(below[fork.if_up], rests[i], all, working, true)
      and is_given(below[fork.if_down], rests[i], all, stopped, false)
  }
}

spec fn rest_chance(
  rest: Rest,
  all: [Name],
  needs: Needs,
  names: [Name],
  figures: Figures,
  down: [Name],
) -> Int {
  if names.size == 0 { return Int(rest_works(rest, all, needs.stopped(down))) }
  when_up = rest_chance(rest, all, needs, names[1..], figures, down)
  when_down = rest_chance(rest, all, needs, names[1..], figures, down + [names[0]])
  mix(units_of(figures, names[0]), when_up, when_down)
}

// The chance that the diagram gives to one fork of its top layer.
spec fn value(ends: [Bool], layers: [Layer], at: Int, figures: Figures) -> Int {
  if layers.size == 0 { return Int(ends.get(at) == true) }
  top = layers[layers.size - 1]
  fork = top.forks.get(at) else return 0
  when_up = value(ends, layers[..layers.size - 1], fork.if_up, figures)
  when_down = value(ends, layers[..layers.size - 1], fork.if_down, figures)
  mix(units_of(figures, top.component), when_up, when_down)
}

// Whether each fork of the top layer has the chance of its case.
spec fn decides(
  ends: [Bool],
  layers: [Layer],
  rests: [Rest],
  all: [Name],
  needs: Needs,
  names: [Name],
) -> Bool {
  layers.size == names.size and every i: Int, figures: Figures {
    if 0 <= i < rests.size {
      value(ends, layers, i, figures) == rest_chance(rests[i], all, needs, names, figures, [])
    }
  }
}

pub spec fn Diagram.is_of(self, model: Group, needs: Needs, names: [Name]) -> Bool {
  @layers.size == names.size and every figures: Figures {
    value(@ends, @layers, 0, figures) == chance(model, needs, names, figures, [])
  }
}

proof fn numbering_keeps_chance(
  rest: Rest,
  model: Group,
  all: [Name],
  needs: Needs,
  names: [Name],
  figures: Figures,
  down: [Name],
) {
  require every outage: [Name] { rest_works(rest, all, outage) == works(model, outage) }
  require down.size + names.size + needs.reliances.size <= 1 << 48
  claim rest_chance(rest, all, needs, names, figures, down)
    == chance(model, needs, names, figures, down)

  if names.size > 0 {
    numbering_keeps_chance(rest, model, all, needs, names[1..], figures, down)
    numbering_keeps_chance(rest, model, all, needs, names[1..], figures, down + [names[0]])
  }
}

proof fn same_chance(
  after: Rest,
  before: Rest,
  all: [Name],
  known: [Name],
  is_up: Bool,
  needs: Needs,
  names: [Name],
  figures: Figures,
  down: [Name],
  all_down: [Name],
) {
  require is_given(after, before, all, known, is_up)
  require is_with(needs.stopped(all_down), needs.stopped(down), known, is_up)
  require if is_up {
    every name in known {
      every later in names { not needs.ties(name, later) }
    }
  }

  // `every down: [Name]` only covers lists that fit in a machine.
  require max(down.size, all_down.size) + names.size + needs.reliances.size <= 1 << 48
  claim rest_chance(after, all, needs, names, figures, down)
    == rest_chance(before, all, needs, names, figures, all_down)

  if names.size > 0 {
    spec first = [names[0]]
    same_chance(after, before, all, known, is_up, needs, names[1..], figures, down, all_down)
    same_chance(
      after,
      before,
      all,
      known,
      is_up,
      needs,
      names[1..],
      figures,
      down + first,
      all_down + first,
    )
  }
}

proof fn decides_above(
  ends: [Bool],
  layers: [Layer],
  forks: List<Fork>,
  rests: [Rest],
  below: [Rest],
  all: [Name],
  needs: Needs,
  names: [Name],
  working: [Name],
  stopped: [Name],
) {
  require names.size > 0, names.size + needs.reliances.size <= 1 << 48
  require every name: Name { stopped.has(name) == needs.ties(name, names[0]) }
  require every name in working {
    every later in names[1..] { not needs.ties(name, later) }
  }

  require splits(forks, rests, below, all, working, stopped),
    decides(ends, layers, below, all, needs, names[1..])
  claim decides(ends, layers + [Layer { component: names[0], forks }], rests, all, needs, names)

  spec above = layers + [Layer { component: names[0], forks }]
  prove every i: Int, figures: Figures {
    if 0 <= i < rests.size {
      value(ends, above, i, figures) == rest_chance(rests[i], all, needs, names, figures, [])
    }
  } by {
    same_chance(
      below[forks[i].if_up],
      rests[i],
      all,
      working,
      true,
      needs,
      names[1..],
      figures,
      [],
      [],
    )
    same_chance(
      below[forks[i].if_down],
      rests[i],
      all,
      stopped,
      false,
      needs,
      names[1..],
      figures,
      [],
      [names[0]],
    )
  }
}

// The order in which the components are asked about doesn't change a model's chance.
proof fn any_order(
  model: Group,
  needs: Needs,
  names: [Name],
  others: [Name],
  figures: Figures,
  down: [Name],
) {
  require is_permutation(names, others)
  claim chance(model, needs, names, figures, down) == chance(model, needs, others, figures, down)

  if names.size > 0 and others.find(names[0]) is some(at) {
    ask_first(model, needs, others, at, figures, down)
    any_order(model, needs, names[1..], without(others, at), figures, down)
    any_order(model, needs, names[1..], without(others, at), figures, down + [names[0]])
  }
}

spec fn without(names: [Name], at: Int) -> [Name] { names[..at] + names[at + 1..] }

// Any one of the components can be asked about first.
proof fn ask_first(
  model: Group,
  needs: Needs,
  names: [Name],
  at: Int,
  figures: Figures,
  down: [Name],
) {
  require 0 <= at < names.size
  claim chance(model, needs, names, figures, down) == mix(
    units_of(figures, names[at]),
    chance(model, needs, without(names, at), figures, down),
    chance(model, needs, without(names, at), figures, down + [names[at]]),
  )

  if at > 0 {
    spec first = names[0]
    spec moved = names[at]
    spec rest = without(names[1..], at - 1)
    ask_first(model, needs, names[1..], at - 1, figures, down)
    ask_first(model, needs, names[1..], at - 1, figures, down + [first])
    same_outage_same_chance(
      model,
      needs,
      rest,
      figures,
      down + [first] + [moved],
      down + [moved] + [first],
    )
    mixes_commute(
      units_of(figures, first),
      units_of(figures, moved),
      chance(model, needs, rest, figures, down),
      chance(model, needs, rest, figures, down + [moved]),
      chance(model, needs, rest, figures, down + [first]),
      chance(model, needs, rest, figures, down + [first] + [moved]),
    )
  }
}

proof fn mixes_commute(a: Int, b: Int, both_up: Int, b_down: Int, a_down: Int, both_down: Int) {
  claim mix(a, mix(b, both_up, b_down), mix(b, a_down, both_down))
    == mix(b, mix(a, both_up, a_down), mix(a, b_down, both_down))
}

proof fn same_outage_same_chance(
  model: Group,
  needs: Needs,
  names: [Name],
  figures: Figures,
  down: [Name],
  also_down: [Name],
) {
  require every name: Name { down.has(name) == also_down.has(name) }
  claim chance(model, needs, names, figures, down)
    == chance(model, needs, names, figures, also_down)

  if names.size == 0 {
    same_outage_same_result(model, needs.stopped(down), needs.stopped(also_down))
  } else {
    same_outage_same_chance(model, needs, names[1..], figures, down, also_down)
    same_outage_same_chance(
      model,
      needs,
      names[1..],
      figures,
      down + [names[0]],
      also_down + [names[0]],
    )
  }
}
