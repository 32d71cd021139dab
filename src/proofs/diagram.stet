part of diagram

spec fn rest_works(rest: Rest, down: [Name]) -> Bool {
  match rest {
    :settled(is_up) => is_up
    :open(group) => works(group, down)
  }
}

spec fn count_up(components: [Name], down: [Name]) -> Int {
  components.count(name => not down.has(name))
}

spec fn count_working(groups: [Group], down: [Name]) -> Int {
  groups.count(inner => works(inner, down))
}

// Whether `after` agrees with `before` in every outage that has `known` up, or that has it down.
spec fn is_given(after: Rest, before: Rest, known: Name, is_up: Bool) -> Bool {
  every down: [Name] {
    if down.has(known) != is_up { rest_works(after, down) == rest_works(before, down) }
  }
}

spec fn splits(forks: [Fork], rests: [Rest], below: [Rest], component: Name) -> Bool {
  forks.size == rests.size and every i, fork in forks {
    fork.if_up < below.size
      and fork.if_down < below.size
      and is_given(below[fork.if_up], rests[i], component, true)
      and is_given(below[fork.if_down], rests[i], component, false)
  }
}

spec fn rest_chance(rest: Rest, names: [Name], figures: Figures, down: [Name]) -> Int {
  claim if rest is :open(group) { result == chance(group, names, figures, down) }

  if names.size == 0 { return Int(rest_works(rest, down)) }
  when_up = rest_chance(rest, names[1..], figures, down)
  when_down = rest_chance(rest, names[1..], figures, down + [names[0]])
  mix(units_of(figures, names[0]), when_up, when_down)
}

// The chance that the diagram gives to one fork of its top layer.
spec fn value(ends: [Bool], layers: [Layer], at: Int, figures: Figures) -> Int {
  if layers.size == 0 { return Int(ends.get(at) == true) }
  top = layers[layers.size - 1]
  fork = top.forks.get(at) else return 0
  when_up = value(ends, layers[..layers.size - 1], fork.if_up, figures)
  when_down = value(ends, layers[..layers.size - 1], fork.if_down, figures)
  mix(units_of(figures, top.component), when_up, when_down)
}

// Whether each fork of the top layer has the chance of its case, whichever other components are
// down.
spec fn decides(ends: [Bool], layers: [Layer], rests: [Rest], names: [Name]) -> Bool {
  layers.size == names.size and every i: Int, figures: Figures, down: [Name] {
    if 0 <= i < rests.size and is_apart(names, down) {
      value(ends, layers, i, figures) == rest_chance(rests[i], names, figures, down)
    }
  }
}

// `every down: [Name]` only covers lists that fit in a machine, so this leaves room for the names.
spec fn is_apart(names: [Name], down: [Name]) -> Bool {
  down.size + names.size <= 1 << 48 and every name in names { not down.has(name) }
}

pub spec fn Diagram.is_of(self, model: Group, names: [Name]) -> Bool {
  @layers.size == names.size and every figures: Figures {
    value(@ends, @layers, 0, figures) == chance(model, names, figures, [])
  }
}

proof fn same_chance(
  after: Rest,
  before: Rest,
  known: Name,
  is_up: Bool,
  names: [Name],
  figures: Figures,
  down: [Name],
) {
  require is_given(after, before, known, is_up), not names.has(known), down.has(known) != is_up
  require down.size + names.size <= 1 << 48
  claim rest_chance(after, names, figures, down) == rest_chance(before, names, figures, down)

  if names.size > 0 {
    same_chance(after, before, known, is_up, names[1..], figures, down)
    same_chance(after, before, known, is_up, names[1..], figures, down + [names[0]])
  }
}

proof fn decides_above(
  ends: [Bool],
  layers: [Layer],
  forks: List<Fork>,
  rests: [Rest],
  below: [Rest],
  names: [Name],
) {
  require names.size > 0, not names[1..].has(names[0])
  require splits(forks, rests, below, names[0]), decides(ends, layers, below, names[1..])
  claim decides(ends, layers + [Layer { component: names[0], forks }], rests, names)

  spec above = layers + [Layer { component: names[0], forks }]
  prove every i: Int, figures: Figures, down: [Name] {
    if 0 <= i < rests.size and is_apart(names, down) {
      value(ends, above, i, figures) == rest_chance(rests[i], names, figures, down)
    }
  } by {
    same_chance(below[forks[i].if_up], rests[i], names[0], true, names[1..], figures, down)
    same_chance(
      below[forks[i].if_down],
      rests[i],
      names[0],
      false,
      names[1..],
      figures,
      down + [names[0]],
    )
    prove is_apart(names[1..], down) and is_apart(names[1..], down + [names[0]])
  }
}

// The order in which the components are asked about doesn't change a model's chance.
proof fn any_order(model: Group, names: [Name], others: [Name], figures: Figures, down: [Name]) {
  require is_permutation(names, others)
  claim chance(model, names, figures, down) == chance(model, others, figures, down)

  if names.size > 0 and others.find(names[0]) is some(at) {
    ask_first(model, others, at, figures, down)
    any_order(model, names[1..], without(others, at), figures, down)
    any_order(model, names[1..], without(others, at), figures, down + [names[0]])
  }
}

spec fn without(names: [Name], at: Int) -> [Name] { names[..at] + names[at + 1..] }

// Any one of the components can be asked about first.
proof fn ask_first(model: Group, names: [Name], at: Int, figures: Figures, down: [Name]) {
  require 0 <= at < names.size
  claim chance(model, names, figures, down) == mix(
    units_of(figures, names[at]),
    chance(model, without(names, at), figures, down),
    chance(model, without(names, at), figures, down + [names[at]]),
  )

  if at > 0 {
    spec first = names[0]
    spec moved = names[at]
    spec rest = without(names[1..], at - 1)
    ask_first(model, names[1..], at - 1, figures, down)
    ask_first(model, names[1..], at - 1, figures, down + [first])
    same_outage_same_chance(
      model,
      rest,
      figures,
      down + [first] + [moved],
      down + [moved] + [first],
    )
    mixes_commute(
      units_of(figures, first),
      units_of(figures, moved),
      chance(model, rest, figures, down),
      chance(model, rest, figures, down + [moved]),
      chance(model, rest, figures, down + [first]),
      chance(model, rest, figures, down + [first] + [moved]),
    )
  }
}

proof fn mixes_commute(a: Int, b: Int, both_up: Int, b_down: Int, a_down: Int, both_down: Int) {
  claim mix(a, mix(b, both_up, b_down), mix(b, a_down, both_down))
    == mix(b, mix(a, both_up, a_down), mix(a, b_down, both_down))
}

proof fn same_outage_same_chance(
  model: Group,
  names: [Name],
  figures: Figures,
  down: [Name],
  also_down: [Name],
) {
  require every name: Name { down.has(name) == also_down.has(name) }
  claim chance(model, names, figures, down) == chance(model, names, figures, also_down)

  if names.size == 0 {
    same_outage_same_result(model, down, also_down)
  } else {
    same_outage_same_chance(model, names[1..], figures, down, also_down)
    same_outage_same_chance(model, names[1..], figures, down + [names[0]], also_down + [names[0]])
  }
}

proof fn same_outage_same_result(group: Group, down: [Name], also_down: [Name]) {
  require every name: Name { down.has(name) == also_down.has(name) }
  claim works(group, down) == works(group, also_down)

  prove every inner in group.groups { works(inner, down) == works(inner, also_down) } by {
    same_outage_same_result(inner, down, also_down)
  }
}
