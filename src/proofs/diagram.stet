part of diagram

spec fn rest_works(rest: Rest, named: [Name], down: [Name]) -> Bool {
  match rest {
    :settled(is_up) => is_up
    :open(group) => numbered_works(group, named, down)
  }
}

spec fn numbered_works(group: Numbered, named: [Name], down: [Name]) -> Bool {
  count_up(group.components, named, down)
      + group.groups.count(inner => numbered_works(inner, named, down))
    >= group.needed
}

spec fn count_up(components: [Size], named: [Name], down: [Name]) -> Int {
  components.count(at => at < named.size and not down.has(named[at]))
}

spec fn count_working(groups: [Numbered], named: [Name], down: [Name]) -> Int {
  groups.count(inner => numbered_works(inner, named, down))
}

// Whether `down_with_known` is like `down`, except that all of `known` work, or that none of them
// do.
spec fn is_with(down_with_known: [Name], down: [Name], known: [Name], is_up: Bool) -> Bool {
  every name: Name {
    down_with_known.has(name) == if known.has(name) { not is_up } else { down.has(name) }
  }
}

// Whether `is_known` says which of `named` are in `known`.
spec fn marks(is_known: [Bool], named: [Name], known: [Name]) -> Bool {
  is_known.size == named.size and every at, name in named { is_known[at] == known.has(name) }
}

// Like `is_with`, for just the components in `named`.
spec fn is_marked_with(
  down_with_known: [Name],
  down: [Name],
  named: [Name],
  is_known: [Bool],
  is_up: Bool,
) -> Bool {
  is_known.size == named.size and every at, name in named {
    down_with_known.has(name) == if is_known[at] { not is_up } else { down.has(name) }
  }
}

// Whether `after` is what's left of `before`, once it's known that all of `known` work, or that
// none of them do.
spec fn is_given(after: Rest, before: Rest, named: [Name], known: [Name], is_up: Bool) -> Bool {
  every down: [Name], down_with_known: [Name] {
    if is_with(down_with_known, down, known, is_up) {
      rest_works(after, named, down) == rest_works(before, named, down_with_known)
    }
  }
}

spec fn splits(
  forks: [Fork],
  rests: [Rest],
  below: [Rest],
  named: [Name],
  working: [Name],
  stopped: [Name],
) -> Bool {
  forks.size == rests.size and every i, fork in forks {
    fork.if_up < below.size
      and fork.if_down < below.size
      and is_given(below[fork.if_up], rests[i], named, working, true)
      and is_given(below[fork.if_down], rests[i], named, stopped, false)
  }
}

spec fn rest_chance(
  rest: Rest,
  named: [Name],
  needs: Needs,
  to_ask: [Name],
  figures: Figures,
  down: [Name],
) -> Int {
  if to_ask.size == 0 { return Int(rest_works(rest, named, needs.stopped(down))) }
  when_up = rest_chance(rest, named, needs, to_ask[1..], figures, down)
  when_down = rest_chance(rest, named, needs, to_ask[1..], figures, down + [to_ask[0]])
  mix(units_of(figures, to_ask[0]), when_up, when_down)
}

// The chance that the diagram gives to one fork of its top layer.
spec fn value(ends: [Bool], layers: [Layer], at: Int, figures: Figures) -> Int {
  if layers.size == 0 { return Int(ends.get(at) == true) }
  top = layers[layers.size - 1]
  fork = top.forks.get(at) else return 0
  when_up = value(ends, layers[..layers.size - 1], fork.if_up, figures)
  when_down = value(ends, layers[..layers.size - 1], fork.if_down, figures)
  mix(units_of(figures, top.component), when_up, when_down)
}

// Whether each fork of the top layer has the chance of its case.
spec fn decides(
  ends: [Bool],
  layers: [Layer],
  rests: [Rest],
  named: [Name],
  needs: Needs,
  to_ask: [Name],
) -> Bool {
  layers.size == to_ask.size and every i: Int, figures: Figures {
    if 0 <= i < rests.size {
      value(ends, layers, i, figures) == rest_chance(rests[i], named, needs, to_ask, figures, [])
    }
  }
}

pub spec fn Diagram.is_of(self, model: Group, needs: Needs, reached: [Name]) -> Bool {
  @layers.size == reached.size and every figures: Figures {
    value(@ends, @layers, 0, figures) == chance(model, needs, reached, figures, [])
  }
}

proof fn numbering_keeps_chance(
  rest: Rest,
  model: Group,
  named: [Name],
  needs: Needs,
  to_ask: [Name],
  figures: Figures,
  down: [Name],
) {
  require every outage: [Name] { rest_works(rest, named, outage) == works(model, outage) }
  require down.size + to_ask.size + needs.reliances.size <= 1 << 48
  claim rest_chance(rest, named, needs, to_ask, figures, down)
    == chance(model, needs, to_ask, figures, down)

  if to_ask.size > 0 {
    numbering_keeps_chance(rest, model, named, needs, to_ask[1..], figures, down)
    numbering_keeps_chance(rest, model, named, needs, to_ask[1..], figures, down + [to_ask[0]])
  }
}

proof fn same_chance(
  after: Rest,
  before: Rest,
  named: [Name],
  known: [Name],
  is_up: Bool,
  needs: Needs,
  to_ask: [Name],
  figures: Figures,
  down: [Name],
  down_with_known: [Name],
) {
  require is_given(after, before, named, known, is_up)
  require is_with(needs.stopped(down_with_known), needs.stopped(down), known, is_up)
  require if is_up {
    every name in known {
      every later in to_ask { not needs.ties(name, later) }
    }
  }

  // `every down: [Name]` only covers lists that fit in a machine.
  require max(down.size, down_with_known.size) + to_ask.size + needs.reliances.size <= 1 << 48
  claim rest_chance(after, named, needs, to_ask, figures, down)
    == rest_chance(before, named, needs, to_ask, figures, down_with_known)

  if to_ask.size > 0 {
    spec first = [to_ask[0]]
    same_chance(
      after,
      before,
      named,
      known,
      is_up,
      needs,
      to_ask[1..],
      figures,
      down,
      down_with_known,
    )
    same_chance(
      after,
      before,
      named,
      known,
      is_up,
      needs,
      to_ask[1..],
      figures,
      down + first,
      down_with_known + first,
    )
  }
}

proof fn decides_above(
  ends: [Bool],
  layers: [Layer],
  forks: List<Fork>,
  rests: [Rest],
  below: [Rest],
  named: [Name],
  needs: Needs,
  to_ask: [Name],
  working: [Name],
  stopped: [Name],
) {
  require to_ask.size > 0, to_ask.size + needs.reliances.size <= 1 << 48
  require every name: Name { stopped.has(name) == needs.ties(name, to_ask[0]) }
  require every name in working {
    every later in to_ask[1..] { not needs.ties(name, later) }
  }

  require splits(forks, rests, below, named, working, stopped),
    decides(ends, layers, below, named, needs, to_ask[1..])
  claim decides(ends, layers + [Layer { component: to_ask[0], forks }], rests, named, needs, to_ask)

  spec above = layers + [Layer { component: to_ask[0], forks }]
  prove every i: Int, figures: Figures {
    if 0 <= i < rests.size {
      value(ends, above, i, figures) == rest_chance(rests[i], named, needs, to_ask, figures, [])
    }
  } by {
    same_chance(
      below[forks[i].if_up],
      rests[i],
      named,
      working,
      true,
      needs,
      to_ask[1..],
      figures,
      [],
      [],
    )
    same_chance(
      below[forks[i].if_down],
      rests[i],
      named,
      stopped,
      false,
      needs,
      to_ask[1..],
      figures,
      [],
      [to_ask[0]],
    )
  }
}

// The order in which the components are asked about doesn't change a model's chance.
proof fn any_order(
  model: Group,
  needs: Needs,
  to_ask: [Name],
  other_order: [Name],
  figures: Figures,
  down: [Name],
) {
  require is_permutation(to_ask, other_order)
  claim chance(model, needs, to_ask, figures, down)
    == chance(model, needs, other_order, figures, down)

  if to_ask.size > 0 and other_order.find(to_ask[0]) is some(at) {
    ask_first(model, needs, other_order, at, figures, down)
    any_order(model, needs, to_ask[1..], without(other_order, at), figures, down)
    any_order(model, needs, to_ask[1..], without(other_order, at), figures, down + [to_ask[0]])
  }
}

spec fn without(to_ask: [Name], at: Int) -> [Name] { to_ask[..at] + to_ask[at + 1..] }

// Any one of the components can be asked about first.
proof fn ask_first(
  model: Group,
  needs: Needs,
  to_ask: [Name],
  at: Int,
  figures: Figures,
  down: [Name],
) {
  require 0 <= at < to_ask.size
  claim chance(model, needs, to_ask, figures, down) == mix(
    units_of(figures, to_ask[at]),
    chance(model, needs, without(to_ask, at), figures, down),
    chance(model, needs, without(to_ask, at), figures, down + [to_ask[at]]),
  )

  if at > 0 {
    spec first = to_ask[0]
    spec moved = to_ask[at]
    spec rest = without(to_ask[1..], at - 1)
    ask_first(model, needs, to_ask[1..], at - 1, figures, down)
    ask_first(model, needs, to_ask[1..], at - 1, figures, down + [first])
    same_outage_same_chance(
      model,
      needs,
      rest,
      figures,
      down + [first] + [moved],
      down + [moved] + [first],
    )
    mixes_commute(
      units_of(figures, first),
      units_of(figures, moved),
      chance(model, needs, rest, figures, down),
      chance(model, needs, rest, figures, down + [moved]),
      chance(model, needs, rest, figures, down + [first]),
      chance(model, needs, rest, figures, down + [first] + [moved]),
    )
  }
}

proof fn mixes_commute(a: Int, b: Int, both_up: Int, b_down: Int, a_down: Int, both_down: Int) {
  claim mix(a, mix(b, both_up, b_down), mix(b, a_down, both_down))
    == mix(b, mix(a, both_up, a_down), mix(a, b_down, both_down))
}

proof fn same_outage_same_chance(
  model: Group,
  needs: Needs,
  to_ask: [Name],
  figures: Figures,
  down: [Name],
  also_down: [Name],
) {
  require every name: Name { down.has(name) == also_down.has(name) }
  claim chance(model, needs, to_ask, figures, down)
    == chance(model, needs, to_ask, figures, also_down)

  if to_ask.size == 0 {
    same_outage_same_result(model, needs.stopped(down), needs.stopped(also_down))
  } else {
    same_outage_same_chance(model, needs, to_ask[1..], figures, down, also_down)
    same_outage_same_chance(
      model,
      needs,
      to_ask[1..],
      figures,
      down + [to_ask[0]],
      also_down + [to_ask[0]],
    )
  }
}
