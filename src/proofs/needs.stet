part of needs

proof fn chains_join(
  catalog: Catalog,
  start: Text,
  middle: Text,
  end: Text,
  first: Int,
  second: Int,
) {
  require has_chain(catalog, start, middle, first), has_chain(catalog, middle, end, second)
  claim has_chain(catalog, start, end, first + second)
  decreases first

  if first > 0 {
    prove every need in listed_needs(catalog, start) {
      if has_chain(catalog, need, middle, first - 1) {
        has_chain(catalog, need, end, first + second - 1)
      }
    } by {
      chains_join(catalog, need, middle, end, first - 1, second)
    }
  }
}

proof fn chain_grows(catalog: Catalog, start: Text, end: Text, need: Name, links: Int) {
  require has_chain(catalog, start, end, links), listed_needs(catalog, end).has(need)
  claim has_chain(catalog, start, need, links + 1)

  chains_join(catalog, start, end, need, links, 1)
}

proof fn relies_on_next(catalog: Catalog, name: Text, next: Text) {
  require next == name or relies_on(catalog, name, next)
  claim every need in listed_needs(catalog, next) { relies_on(catalog, name, need) }

  prove every chain: Chain, need: Name {
    if has_chain(catalog, name, next, chain.links) and listed_needs(catalog, next).has(need) {
      relies_on(catalog, name, need)
    }
  } by {
    chain_grows(catalog, name, next, need, chain.links)
  }
}

spec fn has_needs_of(found: Set<Name>, catalog: Catalog, name: Text) -> Bool {
  every need in listed_needs(catalog, name) { found.has(need) }
}

// No chain leaves a set that has all of its members' needs.
proof fn chain_stays_in(found: Set<Name>, catalog: Catalog, start: Text, end: Name, links: Int) {
  require every name: Name {
    if found.has(name) { has_needs_of(found, catalog, name) }
  }

  require has_needs_of(found, catalog, start), links > 0, has_chain(catalog, start, end, links)
  claim found.has(end)
  decreases links

  prove every need in listed_needs(catalog, start) {
    if links > 1 and has_chain(catalog, need, end, links - 1) { found.has(end) }
  } by {
    chain_stays_in(found, catalog, need, end, links - 1)
  }
}

// Whether `name` and everything that it relied on have the same needs as they had.
pub spec fn has_same_needs_below(before: Catalog, after: Catalog, name: Name) -> Bool {
  every other: Name {
    if other == name or relies_on(before, name, other) {
      listed_needs(after, other) == listed_needs(before, other)
    }
  }
}

proof fn same_chains(
  before: Catalog,
  after: Catalog,
  name: Name,
  start: Name,
  end: Name,
  links: Int,
) {
  require has_same_needs_below(before, after, name), start == name or relies_on(before, name, start)
  claim has_chain(after, start, end, links) == has_chain(before, start, end, links)
  decreases links

  if links > 0 {
    relies_on_next(before, name, start)
    prove every need in listed_needs(before, start) {
      has_chain(after, need, end, links - 1) == has_chain(before, need, end, links - 1)
    } by {
      same_chains(before, after, name, need, end, links - 1)
    }
  }
}

pub proof fn only_needs_below_count(before: Catalog, after: Catalog, name: Name) {
  require has_same_needs_below(before, after, name)
  claim every other: Name {
    relies_on(after, name, other) == relies_on(before, name, other)
  }

  prove every other: Name, chain: Chain {
    has_chain(after, name, other, chain.links) == has_chain(before, name, other, chain.links)
  } by {
    same_chains(before, after, name, name, other, chain.links)
  }
}

// Whether no component whose needs have changed relies on itself.
pub spec fn adds_no_cycle(before: Catalog, after: Catalog) -> Bool {
  every name: Text {
    listed_needs(after, name) == listed_needs(before, name) or not relies_on(after, name, name)
  }
}

// So each part of a cycle was there before.
proof fn was_a_chain(
  before: Catalog,
  after: Catalog,
  start: Text,
  end: Text,
  links: Int,
  back: Int,
) {
  require adds_no_cycle(before, after)
  require has_chain(after, start, end, links), has_chain(after, end, start, back)
  claim has_chain(before, start, end, links)
  decreases links

  if links > 0 {
    chains_join(after, start, end, start, links, back)
    prove every need in listed_needs(after, start) {
      if has_chain(after, need, end, links - 1) { has_chain(before, need, end, links - 1) }
    } by {
      chain_grows(after, end, start, need, back)
      was_a_chain(before, after, need, end, links - 1, back + 1)
    }
  }
}

pub proof fn stays_free_of_cycles(before: Catalog, after: Catalog) {
  require adds_no_cycle(before, after)
  claim if has_no_cycle(before) { has_no_cycle(after) }

  prove every name: Text, chain: Chain {
    if has_chain(after, name, name, chain.links) { has_chain(before, name, name, chain.links) }
  } by {
    was_a_chain(before, after, name, name, chain.links, 0)
  }
}
