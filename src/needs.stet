// Follows components' needs through the catalog.
import ./component { Catalog }
import ./name { Name }

part proofs/needs

pub spec fn listed_needs(catalog: Catalog, name: Text) -> [Name] {
  if catalog.row(name) is some(component) { component.needs } else { [] }
}

// Whether `name` needs `other`, directly or through a chain of any length.
pub spec fn relies_on(catalog: Catalog, name: Text, other: Text) -> Bool {
  any chain: Chain {
    chain.links > 0 and has_chain(catalog, name, other, chain.links)
  }
}

// An `any` over a plain Int would only cover 64 bits.
spec data Chain { links: Int }

spec fn has_chain(catalog: Catalog, start: Text, end: Text, links: Int) -> Bool {
  claim if result { links >= 0 }

  if links <= 0 { return links == 0 and start == end }
  any need in listed_needs(catalog, start) { has_chain(catalog, need, end, links - 1) }
}

pub spec fn has_no_cycle(catalog: Catalog) -> Bool {
  every name: Text { not relies_on(catalog, name, name) }
}

// Everything that a component relies on, or none if that's more than `limit` components.
fn all_needs(catalog: Catalog, name: Name, limit: Int) -> Set<Name>? {
  claim if result is some(found) {
    every other: Name { found.has(other) == relies_on(catalog, name, other) }
  }

  var found = Set<Name>(), waiting: List<Name> = [name]
  while not waiting.is_empty() {
    invariant every other: Name {
      if found.has(other) { relies_on(catalog, name, other) }
    }

    invariant every other in waiting { other == name or found.has(other) }
    invariant every other: Name {
      if other == name or found.has(other) {
        waiting.has(other) or has_needs_of(found, catalog, other)
      }
    }

    next = waiting.pop() else panic("it isn't empty")
    proof relies_on_next(catalog, name, next)
    new = needs_in(catalog, next).filter(need => not found.has(need))
    found.extend(new)
    waiting.extend(new)
    if found.size > limit { return none }
  }

  prove every other: Name, chain: Chain {
    if chain.links > 0 and has_chain(catalog, name, other, chain.links) { found.has(other) }
  } by {
    chain_stays_in(found, catalog, name, other, chain.links)
  }

  found
}

// A proposal's size is checked before its names are, so one may not be registered.
fn needs_in(catalog: Catalog, name: Name) -> List<Name> {
  claim result == listed_needs(catalog, name)

  catalog.read(name, component => component.needs) else []
}

pub fn needs_itself(catalog: Catalog, name: Name) -> Bool {
  claim result == relies_on(catalog, name, name)

  found = all_needs(catalog, name, Int.max_value()) else panic("no set is that large")
  found.has(name)
}

// `on` is all that a component relies on, in order of name.
pub data Reliance { component: Name, on: List<Name> }

// What a model's components relied on at one moment. Those that needed nothing are left out.
pub data Needs { reliances: List<Reliance> = [] }

// Whether `name` works only while `other` is up.
pub spec fn Needs.ties(self, name: Name, other: Name) -> Bool {
  name == other
    or any reliance in @reliances { reliance.component == name and reliance.on.has(other) }
}

// The components that don't work, while just those in `down` have failed by themselves.
pub spec fn Needs.stopped(self, down: [Name]) -> [Name] {
  claim every name: Name {
    result.has(name) == any failed in down { @ties(name, failed) }
  }

  claim result.size <= down.size + @reliances.size

  down + @reliances
    .filter(reliance => down.any(failed => reliance.on.has(failed)))
    .map(reliance => reliance.component)
}

// Whether these say what the catalog does about `name`.
pub spec fn Needs.is_current_for(self, name: Name, catalog: Catalog) -> Bool {
  every other: Name {
    @ties(name, other) == (name == other or relies_on(catalog, name, other))
  }
}

// Returns none if one of `names` relies on more than `limit` components.
pub fn Needs.read(names: [Name], catalog: Catalog, limit: Int) -> Needs? {
  claim if result is some(needs) {
    every name in names { needs.is_current_for(name, catalog) }
  }

  var reliances = List<Reliance>()
  for done, component in names {
    invariant every reliance in reliances {
      every other: Name {
        reliance.on.has(other) == relies_on(catalog, reliance.component, other)
      }
    }

    invariant every name in names[..done] {
      (any reliance in reliances { reliance.component == name })
        or every other: Name { not relies_on(catalog, name, other) }
    }

    found = try all_needs(catalog, component, limit)
    if not found.is_empty() {
      reliances.push(Reliance { component, on: found.keys().sorted() })
    }
  }

  Needs { reliances }
}

pub fn Needs.is_empty(self) -> Bool { @reliances.is_empty() }

pub fn Needs.stopped_by(self, failed: Name) -> List<Name> {
  claim every name: Name { result.has(name) == @ties(name, failed) }

  var stopped: List<Name> = [failed]
  for reliance in @reliances {
    if reliance.on.has(failed) { stopped.push(reliance.component) }
  }

  stopped
}

// `names`, and then the rest of what they rely on, in order of name.
pub fn Needs.reach(self, names: [Name]) -> List<Name> {
  claim every other: Name {
    result.has(other) == any name in names { @ties(name, other) }
  }

  claim names.is_prefix_of(result)
  claim if are_distinct(names) { are_distinct(result) }

  var rest = List<Name>()
  for done, reliance in @reliances {
    invariant are_distinct(rest)
    invariant every other: Name {
      rest.has(other)
        == (not names.has(other) and any earlier in @reliances[..done] {
          names.has(earlier.component) and earlier.on.has(other)
        })
    }

    if not names.has(reliance.component) { continue }
    spec before = rest
    for at, other in reliance.on {
      invariant are_distinct(rest)
      invariant every name: Name {
        rest.has(name)
          == (before.has(name) or (not names.has(name) and reliance.on[..at].has(name)))
      }

      if not names.has(other) { rest.push_unique(other) }
    }
  }

  names + rest.sorted()
}

pub spec fn are_distinct(names: [Name]) -> Bool {
  every i, name in names { not names[..i].has(name) }
}
