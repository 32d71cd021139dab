// Follows components' needs through the catalog.
import ./component { Catalog }
import ./name { Name }

pub spec fn listed_needs(catalog: Catalog, name: Text) -> [Name] {
  if catalog.row(name) is some(component) { component.needs } else { [] }
}

// Whether `name` needs `other`, directly or through a chain of any length.
pub spec fn relies_on(catalog: Catalog, name: Text, other: Text) -> Bool {
  any links: Int { has_chain(catalog, name, other, links) }
}

spec fn has_chain(catalog: Catalog, name: Text, other: Text, links: Int) -> Bool {
  links > 0 and any need in listed_needs(catalog, name) {
    need == other or has_chain(catalog, need, other, links - 1)
  }
}

// Everything that a component relies on, or none if that's more than `limit` components.
fn all_needs(catalog: Catalog, name: Text, limit: Int) -> Set<Name>? {
  claim if result is some(found) {
    every other: Name { found.has(other) == relies_on(catalog, name, other) }
  }

  var found = Set<Name>(), waiting: List<Text> = [name]
  while waiting.pop() is some(next) {
    for need in catalog.read(next, component => component.needs) else continue {
      if found.add(need) { waiting.push(need) }
    }

    if found.size > limit { return none }
  }

  found
}

pub fn needs_itself(catalog: Catalog, name: Text) -> Bool {
  claim result == relies_on(catalog, name, name)

  found = all_needs(catalog, name, Int.max_value()) else panic("no set is that large")
  found.any(need => need == name)
}

// `on` is all that a component relies on, in order of name.
pub data Reliance { component: Name, on: List<Name> }

// What a model's components relied on at one moment. Those that needed nothing are left out.
pub data Needs { reliances: List<Reliance> = [] }

// Whether `name` works only while `other` is up.
pub spec fn Needs.ties(self, name: Name, other: Name) -> Bool {
  name == other
    or any reliance in @reliances { reliance.component == name and reliance.on.has(other) }
}

// The components that don't work, while just those in `down` have failed by themselves.
pub spec fn Needs.stopped(self, down: [Name]) -> [Name] {
  claim every name: Name {
    result.has(name) == any failed in down { @ties(name, failed) }
  }

  claim result.size <= down.size + @reliances.size

  down + @reliances
    .filter(reliance => down.any(failed => reliance.on.has(failed)))
    .map(reliance => reliance.component)
}

// Whether these say what the catalog does about `name`.
pub spec fn Needs.is_current_for(self, name: Name, catalog: Catalog) -> Bool {
  every other: Name {
    @ties(name, other) == (name == other or relies_on(catalog, name, other))
  }
}

// Returns none if one of `names` relies on more than `limit` components.
pub fn Needs.read(names: [Name], catalog: Catalog, limit: Int) -> Needs? {
  claim if result is some(needs) {
    every name in names { needs.is_current_for(name, catalog) }
  }

  var reliances = List<Reliance>()
  for component in names {
    found = try all_needs(catalog, component, limit)
    if not found.is_empty() {
      reliances.push(Reliance { component, on: found.keys().sorted() })
    }
  }

  Needs { reliances }
}

pub fn Needs.is_empty(self) -> Bool { @reliances.is_empty() }

pub fn Needs.stopped_by(self, failed: Name) -> List<Name> {
  claim every name: Name { result.has(name) == @ties(name, failed) }

  var stopped: List<Name> = [failed]
  for reliance in @reliances {
    if reliance.on.has(failed) { stopped.push(reliance.component) }
  }

  stopped
}

// `names`, and then the rest of what they rely on, in order of name.
pub fn Needs.reach(self, names: [Name]) -> List<Name> {
  claim every other: Name {
    result.has(other) == any name in names { @ties(name, other) }
  }

  claim names.is_prefix_of(result)
  claim if are_distinct(names) { are_distinct(result) }

  var rest = List<Name>()
  for reliance in @reliances {
    if not names.has(reliance.component) { continue }
    for other in reliance.on {
      if not names.has(other) { rest.push_unique(other) }
    }
  }

  names + rest.sorted()
}

pub spec fn are_distinct(names: [Name]) -> Bool {
  every i, name in names { not names[..i].has(name) }
}
