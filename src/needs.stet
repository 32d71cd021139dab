// Follows components' needs through the catalog.
import ./component { Catalog }
import ./name { Name }

pub spec fn listed_needs(catalog: Catalog, name: Text) -> [Name] {
  if catalog.row(name) is some(component) { component.needs } else { [] }
}

// Whether `name` needs `other`, directly or through a chain of any length.
pub spec fn relies_on(catalog: Catalog, name: Text, other: Text) -> Bool {
  any links: Int { has_chain(catalog, name, other, links) }
}

spec fn has_chain(catalog: Catalog, name: Text, other: Text, links: Int) -> Bool {
  links > 0 and any need in listed_needs(catalog, name) {
    need == other or has_chain(catalog, need, other, links - 1)
  }
}

// Everything that a component relies on, or none if that's more than `limit` components.
fn all_needs(catalog: Catalog, name: Text, limit: Int) -> Set<Name>? {
  claim if result is some(found) {
    every other: Name { found.has(other) == relies_on(catalog, name, other) }
  }

  var found = Set<Name>(), waiting: List<Text> = [name]
  while waiting.pop() is some(next) {
    for need in catalog.read(next, component => component.needs) else continue {
      if found.add(need) { waiting.push(need) }
    }

    if found.size > limit { return none }
  }

  found
}

pub fn needs_itself(catalog: Catalog, name: Text) -> Bool {
  claim result == relies_on(catalog, name, name)

  found = all_needs(catalog, name, Int.max_value()) else panic("no set is that large")
  found.any(need => need == name)
}
