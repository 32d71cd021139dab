// A model says what a service depends on, as a tree of groups. A component may be named in several
// places, and is the same component in each.
import json { Json }
import ./name { Name }

// A group works while `at_least` of its components and groups do. Without that, it needs them all.
pub data Group is Json {
  at_least: Int? = none,
  components: List<Name> = [],
  groups: List<Group> = [],
}
  where components.size + groups.size >= 1, "needs a component or a group",
    if at_least is some(count) { 1 <= count <= components.size + groups.size },
    "needs at_least to be from 1 to its number of components and groups"

pub fn Group.size(self) -> Int { @components.size + @groups.size }

pub fn Group.needed(self) -> Int { @at_least else @size() }

// What a model means: whether it works while just the components in `down` have failed.
pub spec fn works(group: Group, down: [Name]) -> Bool {
  working = group.components.count(name => not down.has(name))
    + group.groups.count(inner => works(inner, down))
  working >= (group.at_least else (group.components.size + group.groups.size))
}

// How many components and groups the group has, at every level.
pub fn Group.total_size(self) -> Int { @size() + @groups.sum(inner => inner.total_size()) }

pub fn Group.depth(self) -> Int { 1 + (@groups.map(inner => inner.depth()).max() else 0) }

// Each component once, in the order that the model first names them.
pub fn Group.names(self) -> List<Name> {
  claim every name: Name { result.has(name) == depends_on(self, name) }
  claim every i, name in result { not result[..i].has(name) }

  var names = List<Name>()
  for name in @mentions() { names.push_unique(name) }
  names
}

// Each component, as often as the model names it.
fn Group.mentions(self) -> List<Name> {
  claim every name: Name { result.has(name) == depends_on(self, name) }

  var names = copy @components
  for index, inner in @groups {
    invariant every name: Name {
      names.has(name)
        == (@components.has(name) or any done in @groups[..index] { depends_on(done, name) })
    }

    names.append(inner.mentions())
  }

  names
}

pub spec fn depends_on(group: Group, name: Name) -> Bool {
  group.components.has(name) or group.groups.count(inner => depends_on(inner, name)) > 0
}

fn Group.survives(self, failed: Name) -> Bool {
  claim result == works(self, [failed])

  var working = @components.count(name => name != failed)
  for inner in @groups {
    if inner.survives(failed) { working += 1 }
  }

  working >= @needed()
}

// The single points of failure.
pub fn Group.weak_points(self) -> List<Name> {
  claim every name: Name { result.has(name) == not works(self, [name]) }

  prove every name: Name { depends_on(self, name) or works(self, [name]) } by {
    survives_others(self, name)
  }

  @names().filter(name => not @survives(name))
}

proof fn survives_others(group: Group, name: Name) {
  claim depends_on(group, name) or works(group, [name])

  prove every inner in group.groups { depends_on(inner, name) or works(inner, [name]) } by {
    survives_others(inner, name)
  }
}

// A component that several members of one group use, though they're meant to back each other up.
// `group` is that group's path in the model.
pub data Sharing is Json { component: Name, group: Text }

pub fn Group.sharing(self, path: Str = "model") -> List<Sharing> {
  var found = List<Sharing>()
  if @needed() < @size() {
    used = @components + @groups.flat_map(inner => inner.names())
    for component in @names() {
      if used.count(name => name == component) > 1 {
        found.push(Sharing { component, group: path })
      }
    }
  }

  for index, inner in @groups { found.append(inner.sharing("{path}.groups[{index}]")) }
  found
}
