// A model says what a service depends on, as a tree of groups. A component may be named in several
// places, and is the same component in each.
import json { Json }
import ./name { Name }

// A group works while `at_least` of its components and groups do. Without that, it needs them all.
pub data Group is Json {
  at_least: Int? = none,
  components: List<Name> = [],
  groups: List<Group> = [],
}
  where components.size + groups.size >= 1, "needs a component or a group",
    if at_least is some(count) { 1 <= count <= components.size + groups.size },
    "needs at_least to be from 1 to its number of components and groups"

pub fn Group.size(self) -> Int { @components.size + @groups.size }

pub fn Group.needed(self) -> Int { @at_least else @size() }

// What a model means: whether it works while just the components in `down` have failed.
pub spec fn works(group: Group, down: [Name]) -> Bool {
  working = group.components.count(name => not down.has(name))
    + group.groups.count(inner => works(inner, down))
  working >= (group.at_least else (group.components.size + group.groups.size))
}

// How many components and groups the group has, at every level.
pub fn Group.total_size(self) -> Int { @size() + @groups.sum(inner => inner.total_size()) }

pub fn Group.depth(self) -> Int { 1 + (@groups.map(inner => inner.depth()).max() else 0) }

// Each component once, in the order that the model first names them.
pub fn Group.names(self) -> List<Name> {
  claim every name: Name { result.has(name) == depends_on(self, name) }
  claim every i, name in result { not result[..i].has(name) }

  var names = List<Name>()
  for name in @mentions() { names.push_unique(name) }
  names
}

// Each component, as often as the model names it.
fn Group.mentions(self) -> List<Name> {
  claim every name: Name { result.has(name) == depends_on(self, name) }

  var names = copy @components
  for index, inner in @groups {
    invariant every name: Name {
      names.has(name)
        == (@components.has(name) or any done in @groups[..index] { depends_on(done, name) })
    }

    names.append(inner.mentions())
  }

  names
}

pub spec fn depends_on(group: Group, name: Name) -> Bool {
  group.components.has(name) or group.groups.count(inner => depends_on(inner, name)) > 0
}

fn Group.survives(self, failed: Name) -> Bool {
  claim result == works(self, [failed])

  var working = @components.count(name => name != failed)
  for inner in @groups {
    if inner.survives(failed) { working += 1 }
  }

  working >= @needed()
}

// The single points of failure.
pub fn Group.weak_points(self) -> List<Name> {
  claim every name: Name { result.has(name) == not works(self, [name]) }

  prove every name: Name { depends_on(self, name) or works(self, [name]) } by {
    survives_others(self, name)
  }

  @names().filter(name => not @survives(name))
}

proof fn survives_others(group: Group, name: Name) {
  claim depends_on(group, name) or works(group, [name])

  prove every inner in group.groups { depends_on(inner, name) or works(inner, [name]) } by {
    survives_others(inner, name)
  }
}

// A component that several members of one group use, though they're meant to back each other up.
// `group` is that group's path in the model.
pub data Sharing is Json { component: Name, group: Text }

// Whether `sharing` is true of the group at `path`, or of one inside it.
pub spec fn has_sharing(group: Group, path: [u8], sharing: Sharing) -> Bool {
  (sharing.group.bytes == path and backups_share(group, sharing.component))
    or any index in 0..group.groups.size {
      has_sharing(group.groups[index], inner_path(path, index), sharing)
    }
}

spec fn inner_path(path: [u8], index: Int) -> [u8] {
  path + ".groups[" + signed_decimal(index) + "]"
}

spec fn backups_share(group: Group, name: Name) -> Bool {
  users = group.components.count(each => each == name)
    + group.groups.count(inner => depends_on(inner, name))
  users >= 2 and not needs_all(group)
}

spec fn needs_all(group: Group) -> Bool {
  group.at_least is none or group.at_least == group.components.size + group.groups.size
}

// Whether the model asks for a component outright, with no backup at any level.
pub spec fn needs_outright(group: Group, name: Name) -> Bool {
  needs_all(group)
    and (group.components.has(name) or any inner in group.groups { needs_outright(inner, name) })
}

pub fn Group.sharing(self, path: Str = "model") -> List<Sharing> {
  claim every sharing: Sharing { result.has(sharing) == has_sharing(self, path, sharing) }

  // A component that defeats a backup by failing alone never goes unreported.
  claim every name: Name {
    works(self, [name])
      or needs_outright(self, name)
      or any sharing in result { sharing.component == name }
  }

  var found = @shared_by_backups().map(component => Sharing { component, group: path })
  for index, inner in @groups {
    invariant every sharing: Sharing {
      found.has(sharing)
        == ((sharing.group == path and backups_share(self, sharing.component))
          or any done in 0..index { has_sharing(@groups[done], inner_path(path, done), sharing) })
    }

    invariant every name: Name {
      if backups_share(self, name) or any done in @groups[..index] {
        not works(done, [name]) and not needs_outright(done, name)
      } {
        any sharing in found { sharing.component == name }
      }
    }

    found.append(inner.sharing("{path}.groups[{index}]"))
  }

  prove every name: Name {
    works(self, [name])
      or needs_outright(self, name)
      or backups_share(self, name)
      or any inner in @groups { not works(inner, [name]) and not needs_outright(inner, name) }
  } by {
    failure_has_cause(self, name)
  }

  found
}

// The components that two of this group's own members use, if it doesn't need them all.
fn Group.shared_by_backups(self) -> List<Name> {
  claim every name: Name { result.has(name) == backups_share(self, name) }

  if @needed() == @size() { return [] }
  var used = copy @components
  for index, inner in @groups {
    invariant every name: Name {
      used.count(each => each == name)
        == @components.count(each => each == name)
          + @groups[..index].count(done => depends_on(done, name))
    }

    used.append(inner.names())
  }

  @names().filter(name => used.count(each => each == name) > 1)
}

proof fn failure_has_cause(group: Group, name: Name) {
  claim works(group, [name])
    or needs_outright(group, name)
    or backups_share(group, name)
    or any inner in group.groups { not works(inner, [name]) and not needs_outright(inner, name) }

  prove every inner in group.groups { depends_on(inner, name) or works(inner, [name]) } by {
    survives_others(inner, name)
  }
}
