// A model says what a service depends on, as a tree of groups. A component may be named in several
// places, and is the same component in each.
import json { Json }
import ./name { Name }
import ./needs { Needs, are_distinct }

part proofs/model

// A group works while `at_least` of its components and groups do. Without that, it needs them all.
pub data Group is Json {
  at_least: Int? = none,
  components: List<Name> = [],
  groups: List<Group> = [],
}
  where components.size + groups.size >= 1, "needs a component or a group",
    if at_least is some(count) { 1 <= count <= components.size + groups.size },
    "needs at_least to be from 1 to its number of components and groups"

pub fn Group.size(self) -> Int { @components.size + @groups.size }

pub fn Group.needed(self) -> Int { @at_least else @size() }

// What a model means: whether it works while just the components in `down` don't.
pub spec fn works(group: Group, down: [Name]) -> Bool {
  working = group.components.count(name => not down.has(name))
    + group.groups.count(inner => works(inner, down))
  working >= (group.at_least else (group.components.size + group.groups.size))
}

// How many components and groups the group has, at every level.
pub fn Group.total_size(self) -> Int { @size() + @groups.sum(inner => inner.total_size()) }

// How many of those are groups.
pub fn Group.total_groups(self) -> Int { @groups.size + @groups.sum(inner => inner.total_groups()) }

pub fn Group.depth(self) -> Int { 1 + (@groups.map(inner => inner.depth()).max() else 0) }

// Each component once, in the order that the model first names them.
pub fn Group.names(self) -> List<Name> {
  claim every name: Name { result.has(name) == depends_on(self, name) }
  claim are_distinct(result)

  var names = List<Name>()
  for name in @mentions() { names.push_unique(name) }
  names
}

// Each component, as often as the model names it.
fn Group.mentions(self) -> List<Name> {
  claim every name: Name { result.has(name) == depends_on(self, name) }

  var names = copy @components
  for index, inner in @groups {
    invariant every name: Name {
      names.has(name)
        == (@components.has(name) or any done in @groups[..index] { depends_on(done, name) })
    }

    names.append(inner.mentions())
  }

  names
}

pub spec fn depends_on(group: Group, name: Name) -> Bool {
  group.components.has(name) or group.groups.count(inner => depends_on(inner, name)) > 0
}

// Whether a group names a component, or one that relies on it.
pub spec fn reaches(group: Group, needs: Needs, other: Name) -> Bool {
  group.components.count(name => needs.ties(name, other)) > 0
    or group.groups.count(inner => reaches(inner, needs, other)) > 0
}

// The components that the model names, and then the rest that it reaches, in order of name.
pub fn Group.reach(self, needs: Needs) -> List<Name> {
  claim every name: Name { result.has(name) == reaches(self, needs, name) }
  claim are_distinct(result)

  prove every other: Name {
    reaches(self, needs, other)
      == any name: Name { depends_on(self, name) and needs.ties(name, other) }
  } by {
    reaches_by_a_name(self, needs, other)
  }

  needs.reach(@names())
}

// Whether a component's failure alone stops the group.
pub spec fn is_stopped_by(group: Group, needs: Needs, failed: Name) -> Bool {
  not works(group, needs.stopped([failed]))
}

fn Group.survives(self, stopped: [Name]) -> Bool {
  claim result == works(self, stopped)

  var working = @components.count(name => not stopped.has(name))
  for inner in @groups {
    if inner.survives(stopped) { working += 1 }
  }

  working >= @needed()
}

fn Group.has_weak_point(self, needs: Needs, failed: Name) -> Bool {
  claim result == is_stopped_by(self, needs, failed)

  stopped = needs.stopped_by(failed)
  proof same_outage_same_result(self, stopped, needs.stopped([failed]))
  not @survives(stopped)
}

// The single points of failure.
pub fn Group.weak_points(self, needs: Needs) -> List<Name> {
  claim every name: Name { result.has(name) == is_stopped_by(self, needs, name) }

  prove every name: Name {
    reaches(self, needs, name) or not is_stopped_by(self, needs, name)
  } by {
    survives_others(self, needs, name)
  }

  @reach(needs).filter(name => @has_weak_point(needs, name))
}

// A component that several members of one group reach, though they're meant to back each other up.
// `group` is that group's path in the model.
pub data Sharing is Json { component: Name, group: Text }

// Whether `sharing` is true of the group at `path`, or of one inside it.
pub spec fn has_sharing(group: Group, needs: Needs, path: [u8], sharing: Sharing) -> Bool {
  (sharing.group.bytes == path and backups_share(group, needs, sharing.component))
    or any index in 0..group.groups.size {
      has_sharing(group.groups[index], needs, inner_path(path, index), sharing)
    }
}

spec fn inner_path(path: [u8], index: Int) -> [u8] {
  path + ".groups[" + signed_decimal(index) + "]"
}

spec fn backups_share(group: Group, needs: Needs, name: Name) -> Bool {
  users = group.components.count(each => needs.ties(each, name))
    + group.groups.count(inner => reaches(inner, needs, name))
  users >= 2 and not needs_all(group)
}

spec fn needs_all(group: Group) -> Bool {
  group.at_least is none or group.at_least == group.components.size + group.groups.size
}

// Whether the model asks outright for a component, or for one that relies on it, with no backup at
// any level.
pub spec fn needs_outright(group: Group, needs: Needs, name: Name) -> Bool {
  needs_all(group)
    and ((any each in group.components { needs.ties(each, name) })
      or any inner in group.groups { needs_outright(inner, needs, name) })
}

spec fn defeats_a_backup(group: Group, needs: Needs, name: Name) -> Bool {
  is_stopped_by(group, needs, name) and not needs_outright(group, needs, name)
}

pub fn Group.sharing(self, needs: Needs, path: Str = "model") -> List<Sharing> {
  claim every sharing: Sharing {
    result.has(sharing) == has_sharing(self, needs, path, sharing)
  }

  // A component that defeats a backup by failing alone never goes unreported.
  claim every name: Name {
    if defeats_a_backup(self, needs, name) {
      any sharing in result { sharing.component == name }
    }
  }

  var found = @shared_by_backups(needs).map(component => Sharing { component, group: path })
  for index, inner in @groups {
    invariant every sharing: Sharing {
      found.has(sharing)
        == ((sharing.group == path and backups_share(self, needs, sharing.component))
          or any done in 0..index {
            has_sharing(@groups[done], needs, inner_path(path, done), sharing)
          })
    }

    invariant every name: Name {
      if backups_share(self, needs, name)
          or any done in @groups[..index] { defeats_a_backup(done, needs, name) } {
        any sharing in found { sharing.component == name }
      }
    }

    found.append(inner.sharing(needs, "{path}.groups[{index}]"))
  }

  prove every name: Name {
    not defeats_a_backup(self, needs, name)
      or backups_share(self, needs, name)
      or any inner in @groups { defeats_a_backup(inner, needs, name) }
  } by {
    failure_has_cause(self, needs, name)
  }

  found
}

// The components that two of this group's own members reach, if it doesn't need them all.
fn Group.shared_by_backups(self, needs: Needs) -> List<Name> {
  claim every name: Name { result.has(name) == backups_share(self, needs, name) }

  if @needed() == @size() { return [] }
  var used = List<Name>()
  for index, member in @components {
    invariant every name: Name {
      used.count(each => each == name) == @components[..index].count(done => needs.ties(done, name))
    }

    used.append(needs.reach([member]))
  }

  for index, inner in @groups {
    invariant every name: Name {
      used.count(each => each == name)
        == @components.count(each => needs.ties(each, name))
          + @groups[..index].count(done => reaches(done, needs, name))
    }

    used.append(inner.reach(needs))
  }

  @reach(needs).filter(name => used.count(each => each == name) > 1)
}
