part of model

pub proof fn same_outage_same_result(group: Group, down: [Name], also_down: [Name]) {
  require every name: Name { down.has(name) == also_down.has(name) }
  claim works(group, down) == works(group, also_down)

  prove every inner in group.groups { works(inner, down) == works(inner, also_down) } by {
    same_outage_same_result(inner, down, also_down)
  }
}

pub proof fn reaches_by_a_name(group: Group, needs: Needs, other: Name) {
  claim reaches(group, needs, other)
    == any name: Name { depends_on(group, name) and needs.ties(name, other) }

  prove every inner in group.groups {
    reaches(inner, needs, other)
      == any name: Name { depends_on(inner, name) and needs.ties(name, other) }
  } by {
    reaches_by_a_name(inner, needs, other)
  }
}

proof fn survives_others(group: Group, needs: Needs, name: Name) {
  claim reaches(group, needs, name) or not is_stopped_by(group, needs, name)

  counts_members(group, needs, name)
  prove every inner in group.groups {
    reaches(inner, needs, name) or not is_stopped_by(inner, needs, name)
  } by {
    survives_others(inner, needs, name)
  }
}

// A failure stops a group just if it stops more members than the group can spare.
proof fn counts_members(group: Group, needs: Needs, name: Name) {
  claim is_stopped_by(group, needs, name)
    == (group.components.count(each => needs.ties(each, name))
        + group.groups.count(inner => is_stopped_by(inner, needs, name))
      > group.components.size
        + group.groups.size
        - (group.at_least else (group.components.size + group.groups.size)))

  spec stopped = needs.stopped([name])
  prove group.components.count(each => not stopped.has(each))
      + group.components.count(each => needs.ties(each, name))
    == group.components.size
}

proof fn failure_has_cause(group: Group, needs: Needs, name: Name) {
  claim not defeats_a_backup(group, needs, name)
    or backups_share(group, needs, name)
    or any inner in group.groups { defeats_a_backup(inner, needs, name) }

  counts_members(group, needs, name)
  prove every inner in group.groups {
    reaches(inner, needs, name) or not is_stopped_by(inner, needs, name)
  } by {
    survives_others(inner, needs, name)
  }

  prove group.groups.count(inner => is_stopped_by(inner, needs, name))
    <= group.groups.count(inner => reaches(inner, needs, name))
}
