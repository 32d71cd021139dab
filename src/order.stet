// Chooses an order in which a diagram can ask about a model's components. Every order gives the
// same availability, so this only affects the diagram's size.
import ./model { Group }
import ./name { Name }

// One of the model's groups, with those of its components that have no position yet.
data Unfinished { is_untouched: Bool = true, left: List<Name> }

// A diagram has to tell apart all the states of each group that it has begun and not finished. So
// this always goes on with the begun group that's nearest its end, which keeps a host together with
// the machines that are on it.
pub fn group_by_group(model: Group) -> List<Name> {
  claim is_permutation(result, model.names())

  var groups = all_groups(model), positions = Map<Name, Int>()
  while groups.min_by(group => (group.is_untouched, group.left.size)) is some(nearest) {
    next = copy nearest.left[0]
    positions[next] = positions.size
    for edit group in groups {
      _ = group.left.remove(group.left.find(next) else continue)
      group.is_untouched = false
    }

    groups.retain(group => not group.left.is_empty())
  }

  model.names().sorted_by(name => positions.get(name) else panic("the model is one of the groups"))
}

fn all_groups(group: Group) -> List<Unfinished> {
  [Unfinished { left: group.names() }] + group.groups.flat_map(inner => all_groups(inner))
}
