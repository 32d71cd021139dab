// Chooses an order in which a diagram can ask about a model's components. Every order gives the
// same availability, so this only affects the diagram's size.
import ./model { Group }
import ./name { Name }
import ./needs { Needs }

// The order in which the model names its components, with each followed by what it relies on.
pub fn as_listed(model: Group, needs: Needs) -> List<Name> {
  claim is_permutation(result, model.reach(needs))

  listed = model.names().flat_map(name => needs.reach([name]))
  model.reach(needs).sorted_by(name => listed.find(name) else panic("a component reaches it"))
}

// One of the model's groups, or a component with all that it relies on. `left` is those of its
// components that have no position yet.
data Unfinished { is_untouched: Bool = true, left: List<Name> }

// A diagram has to tell apart all the states of each group that it has begun and not finished. So
// this always goes on with the begun group that's nearest its end, which keeps a host together with
// the machines that are on it.
pub fn group_by_group(model: Group, needs: Needs) -> List<Name> {
  claim is_permutation(result, model.reach(needs))

  var groups = all_groups(model, needs), positions = Map<Name, Int>()
  for reliance in needs.reliances {
    groups.push(Unfinished { left: needs.reach([reliance.component]) })
  }

  while groups.min_by(group => (group.is_untouched, group.left.size)) is some(nearest) {
    next = copy nearest.left[0]
    positions[next] = positions.size
    for edit group in groups {
      _ = group.left.remove(group.left.find(next) else continue)
      group.is_untouched = false
    }

    groups.retain(group => not group.left.is_empty())
  }

  model.reach(needs)
    .sorted_by(name => positions.get(name) else panic("the model is one of the groups"))
}

fn all_groups(group: Group, needs: Needs) -> List<Unfinished> {
  [Unfinished { left: group.reach(needs) }]
    + group.groups.flat_map(inner => all_groups(inner, needs))
}
