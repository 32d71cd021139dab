// Chooses an order in which a diagram can ask about a model's components. Every order gives the
// same availability, so this only affects the diagram's size.
import ./model { Group }
import ./name { Name }
import ./needs { Needs }

// `group_by_group` is seldom better than `furthest_group_first`, but some models fit only that way.
pub type Order = as_listed | furthest_group_first | group_by_group

// With needs, going by groups usually gives a far smaller diagram, so it's tried first.
pub fn to_try(needs: Needs) -> [Order; 3] {
  if needs.is_empty() {
    [:as_listed, :furthest_group_first, :group_by_group]
  } else {
    [:furthest_group_first, :group_by_group, :as_listed]
  }
}

pub fn Order.arrange(self, model: Group, needs: Needs) -> List<Name> {
  claim is_permutation(result, model.reach(needs))

  match self {
    :as_listed => as_listed(model, needs)
    :furthest_group_first => by_groups(model, needs, prefers_furthest: true)
    :group_by_group => by_groups(model, needs, prefers_furthest: false)
  }
}

// The order in which the model names its components, with each followed by what it relies on.
fn as_listed(model: Group, needs: Needs) -> List<Name> {
  claim is_permutation(result, model.reach(needs))

  listed = model.names().flat_map(name => needs.reach([name]))
  model.reach(needs).sorted_by(name => listed.find(name) else panic("a component reaches it"))
}

// One of the model's groups, or a component with all that it relies on. `left` is those of its
// components that have no position yet. `placed` counts the others, and `latest` is the last's
// position.
data Unfinished { placed: Int = 0, latest: Int = 0, left: List<Name> }

// The group with the lowest rank goes next.
fn Unfinished.rank(self, prefers_furthest: Bool) -> (Bool, Int, (Int, Int)) {
  (@placed == 0, @left.size, if prefers_furthest { (-@placed, -@latest) } else { (0, 0) })
}

// A diagram has to tell apart all the states of each group that it has begun and not finished. So
// this always goes on with the begun group that's nearest its end, which keeps a host together with
// the machines that are on it.
//
// A shared power feed leaves every host one step from its end, just as a host leaves its machines.
// Preferring the group that's furthest along, and then the one that moved last, finishes those
// machines before the next host.
fn by_groups(model: Group, needs: Needs, prefers_furthest: Bool) -> List<Name> {
  claim is_permutation(result, model.reach(needs))

  var groups = all_groups(model, needs), positions = Map<Name, Int>()
  for reliance in needs.reliances {
    groups.push(Unfinished { left: needs.reach([reliance.component]) })
  }

  while groups.min_by(group => group.rank(prefers_furthest)) is some(nearest) {
    next = copy nearest.left[0]
    positions[next] = positions.size
    for edit group in groups {
      _ = group.left.remove(group.left.find(next) else continue)
      group.placed += 1
      group.latest = positions.size - 1
    }

    groups.retain(group => not group.left.is_empty())
  }

  model.reach(needs)
    .sorted_by(name => positions.get(name) else panic("the model is one of the groups"))
}

fn all_groups(group: Group, needs: Needs) -> List<Unfinished> {
  [Unfinished { left: group.reach(needs) }]
    + group.groups.flat_map(inner => all_groups(inner, needs))
}
