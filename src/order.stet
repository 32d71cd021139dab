// Chooses an order in which a diagram can ask about a model's components. Every order gives the
// same availability, so this only affects the diagram's size.
import ./model { Group }
import ./name { Name }
import ./needs { Needs }

pub type Order = as_listed | by_groups(TieBreak)

// Which group goes next, of those that are equally near their ends.
//
// A shared power feed leaves every host one step from its end, just as a host leaves its machines.
// `furthest_along`, which then prefers the group that moved last, finishes those machines before
// the next host. `first_listed` is seldom better, but some models fit only that way.
pub type TieBreak = furthest_along | first_listed

// With needs, going by groups usually gives a far smaller diagram, so it's tried first.
pub fn to_try(needs: Needs) -> [Order; 3] {
  if needs.is_empty() {
    [:as_listed, :by_groups(:furthest_along), :by_groups(:first_listed)]
  } else {
    [:by_groups(:furthest_along), :by_groups(:first_listed), :as_listed]
  }
}

pub fn Order.arrange(self, model: Group, needs: Needs) -> List<Name> {
  claim is_permutation(result, model.reach(needs))

  match self {
    :as_listed => as_listed(model, needs)
    :by_groups(tie_break) => by_groups(model, needs, tie_break)
  }
}

// The order in which the model names its components, with each followed by what it relies on.
fn as_listed(model: Group, needs: Needs) -> List<Name> {
  claim is_permutation(result, model.reach(needs))

  listed = model.names().flat_map(name => needs.reach([name]))
  model.reach(needs).sorted_by(name => listed.find(name) else panic("a component reaches it"))
}

// One of the model's groups, or a component with all that it relies on. `left` is those of its
// components that have no position yet. `placed` counts the others, and `latest` is the last's
// position.
data Unfinished { placed: Int = 0, latest: Int = 0, left: List<Name> }

// The group with the lowest rank goes next.
fn Unfinished.rank(self, tie_break: TieBreak) -> (Bool, Int, (Int, Int)) {
  among_equals = match tie_break {
    :furthest_along => (-@placed, -@latest)
    :first_listed => (0, 0)
  }

  (@placed == 0, @left.size, among_equals)
}

// A diagram has to tell apart all the states of each group that it has begun and not finished. So
// this always goes on with the begun group that's nearest its end, which keeps a host together with
// the machines that are on it.
fn by_groups(model: Group, needs: Needs, tie_break: TieBreak) -> List<Name> {
  claim is_permutation(result, model.reach(needs))

  var groups = all_groups(model, needs), positions = Map<Name, Int>()
  for reliance in needs.reliances {
    groups.push(Unfinished { left: needs.reach([reliance.component]) })
  }

  while groups.min_by(group => group.rank(tie_break)) is some(nearest) {
    next = copy nearest.left[0]
    positions[next] = positions.size
    for edit group in groups {
      _ = group.left.remove(group.left.find(next) else continue)
      group.placed += 1
      group.latest = positions.size - 1
    }

    groups.retain(group => not group.left.is_empty())
  }

  model.reach(needs)
    .sorted_by(name => positions.get(name) else panic("the model is one of the groups"))
}

fn all_groups(group: Group, needs: Needs) -> List<Unfinished> {
  [Unfinished { left: group.reach(needs) }]
    + group.groups.flat_map(inner => all_groups(inner, needs))
}
