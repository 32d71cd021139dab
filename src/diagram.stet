// Calculates a model's availability exactly.
//
// Multiplying up the tree would count a shared component once for each path, and trying every
// outage takes 2^n steps. So a model is compiled once to a decision diagram, which asks about each
// component in turn, and merges the cases that leave the same model to decide. The diagram doesn't
// depend on the figures, and weighing it takes one step for each fork.
import big { Integer }
import server/store
import ./model { Group, works }
import ./name { Name }
import ./percent { Percent, Places, whole }

pub type Figures = Map<Name, Percent>

// What availability means. Each of `names` is up or down, once and independently, and this adds up
// the chances of the cases in which the model works. It's out of whole^names.size.
pub spec fn chance(model: Group, names: [Name], figures: Figures, down: [Name]) -> Int {
  if names.size == 0 { return Int(works(model, down)) }
  up = units_of(figures, names[0])
  up * chance(model, names[1..], figures, down)
    + (whole - up) * chance(model, names[1..], figures, down + [names[0]])
}

spec fn units_of(figures: Figures, name: Name) -> Int {
  if figures.get(name) is some(figure) { figure.units } else { 0 }
}

// Whether `figure` is the model's availability, rounded down.
pub spec fn is_availability(
  figure: Percent,
  model: Group,
  names: [Name],
  figures: Figures,
) -> Bool {
  scale = big.power(whole, names.size)
  figure.units * scale <= chance(model, names, figures, []) * whole < (figure.units + 1) * scale
}

// What's left to decide, once some components are known to be up or down.
type Rest = settled(Bool) | open(Group)

spec fn rest_works(rest: Rest, down: [Name]) -> Bool {
  match rest {
    :settled(is_up) => is_up
    :open(group) => works(group, down)
  }
}

fn group_given(group: Group, known: Name, is_up: Bool) -> Rest {
  var needed = group.needed(), components = List<Name>(), groups = List<Group>()
  for name in group.components {
    if name != known { components.push(name) } else if is_up { needed -= 1 }
  }

  for inner in group.groups {
    match group_given(inner, known, is_up) {
      :settled(true) => needed -= 1
      :settled(false) => {}
      :open(rest) => groups.push(rest)
    }
  }

  if needed <= 0 { return :settled(true) }
  if needed > components.size + groups.size { return :settled(false) }
  :open(Group { at_least: needed, components, groups })
}

fn Rest.given(self, known: Name, is_up: Bool) -> Rest {
  match self {
    :settled(_) => self
    :open(group) => group_given(group, known, is_up)
  }
}

// The distinct cases of one layer.
type Cases { rests: List<Rest> = [], positions: Map<Rest, Size> = Map() }

fn Cases.add(edit self, take rest: Rest) -> Size {
  if @positions.get(rest) is some(position) { return position }
  position = @rests.size
  @positions[rest] = position
  @rests.push(rest)
  position
}

// These are positions in the layer below.
data Fork { if_up: Size, if_down: Size }
data Layer { component: Name, forks: List<Fork> }

// The layers are listed from the bottom up. `ends` is below them all, and says whether the model
// works. The top layer has one fork, which is the whole model.
pub type Diagram { ends: List<Bool>, layers: List<Layer> }
pub Diagram is store.Row

// Returns none if the diagram would have more than `max_forks` forks.
pub fn compile(model: Group, max_forks: Int) -> Diagram? {
  compile_cases([:open(model)], model.names(), max_forks)
}

fn compile_cases(rests: [Rest], names: [Name], room: Int) -> Diagram? {
  if names.is_empty() {
    var ends = List<Bool>()
    for rest in rests {
      :settled(is_up) = rest else panic("knowing every component settles a model")
      ends.push(is_up)
    }

    return Diagram { ends, layers: [] }
  }

  if rests.size > room { return none }
  (forks, below) = split(rests, names[0])
  var diagram = try compile_cases(below, names[1..], room - rests.size)
  diagram.layers.push(Layer { component: names[0], forks })
  diagram
}

// Returns a fork for each of `rests`, and the cases that those lead to.
fn split(rests: [Rest], component: Name) -> (List<Fork>, List<Rest>) {
  var forks = List<Fork>(), below = Cases {}
  for rest in rests {
    if_up = below.add(rest.given(component, true))
    if_down = below.add(rest.given(component, false))
    forks.push(Fork { if_up, if_down })
  }

  (forks, below.rests)
}

// Rounding down never flatters a model. A promise has the same six places, so comparing it with
// this gives the same answer as comparing it with the exact value.
pub fn Diagram.availability(self, figures: Figures) -> Percent {
  var chances = @ends.map(is_up => Integer.from_int(Int(is_up)))
  for layer in @layers {
    figure = figures.get(layer.component) else panic("every component has a figure")
    chances = weigh(layer.forks, figure, chances)
  }

  rounded_down(chances[0], @layers.size)
}

fn weigh(forks: [Fork], figure: Percent, below: [Integer]) -> List<Integer> {
  var chances = List<Integer>()
  for fork in forks {
    when_up = below[fork.if_up].mul_int(figure.units)
    chances.push(when_up.add(below[fork.if_down].mul_int(whole - figure.units)))
  }

  chances
}

fn rounded_down(exact: Integer, component_count: Size) -> Percent {
  scale = Integer.from_int(whole).pow(component_count)
  division = exact.mul_int(whole).div_rem_floor(scale) else panic("the scale isn't zero")
  units = division.quotient.to_int() else panic("a chance is at most 100%")
  Places.units(units)
}
