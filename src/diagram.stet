// Calculates a model's availability exactly.
//
// Multiplying up the tree would count a shared component once for each path, and trying every
// outage takes 2^n steps. So a model is compiled once to a decision diagram, which asks about each
// component in turn, and merges the cases that leave the same model to decide. The diagram doesn't
// depend on the figures, and weighing it takes one step for each fork.
//
// Here and in the proofs:
// - `named` is the components that the model names, without those that it only reaches by needs.
// - `to_ask` is those that it reaches and that haven't been asked about yet, in the order of
//   asking.
// - `down` is an outage, and `down_with_known` is the same one, corrected by what's become known.
import big { Integer }
import server/store
import ./model { Group, same_outage_same_result, works }
import ./name { Name }
import ./needs { Needs }
import ./order
import ./percent { Percent, Places, whole }

part proofs/diagram

pub type Figures = Map<Name, Percent>

// What availability means. Each of `to_ask` is up or down, once and independently, and this adds up
// the chances of the cases in which the model works. It's out of whole^to_ask.size.
pub spec fn chance(
  model: Group,
  needs: Needs,
  to_ask: [Name],
  figures: Figures,
  down: [Name],
) -> Int {
  if to_ask.size == 0 { return Int(works(model, needs.stopped(down))) }
  when_up = chance(model, needs, to_ask[1..], figures, down)
  when_down = chance(model, needs, to_ask[1..], figures, down + [to_ask[0]])
  mix(units_of(figures, to_ask[0]), when_up, when_down)
}

spec fn mix(up: Int, when_up: Int, when_down: Int) -> Int {
  up * when_up + (whole - up) * when_down
}

spec fn units_of(figures: Figures, name: Name) -> Int {
  if figures.get(name) is some(figure) { figure.units } else { 0 }
}

// Whether `figure` is a chance out of whole^count, rounded down.
pub spec fn rounds_to(figure: Percent, exact: Int, count: Int) -> Bool {
  scale = big.power(whole, count)
  figure.units * scale <= exact * whole < (figure.units + 1) * scale
}

// A group whose components are positions in `named`. Each fork copies, hashes and compares one of
// these, which would take far longer with names.
data Numbered { needed: Int, components: List<Size>, groups: List<Numbered> }

fn numbered(group: Group, named: [Name]) -> Numbered {
  claim every down: [Name] { numbered_works(result, named, down) == works(group, down) }

  var components = List<Size>(), groups = List<Numbered>()
  for at, name in group.components {
    invariant every down: [Name] {
      count_up(components, named, down) == group.components[..at].count(done => not down.has(done))
    }

    components.push(named.find(name) else panic("the model names it"))
  }

  for at, inner in group.groups {
    invariant every down: [Name] {
      count_working(groups, named, down) == group.groups[..at].count(done => works(done, down))
    }

    groups.push(numbered(inner, named))
  }

  Numbered { needed: group.needed(), components, groups }
}

// What's left to decide, once some components are known to work or not.
type Rest = settled(Bool) | open(Numbered)

// What's left of a group once the components that `is_known` marks all work, or all don't. It has a
// flag for each of `named`.
fn group_given(group: Numbered, is_known: [Bool], is_up: Bool) -> Rest {
  claim every named: [Name], down: [Name], down_with_known: [Name] {
    if is_marked_with(down_with_known, down, named, is_known, is_up) {
      rest_works(result, named, down) == numbered_works(group, named, down_with_known)
    }
  }

  var needed = group.needed, components = List<Size>(), groups = List<Numbered>()
  for at, component in group.components {
    invariant every named: [Name], down: [Name], down_with_known: [Name] {
      if is_marked_with(down_with_known, down, named, is_known, is_up) {
        count_up(components, named, down) - needed
          == count_up(group.components[..at], named, down_with_known) - group.needed
      }
    }

    if not is_known[component] { components.push(component) } else if is_up { needed -= 1 }
  }

  for at, inner in group.groups {
    invariant every named: [Name], down: [Name], down_with_known: [Name] {
      if is_marked_with(down_with_known, down, named, is_known, is_up) {
        count_up(components, named, down) + count_working(groups, named, down) - needed
          == count_up(group.components, named, down_with_known)
            + count_working(group.groups[..at], named, down_with_known)
            - group.needed
      }
    }

    match group_given(inner, is_known, is_up) {
      :settled(true) => needed -= 1
      :settled(false) => {}
      :open(rest) => groups.push(rest)
    }
  }

  if needed <= 0 { return :settled(true) }
  if needed > components.size + groups.size { return :settled(false) }
  :open(Numbered { needed, components, groups })
}

fn Rest.given(self, is_known: [Bool], is_up: Bool) -> Rest {
  claim every named: [Name], known: [Name] {
    if marks(is_known, named, known) { is_given(result, self, named, known, is_up) }
  }

  match self {
    :settled(_) => self
    :open(group) => group_given(group, is_known, is_up)
  }
}

// The distinct cases of one layer.
type Cases { rests: List<Rest> = [], positions: Map<Rest, Size> = Map() }
  claim every rest, position in @positions { position < @rests.size and @rests[position] == rest }

fn Cases.add(edit self, take rest: Rest) -> Size {
  claim result < @rests.size and @rests[result] == rest
  claim (old @rests).is_prefix_of(@rests)

  if @positions.get(rest) is some(position) { return position }
  position = @rests.size
  @positions[rest] = position
  @rests.push(rest)
  position
}

// These are positions in the layer below.
data Fork { if_up: Size, if_down: Size }
data Layer { component: Name, forks: List<Fork> }

// The layers are listed from the bottom up. `ends` is below them all, and says whether the model
// works. The top layer has one fork, which is the whole model.
pub type Diagram { ends: List<Bool>, layers: List<Layer> }
pub Diagram is store.Row

// Tries a few orders of asking about the components, and returns none if each takes more than
// `max_forks` forks. `forks_tried` counts the forks that it makes, in any order.
pub fn compile(model: Group, needs: Needs, max_forks: Int, edit forks_tried: Int) -> Diagram? {
  claim if result is some(diagram) { diagram.is_of(model, needs, model.reach(needs)) }

  named = model.names()
  whole_model = [Rest.open(numbered(model, named))]
  var tried = List<List<Name>>()
  for choice in order.to_try(needs) {
    asking_order = choice.arrange(model, needs)
    if tried.has(asking_order) { continue }
    tried.push(asking_order)
    prove every figures: Figures {
      chance(model, needs, asking_order, figures, [])
        == chance(model, needs, model.reach(needs), figures, [])
    } by {
      any_order(model, needs, asking_order, model.reach(needs), figures, [])
    }

    if compile_cases(whole_model, named, needs, asking_order, max_forks, edit forks_tried)
        is some(diagram) {
      prove every figures: Figures {
        rest_chance(whole_model[0], named, needs, asking_order, figures, [])
          == chance(model, needs, asking_order, figures, [])
      } by {
        numbering_keeps_chance(whole_model[0], model, named, needs, asking_order, figures, [])
      }

      return diagram
    }
  }

  none
}

// Makes the layers that decide each of `rests`, or returns none if they take over `room` forks.
// allow(deep-input): it goes one level down for each component, and a Design limits those.
fn compile_cases(
  rests: [Rest],
  named: [Name],
  needs: Needs,
  to_ask: [Name],
  room: Int,
  edit forks_tried: Int,
) -> Diagram? {
  require to_ask.size + needs.reliances.size <= 1 << 48  // The proof covers no longer lists.
  claim if result is some(diagram) {
    decides(diagram.ends, diagram.layers, rests, named, needs, to_ask)
  }

  decreases to_ask.size

  if to_ask.is_empty() {
    var ends = List<Bool>()
    for rest in rests {
      :settled(is_up) = rest else panic("knowing every component settles a model")
      ends.push(is_up)
    }

    return Diagram { ends, layers: [] }
  }

  if rests.size > room { return none }
  forks_tried += rests.size

  // A failure stops all that relies on it. A component works once the last thing that it relies on
  // is known to be up, since an earlier failure would have taken it out of the case.
  stopped = needs.stopped_by(to_ask[0])
  working = stopped.filter(name => not needs.reach([name]).any(other => to_ask[1..].has(other)))
  (forks, below) = split(rests, named, working, stopped)
  var diagram =
    try compile_cases(below, named, needs, to_ask[1..], room - rests.size, edit forks_tried)
  proof decides_above(
    diagram.ends, diagram.layers, forks, rests, below, named, needs, to_ask, working, stopped,
  )
  diagram.layers.push(Layer { component: to_ask[0], forks })
  diagram
}

// Returns a fork for each of `rests`, and the cases that those lead to.
fn split(
  rests: [Rest],
  named: [Name],
  working: [Name],
  stopped: [Name],
) -> (List<Fork>, List<Rest>) {
  claim splits(result.0, rests, result.1, named, working, stopped)

  is_working = named.map(name => working.has(name))
  is_stopped = named.map(name => stopped.has(name))
  var forks = List<Fork>(), below = Cases {}
  for rest in rests {
    if_up = below.add(rest.given(is_working, true))
    if_down = below.add(rest.given(is_stopped, false))
    forks.push(Fork { if_up, if_down })
  }

  (forks, below.rests)
}

// Rounding down never flatters a model. A promise has the same six places, so comparing it with
// this gives the same answer as comparing it with the exact value.
pub fn Diagram.availability(self, figures: Figures) -> Percent {
  claim every model: Group, needs: Needs, reached: [Name] {
    if @is_of(model, needs, reached) {
      rounds_to(result, chance(model, needs, reached, figures, []), reached.size)
    }
  }

  var chances = @ends.map(is_up => Integer.from_int(Int(is_up)))
  for at, layer in @layers {
    invariant every i, each_chance in chances {
      each_chance.value() == value(@ends, @layers[..at], i, figures)
    }

    figure = figures.get(layer.component) else panic("every component has a figure")
    chances = weigh(layer.forks, figure, chances)
  }

  rounded_down(chances[0], @layers.size)
}

fn weigh(forks: [Fork], figure: Percent, below: [Integer]) -> List<Integer> {
  claim result.size == forks.size
  claim every i, fork in forks {
    fork.if_up < below.size
      and fork.if_down < below.size
      and result[i].value()
        == mix(figure.units, below[fork.if_up].value(), below[fork.if_down].value())
  }

  var chances = List<Integer>()
  for fork in forks {
    when_up = below[fork.if_up].mul_int(figure.units)
    chances.push(when_up.add(below[fork.if_down].mul_int(whole - figure.units)))
  }

  chances
}

fn rounded_down(exact: Integer, component_count: Size) -> Percent {
  claim rounds_to(result, exact.value(), component_count)

  scale = Integer.from_int(whole).pow(component_count)
  division = exact.mul_int(whole).div_rem_floor(scale) else panic("the scale isn't zero")
  units = division.quotient.to_int() else panic("a chance is at most 100%")
  Places.units(units)
}
