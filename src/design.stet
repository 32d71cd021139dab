// A model that's small enough to calculate, kept with its diagram.
import big
import error
import server/store
import ./component { Catalog }
import ./diagram { Diagram, Figures, chance, rounds_to }
import ./model { Group, depends_on, reaches, works }
import ./name { Name }
import ./needs { Needs, are_distinct, listed_needs, only_needs_below_count }
import ./percent { Percent, whole }

part proofs/design

// These bound the work of compiling a model, and of weighing it again when a figure changes.
const max_reached_components = 32
const max_total_size = 200
const max_depth_of_groups = 16
const max_forks = 2_048  // That's enough for any model of eleven components.

// Only `Design.new` makes one, so the diagram is always that of the model and these needs. `names`
// is all that the model reaches through them.
pub type Design {
  pub readonly model: Group,
  pub readonly names: List<Name>,
  diagram: Diagram,
  pub readonly needs: Needs = Needs {},
  pub readonly forks_tried: Int = 0,  // How much work its diagram took. Older rows have 0.
}

pub Design is store.Row

pub spec fn Design.is_sound(self) -> Bool {
  @diagram.is_of(@model, @needs, @names)
    and are_distinct(@names)
    and every name: Name { @names.has(name) == reaches(@model, @needs, name) }
}

pub fn Design.new(take model: Group, take needs: Needs = Needs {}) -> Design {
  claim if succeeds {
    result.model == old model and result.needs == old needs and result.is_sound()
  }

  if model.total_size() > max_total_size { fail too_large("it may list 200 components and groups") }
  if model.depth() > max_depth_of_groups { fail too_large("its groups may nest 16 deep") }
  names = model.reach(needs)
  if names.size > max_reached_components { fail too_many_components() }
  var forks_tried = 0
  compiled = diagram.compile(model, needs, max_forks, edit forks_tried)
    else fail too_large("its sharing is too tangled to calculate")
  Design { model, names, diagram: compiled, needs, forks_tried }
}

pub spec fn Design.is_current(self, catalog: Catalog) -> Bool {
  are_current(@needs, @model, catalog)
}

// Whether `needs` say what the catalog does about each component that the model names.
pub spec fn are_current(needs: Needs, model: Group, catalog: Catalog) -> Bool {
  every name: Name {
    if depends_on(model, name) { needs.is_current_for(name, catalog) }
  }
}

// What the model's components rely on today. Fails if that's plainly too much to fit.
pub fn Design.current_needs(self, catalog: Catalog) -> Needs {
  claim if succeeds { are_current(result, @model, catalog) }

  Needs.read(@model.names(), catalog, max_reached_components) else fail too_many_components()
}

pub fn Design.weak_points(self) -> List<Name> { @model.weak_points(@needs) }

// Carries the proof that a new design is sound into the change that saves it. A Design can't have
// this claim itself, since the store would have to test it on each row that it reads.
pub type SoundDesign { inner: Design }
  claim @inner.is_sound() and @inner.needs.is_empty()

pub fn SoundDesign.new(take model: Group) -> SoundDesign {
  claim if succeeds { result.inner.model == old model }

  SoundDesign { inner: Design(model) }
}

pub fn SoundDesign.design(self) -> read Design {
  claim result.is_sound() and result.needs.is_empty()

  @inner
}

fn too_many_components() -> error.Error { too_large("it may use 32 different components") }

fn too_large(take reason: error.Sentence) -> error.Error {
  error.with_field(error.bad_request(reason, code: "model_too_large"), "model")
}

// What availability means. Each of `names` is up or down, once and independently, as often as the
// catalog says. This adds up the chances of the cases in which the model works, and is out of
// whole^names.size.
pub spec fn true_chance(
  model: Group,
  needs: Needs,
  names: [Name],
  catalog: Catalog,
  down: [Name],
) -> Int {
  if names.size == 0 { return Int(works(model, needs.stopped(down))) }
  up = if catalog.row(names[0]) is some(component) { component.figure.units } else { 0 }
  up * true_chance(model, needs, names[1..], catalog, down)
    + (whole - up) * true_chance(model, needs, names[1..], catalog, down + [names[0]])
}

// Whether the exact availability, with no rounding, is at least `promise`.
pub spec fn Design.sustains(self, promise: Percent, catalog: Catalog) -> Bool {
  promise.units * big.power(whole, @names.size)
    <= true_chance(@model, @needs, @names, catalog, []) * whole
}

// The model's availability on the catalog's figures, whether or not they're confirmed.
pub fn Design.availability(self, catalog: Catalog) -> Percent {
  claim if @is_sound() {
    rounds_to(result, true_chance(@model, @needs, @names, catalog, []), @names.size)
  }

  figures = figures_of(@names, catalog)
  proof chance_is_true(@model, @needs, @names, figures, catalog, [])
  @diagram.availability(figures)
}

fn figures_of(names: [Name], catalog: Catalog) -> Figures {
  claim every name in names { result.get(name) == catalog.row(name)?.figure }

  var figures = Figures()
  for name in names {
    figures[name] = catalog.read(name, component => component.figure)
      else panic("a model's components are registered")
  }

  figures
}
