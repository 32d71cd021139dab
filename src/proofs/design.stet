part of design

proof fn chance_is_true(
  model: Group,
  needs: Needs,
  names: [Name],
  figures: Figures,
  catalog: Catalog,
  down: [Name],
) {
  require every name in names { figures.get(name) == catalog.row(name)?.figure }
  claim chance(model, needs, names, figures, down)
    == true_chance(model, needs, names, catalog, down)

  if names.size > 0 {
    chance_is_true(model, needs, names[1..], figures, catalog, down)
    chance_is_true(model, needs, names[1..], figures, catalog, down + [names[0]])
  }
}

pub proof fn only_its_figures_count(
  model: Group,
  needs: Needs,
  names: [Name],
  before: Catalog,
  after: Catalog,
  down: [Name],
) {
  require every name in names { before.row(name)?.figure == after.row(name)?.figure }
  claim true_chance(model, needs, names, before, down)
    == true_chance(model, needs, names, after, down)

  if names.size > 0 {
    only_its_figures_count(model, needs, names[1..], before, after, down)
    only_its_figures_count(model, needs, names[1..], before, after, down + [names[0]])
  }
}

pub proof fn stays_current(design: Design, before: Catalog, after: Catalog) {
  require design.is_sound(), design.is_current(before)
  require every name in design.names { listed_needs(after, name) == listed_needs(before, name) }
  claim design.is_current(after)

  prove every name: Name {
    if depends_on(design.model, name) { design.needs.is_current_for(name, after) }
  } by {
    prove every other: Name {
      if design.needs.ties(name, other) { design.names.has(other) }
    } by {
      model.reaches_by_a_name(design.model, design.needs, other)
    }

    only_needs_below_count(before, after, name)
  }
}
