// What a service has to meet before it goes any further. Each of these asks more than the last:
// - `is_supported`: the figures sustain its promise. A new figure can change only this.
// - `is_acceptable`: it also fits, its figures are confirmed and its weak points are tolerated. An
//   accepted service has to stay so. Claims say this with `merits_acceptance`.
// - `is_ready`: it also has its places, or they're free. That's to have no obstacles.
part of service

pub fn Service.is_supported(self, catalog: Catalog) -> Bool {
  claim if @design().is_sound() { result == @design().sustains(@proposal.promise, catalog) }

  @design().availability(catalog) >= @proposal.promise
}

// What stands between a service and its acceptance, apart from probation.
pub data Obstacles is Json {
  shortfall: Bool,
  unconfirmed: List<Name>,
  needs_ruling: List<Name>,
  must_fix: List<Name>,
  full: List<Name>,
  too_large: Bool,
}

// Whether these are all of a service's obstacles, and nothing else.
pub spec fn Obstacles.are_of(self, service: Service, key: Text, state: State) -> Bool {
  State { components: catalog, services, rulings_on_needs } = state
  design = service.design()
  @too_large == not service.fits()
    and @shortfall == not design.sustains(service.proposal.promise, catalog)
    and every name: Name {
      is_weak = is_stopped_by(design.model, design.needs, name)
      verdict = service.saved_ruling_on(name, key, rulings_on_needs)?.verdict
      @unconfirmed.has(name)
          == (reaches(design.model, design.needs, name) and catalog.row(name)?.confirmed is none)
        and @needs_ruling.has(name) == (is_weak and verdict is none)
        and @must_fix.has(name) == (is_weak and verdict == :must_fix)
        and @full.has(name) == service.lacks_place_on(name, services)
    }
}

pub fn Service.obstacles(self, key: Text, state: State) -> Obstacles {
  claim if @design().is_sound() { result.are_of(self, key, state) }

  State { components, services, rulings_on_needs } = state
  weak_points = @design().weak_points()
  Obstacles {
    shortfall: not @is_supported(components),
    unconfirmed: @design().names.filter(name => components.get(name)?.confirmed is none),
    needs_ruling: weak_points.filter(name => @ruling_on(name, key, rulings_on_needs) is none),
    must_fix: weak_points.filter(
      name => @ruling_on(name, key, rulings_on_needs)?.verdict == :must_fix
    ),
    full: @full_components(services),
    too_large: not @fits(),
  }
}

// What `is_acceptable` means, in terms of the model and what that reaches.
pub spec fn Service.merits_acceptance(
  self,
  key: Text,
  catalog: Catalog,
  on_needs: RulingsOnNeeds,
) -> Bool {
  design = @design()
  @fits()
    and design.sustains(@proposal.promise, catalog)
    and every name: Name {
      if reaches(design.model, design.needs, name) { catalog.row(name)?.confirmed is not none }
    }
    and @has_tolerated_weak_points(key, on_needs)
}

pub spec fn Service.has_tolerated_weak_points(self, key: Text, on_needs: RulingsOnNeeds) -> Bool {
  every name: Name {
    if is_stopped_by(@design().model, @design().needs, name) {
      @saved_ruling_on(name, key, on_needs)?.verdict == :tolerated
    }
  }
}

pub fn Service.is_acceptable(self, key: Text, catalog: Catalog, on_needs: RulingsOnNeeds) -> Bool {
  claim if @design().is_sound() { result == @merits_acceptance(key, catalog, on_needs) }

  // That says nothing of a row from an earlier release, whose design isn't proved to be sound. This
  // says as much as holds for any design. No other proof depends on it.
  claim result
    == (@fits()
      and @is_supported(catalog)
      and every name in @design().names { catalog.row(name)?.confirmed is not none }
      and @has_tolerated_weak_points(key, on_needs))

  @fits()
    and @is_supported(catalog)
    and @design().names.all(name => catalog.get(name)?.confirmed is not none)
    and @design().weak_points().all(name => @ruling_on(name, key, on_needs)?.verdict == :tolerated)
}

pub fn Service.is_ready(self, key: Text, state: State) -> Bool {
  claim if @design().is_sound() {
    result
      == (@merits_acceptance(key, state.components, state.rulings_on_needs)
        and @has_places(state.services))
  }

  // Like `is_acceptable`'s second claim, this holds for any design.
  claim result
    == (@is_acceptable(key, state.components, state.rulings_on_needs)
      and @has_places(state.services))

  full = @full_components(state.services)
  prove if not full.is_empty() { @lacks_place_on(full[0], state.services) }
  @is_acceptable(key, state.components, state.rulings_on_needs) and full.is_empty()
}
