// The places that services take on the components that they reach.
part of service

// Confirming a figure weighs each accepted service that depends on it, all in one change, and the
// store gives a change about a second. This leaves room to spare, even with the largest models.
pub const places_on_component = 250

// A service holds a place on each component that it reaches while it's in probation or accepted.
pub fn Service.holds_places(self) -> Bool { @status is :probation(_) | :accepted(_) }

pub fn places_taken(services: Services, component: Text) -> Int {
  services.count_by(it => it.in_probation_on, component)
    + services.count_by(it => it.accepted_on, component)
}

// The same count as `places_taken`, for claims. This says which rows it counts.
pub spec fn true_places_taken(services: Services, component: Text) -> Int {
  services.rows_with(it => it.in_probation_on, component).size()
    + services.rows_with(it => it.accepted_on, component).size()
}

// Whether a service has yet to get its place on a component, and there's none left. This doesn't
// call `holds_places`, as the code does, so that one slip can't change both.
pub spec fn Service.lacks_place_on(self, component: Name, services: Services) -> Bool {
  @status is not :probation(_) | :accepted(_)
    and @design().names.has(component)
    and true_places_taken(services, component) >= places_on_component
}

pub spec fn Service.has_places(self, services: Services) -> Bool {
  every component in @design().names { not @lacks_place_on(component, services) }
}

fn Service.full_components(self, services: Services) -> List<Name> {
  claim every name: Name { result.has(name) == @lacks_place_on(name, services) }

  if @holds_places() { return [] }
  @design().names.filter(name => places_taken(services, name) >= places_on_component)
}
