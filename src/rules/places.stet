// The rules that keep a component from being overbooked. A service takes places when its probation
// begins, when it's reinstated, and when new needs make it reach more.
part of state

inline fn check_places(before: State, after: State, edit tx: Tx) {
  State { components, services, .. } = after

  // Only a change of needs can make a service gain a component, so a figure skips this pass.
  gains_fairly = components.all_changes(
    before.components,
    (_, was, now) => was?.needs == now?.needs,
  )
    or services.all_changes(
      before.services,
      (_, was, now) => fits_and_gained_only_free_places(was, now, services),
    )
  kept_gains_fairly =
    tx.keeps_rule("a service that holds places still fits, and gains only free ones", gains_fairly)
  proved require kept_gains_fairly

  within_limit = services.all_changes(
    before.services,
    (_, _, now) => now is not some(service) or is_within_limit_in_older_data(service, services),
  )
  tx.guard_rule(
    "a component has a limited number of accepted dependents",
    within_limit,
    message: "At most 250 accepted services may depend on one component.",
  )
  never_refuses_a_figure(within_limit, before, after, tx)
}

// The rules on beginning a probation and on reinstating ask this. The service holds its places by
// now, so `is_ready` can't say whether they were free.
fn began_with_free_places(service: Service, services: Services) -> Bool {
  service.design().names.all(name => places_taken(services, name) <= places_on_component)
}

// This doesn't call `lacks_a_new_place`, as the route does, so that one slip can't change both.
fn fits_and_gained_only_free_places(before: Service?, after: Service?, services: Services) -> Bool {
  (some(was), some(now)) = (before, after) else return true
  if now.status is not :probation(_) | :accepted(_) { return true }
  now.fits()
    and now.design().names.all(
      name => was.design().names.has(name) or places_taken(services, name) <= places_on_component
    )
}

// A probation holds the places that its acceptance needs, so this can only be false of data from
// before there were places, which may have more probations on a component than can be accepted.
fn is_within_limit_in_older_data(service: Service, services: Services) -> Bool {
  service.status is not :accepted(_)
    or service.design().names
      .all(name => services.count_by(it => it.accepted_on, name) <= places_on_component)
}
