// The rules on when a service may be accepted, and when it has to be reopened.
part of state

inline fn check_acceptances(before: State, after: State, edit tx: Tx) {
  State { components, services, .. } = after

  only_ready = services.all_changes(
    before.services,
    (key, was, now) => is_ready_if_accepted(key, was, now, after),
  )
  kept_only_ready = tx.keeps_rule("a service is accepted only if it's ready", only_ready)
  proved require kept_only_ready

  still_supported = components.all_changes(
    before.components,
    (name, was, now) => was is none
      or was?.figure == now?.figure
      or after.supports_acceptances_on(name),
  )
  kept_still_supported =
    tx.keeps_rule("no acceptance outlasts the figures that support it", still_supported)
  proved require kept_still_supported

  with_cause = services.all_changes(
    before.services,
    (key, was, now) => has_cause_if_reopened(key, was, now, after),
  )
  kept_with_cause = tx.keeps_rule("only an unsupported acceptance is reopened", with_cause)
  proved require kept_with_cause
}

fn is_ready_if_accepted(key: Text, before: Service?, after: Service?, state: State) -> Bool {
  now = after else return true
  now.status is not :accepted(_)
    or (before?.status == now.status and before?.expansion == now.expansion)
    or (now.is_ready(key, state)
      and (before?.status is not some(:reopened(_)) or began_with_free_places(now, state.services)))
}

fn State.supports_acceptances_on(self, component: Text) -> Bool {
  claim if result and @has_sound_designs() { @sustains_acceptances_on(component) }

  @services
    .all_with_key(it => it.accepted_on, component)
    .values()
    .all(service => service.is_supported(@components))
}

fn has_cause_if_reopened(key: Text, before: Service?, after: Service?, state: State) -> Bool {
  (some(was), some(now)) = (before, after) else return true
  if now.status is not :reopened(_) or now.status == was.status { return true }
  was.status is :accepted(_)
    and if now.expansion == was.expansion {
      not was.is_supported(state.components)
    } else {
      not now.is_acceptable(key, state.components, state.rulings_on_needs)
    }
}
