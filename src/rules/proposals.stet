// The rules on what a service's model may name, and on who may revise or transfer it.
part of state

inline fn check_proposals(before: State, after: State, edit tx: Tx) {
  State { components, services, rulings_on_needs } = after

  known_components = services.all_new_values(
    before.services,
    service => service.proposal.design.model.names(),
    names => names.all(name => components.has(name)),
  )
  kept_known_components =
    tx.keeps_rule("a model names only registered components", known_components)
  proved require kept_known_components

  only_developers = services.all_changes(
    before.services,
    (key, was, now) => respects_developer(was, now, tx.user_id)
      and (was is none or was?.revision == now?.revision or rulings_on_needs.count_under(key) == 0),
  )
  kept_only_developers = tx.keeps_rule(
    "only its developer revises a service, and that clears its rulings",
    only_developers,
  )
  proved require kept_only_developers

  same_developers = services.all_changes(
    before.services,
    (_, was, now) => was is none or was?.developer == now?.developer,
  )
  tx.guard_rule(
    "only an admin transfers a service",
    same_developers or tx.role >= access.admin_rank,
  )
  never_refuses_a_figure(same_developers, before, after, tx)
}

fn respects_developer(before: Service?, after: Service?, user_id: Str) -> Bool {
  now = after else return false
  if before is some(was) and was.revision == now.revision { return was.proposal == now.proposal }
  developer = before?.developer else now.developer
  developer.id == user_id and now.proposal.submitted.by.id == user_id and now.rulings.is_empty()
}
