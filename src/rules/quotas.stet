// The rule on how many components and services a member may add.
part of state

inline fn check_quotas(before: State, after: State, edit tx: Tx) {
  State { components, services, .. } = after

  within_quota = components.all_changes(
    before.components,
    (_, was, now) => respects_component_quota(was, now, components, tx.user_id),
  )
    and services.all_changes(
      before.services,
      (_, was, now) => respects_service_quota(was, now, services, tx.user_id),
    )
  kept_within_quota =
    tx.keeps_rule("each record stays within the quota of the member who added it", within_quota)
  proved require kept_within_quota
}

fn respects_component_quota(
  before: Component?,
  after: Component?,
  components: Catalog,
  member_id: Text,
) -> Bool {
  if before is some(was) { return after?.added_by == was.added_by }
  after?.added_by == member_id
    and components.count_by(it => it.added_by, member_id) <= quota.max_components
}

fn respects_service_quota(
  before: Service?,
  after: Service?,
  services: Services,
  member_id: Text,
) -> Bool {
  if before is some(was) { return after?.added_by == was.added_by }
  after?.added_by == member_id
    and services.count_by(it => it.added_by, member_id) <= quota.max_services
}
