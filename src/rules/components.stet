// The rules on who may change a component, and on what it may need.
part of state

inline fn check_components(before: State, after: State, author: Author, edit tx: Tx) {
  State { components, .. } = after

  components_stay = components.all_changes(before.components, (_, _, now) => now is not none)
  kept_components = tx.keeps_rule("a component is never removed", components_stay)
  proved require kept_components

  only_owners =
    components.all_changes(before.components, (_, was, now) => respects_owner(was, now, tx.user_id))
  kept_only_owners = tx.keeps_rule("only its owner confirms or changes a figure", only_owners)
  proved require kept_only_owners

  owners_list =
    components.all_changes(before.components, (_, was, now) => has_owners_needs(was, now, author))
  kept_owners_list =
    tx.keeps_rule("only its owner lists a component's needs, and signs them", owners_list)
  proved require kept_owners_list

  sound_needs = components.all_changes(
    before.components,
    (name, was, now) => has_sound_needs_if_new(name, was, now, components),
  )
  kept_sound_needs =
    tx.keeps_rule("a component needs only registered ones, and never itself", sound_needs)
  proved require kept_sound_needs

  same_owners = components.all_changes(
    before.components,
    (_, was, now) => was is none or was?.owner == now?.owner,
  )
  tx.guard_rule("only an admin transfers a component", same_owners or tx.role >= access.admin_rank)
  never_refuses_a_figure(same_owners, before, after, tx)
}

fn respects_owner(before: Component?, after: Component?, user_id: Str) -> Bool {
  now = after else return true
  was = before else return now.confirmed is none
  if now.figure == was.figure and now.confirmed == was.confirmed { return true }
  was.owner.id == user_id and now.confirmed is some(signature) and signature.by.id == user_id
}

fn has_owners_needs(before: Component?, after: Component?, author: Author) -> Bool {
  now = after else return true
  was = before else return now.needs.is_empty() and now.needs_listed is none
  if now.needs == was.needs and now.needs_listed == was.needs_listed { return true }
  was.owner.id == author.id and now.needs_listed is some(signature) and author.gave(signature)
}

fn has_sound_needs_if_new(
  name: Text,
  before: Component?,
  after: Component?,
  components: Catalog,
) -> Bool {
  now = after else return true
  if now.needs.is_empty() or before?.needs == now.needs { return true }
  now.needs.all(need => components.has(need)) and not needs_itself(components, Name(name))
}
