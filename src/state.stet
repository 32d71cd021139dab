// The stored data, and the rules that every change to it has to keep.
import server/saved_state { Tx }
import server/store
import ./access
import ./component { Catalog, Component }
import ./service { Service }

pub type State {
  pub components: Catalog = store.Table(),
  pub services: store.Table<Text, Service> = store.Table(),
}

pub State is store.Tables

pub const database = saved_state.Database<State>.new()

pub State is saved_state.Stored {
  keeps_members = true

  fn rules(before: State, after: State, edit tx: Tx) {
    // A new table won't compile until it's listed here.
    State { components, services } = after

    components_stay = components.all_changes(before.components, (_, _, now) => now is not none)
    kept_components = tx.keeps_rule("a component is never removed", components_stay)
    proved require kept_components

    only_owners = components.all_changes(
      before.components,
      (_, was, now) => respects_owner(was, now, tx.user_id),
    )
    kept_only_owners = tx.keeps_rule("only its owner confirms or changes a figure", only_owners)
    proved require kept_only_owners

    same_owners = components.all_changes(
      before.components,
      (_, was, now) => was is none or was?.owner == now?.owner,
    )
    tx.guard_rule(
      "only an admin transfers a component",
      same_owners or tx.role >= access.admin_rank,
    )

    known_components = services.all_new_values(
      before.services,
      service => service.proposal.design.model.names(),
      names => names.all(name => components.has(name)),
    )
    tx.guard_rule("a model names only registered components", known_components)
  }
}

fn respects_owner(before: Component?, after: Component?, user_id: Str) -> Bool {
  now = after else return true
  was = before else return now.confirmed is none
  if now.figure == was.figure and now.confirmed == was.confirmed { return true }
  was.owner.id == user_id and now.confirmed is some(signature) and signature.by.id == user_id
}
