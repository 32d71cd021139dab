// The stored data, and the rules that every change to it has to keep.
import server/saved_state { Tx }
import server/store
import ./access
import ./component { Component }

pub data ComponentIndexes { owner: store.Index<Text> }

pub ComponentIndexes is store.Indexes<Text, Component> {
  fn add_keys(edit self, _name: Text, component: Component) { @owner.add(component.owner.id) }
}

pub type Catalog = store.Table<Text, Component, store.InMemory, ComponentIndexes>

pub type State { pub components: Catalog = store.Table() }
pub State is store.Tables

pub const database = saved_state.Database<State>.new()

pub State is saved_state.Stored {
  keeps_members = true

  fn rules(before: State, after: State, edit tx: Tx) {
    // A new table won't compile until it's listed here.
    State { components } = after

    components_stay = components.all_changes(before.components, (_, _, now) => now is not none)
    kept_components = tx.keeps_rule("a component is never removed", components_stay)
    proved require kept_components

    only_owners = components.all_changes(
      before.components,
      (_, was, now) => respects_owner(was, now, tx.user_id),
    )
    kept_only_owners = tx.keeps_rule("only its owner confirms or changes a figure", only_owners)
    proved require kept_only_owners

    same_owners = components.all_changes(
      before.components,
      (_, was, now) => was is none or was?.owner == now?.owner,
    )
    tx.guard_rule(
      "only an admin transfers a component",
      same_owners or tx.role >= access.admin_rank,
    )
  }
}

fn respects_owner(before: Component?, after: Component?, user_id: Str) -> Bool {
  now = after else return true
  was = before else return now.confirmed is none
  if now.figure == was.figure and now.confirmed == was.confirmed { return true }
  was.owner.id == user_id and now.confirmed is some(signature) and signature.by.id == user_id
}
