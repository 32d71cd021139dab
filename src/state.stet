// The stored data, and the rules that every change to it has to keep.
import server/saved_state { Tx }
import server/store
import ./access
import ./component { Catalog, Component }
import ./service { Service }

pub type State {
  pub components: Catalog = store.Table(),
  pub services: store.Table<Text, Service> = store.Table(),
}

pub State is store.Tables

pub const database = saved_state.Database<State>.new()

pub State is saved_state.Stored {
  keeps_members = true

  fn rules(before: State, after: State, edit tx: Tx) {
    // A new table won't compile until it's listed here.
    State { components, services } = after

    components_stay = components.all_changes(before.components, (_, _, now) => now is not none)
    kept_components = tx.keeps_rule("a component is never removed", components_stay)
    proved require kept_components

    only_owners = components.all_changes(
      before.components,
      (_, was, now) => respects_owner(was, now, tx.user_id),
    )
    kept_only_owners = tx.keeps_rule("only its owner confirms or changes a figure", only_owners)
    proved require kept_only_owners

    same_owners = components.all_changes(
      before.components,
      (_, was, now) => was is none or was?.owner == now?.owner,
    )
    tx.guard_rule(
      "only an admin transfers a component",
      same_owners or tx.role >= access.admin_rank,
    )

    known_components = services.all_new_values(
      before.services,
      service => service.proposal.design.model.names(),
      names => names.all(name => components.has(name)),
    )
    tx.guard_rule("a model names only registered components", known_components)

    only_developers = services.all_changes(
      before.services,
      (_, was, now) => respects_developer(was, now, tx.user_id),
    )
    kept_only_developers = tx.keeps_rule(
      "only its developer revises a service, and that clears its rulings",
      only_developers,
    )
    proved require kept_only_developers

    independent = services.all_changes(
      before.services,
      (_, was, now) => not is_review(was, now)
        or (was is some(service) and not service.is_own(tx.user_id)),
    )
    kept_independent = tx.keeps_rule("nobody reviews their own service", independent)
    proved require kept_independent

    has_no_review = services.all_changes(before.services, (_, was, now) => not is_review(was, now))
    tx.guard_rule("only a reviewer reviews", has_no_review or tx.role >= access.reviewer_rank)

    after_probation =
      services.all_changes(before.services, (_, was, now) => respects_probation(was, now, tx.now))
    kept_after_probation = tx.keeps_rule(
      "a service is accepted after a whole probation, as it was reviewed",
      after_probation,
    )
    proved require kept_after_probation

    only_ready = services.all_changes(
      before.services,
      (_, was, now) => is_ready_if_accepted(was, now, components),
    )
    kept_only_ready = tx.keeps_rule("a service is accepted only if it's ready", only_ready)
    proved require kept_only_ready
  }
}

fn respects_owner(before: Component?, after: Component?, user_id: Str) -> Bool {
  now = after else return true
  was = before else return now.confirmed is none
  if now.figure == was.figure and now.confirmed == was.confirmed { return true }
  was.owner.id == user_id and now.confirmed is some(signature) and signature.by.id == user_id
}

fn respects_developer(before: Service?, after: Service?, user_id: Str) -> Bool {
  now = after else return false
  if before is some(was) and was.revision == now.revision { return was.proposal == now.proposal }
  developer = before?.developer else now.developer
  developer.id == user_id and now.proposal.submitted.by.id == user_id and now.rulings.is_empty()
}

// Whether a service changed in a way that takes a reviewer.
fn is_review(before: Service?, after: Service?) -> Bool {
  (some(was), some(now)) = (before, after) else return false
  now.revision == was.revision and (now.rulings != was.rulings or now.status != was.status)
}

fn respects_probation(before: Service?, after: Service?, time: Moment) -> Bool {
  now = after else return true
  was = before else return now.status is :in_review
  is_same = now.proposal == was.proposal
  match (was.status, now.status) {
    (:probation(earlier), :probation(later)) => is_same and later == earlier
    (:probation(probation), :accepted(_)) => is_same and time >= probation.ends
    (:accepted(_), :accepted(_)) => is_same and now.rulings == was.rulings
    (_, :accepted(_)) => false
    else => true
  }
}

fn is_ready_if_accepted(before: Service?, after: Service?, components: Catalog) -> Bool {
  now = after else return true
  now.status is not :accepted(_) or before?.status == now.status or now.is_ready(components)
}
