// The stored data, and the rules that every change to it has to keep.
import error
import settings
import server/saved_state { Tx }
import server/store
import ./access
import ./component { Catalog, Component, NeedList, check_registered }
import ./design
import ./name { Name }
import ./needs { has_no_cycle, listed_needs, needs_itself }
import ./percent { Percent }
import ./person { Signature }
import ./quota
import ./service {
  Policy, Reopening, Ruling, RulingsOnNeeds, Service, Services, places_on_component, places_taken,
}

part changes/figure, changes/needs
part proofs/state

pub type State {
  pub components: Catalog = store.Table(),
  pub services: Services = store.Table(),
  pub rulings_on_needs: RulingsOnNeeds = store.Table(),
}

pub State is store.Tables

pub const database = saved_state.Database<State>.new()

// What's true of the data at every moment. `State.rules` proves that each change keeps it so.
pub spec fn State.is_valid(self) -> Bool {
  has_no_cycle(@components)
    and @has_sound_designs()
    and @has_current_holders()
    and @has_only_fit_acceptances()
}

// The claims about a design's availability and components rest on this.
spec fn State.has_sound_designs(self) -> Bool {
  every key: Text {
    if @services.row(key) is some(service) {
      service.is_sound()
        and every name in service.proposal.design.names { @components.row(name) is not none }
    }
  }
}

spec fn State.has_current_holders(self) -> Bool {
  every key: Text {
    if @services.row(key) is some(service) and service.holds_places() {
      service.is_current(@components)
    }
  }
}

spec fn State.has_only_fit_acceptances(self) -> Bool {
  every key: Text {
    if @services.row(key) is some(service) and service.status is :accepted(_) {
      service.is_fit(key, @components, @rulings_on_needs)
    }
  }
}

pub proof fn new_state_is_valid() { claim State {}.is_valid() }

// A service as it stands with today's needs. Fails with 404 if there's none of that name.
pub fn State.service(self, key: Text) -> Service {
  claim succeeds == (@services.row(key) is not none)
  claim if succeeds and @services.row(key) is some(saved) {
    identical(result, Service { ..saved, reach: result.reach })
      and (not saved.holds_places() or identical(result, saved))
  }

  claim if succeeds and @is_valid() {
    result.is_sound() and (not result.fits() or result.is_current(@components))
  }

  var service = error.found(@services.get(key))
  if not service.holds_places() { service.follow_needs(@components) }
  service
}

pub State is saved_state.Stored {
  keeps_members = true

  // Every rule is checked on every change. Those with a `proved require` are proved too. The
  // prover doesn't know a caller's role, so the rules about roles are only checked.
  //
  // Each pass over the changed services adds about 4% to the largest reopening.
  fn rules(before: State, after: State, edit tx: Tx) {
    // A new table won't compile until it's listed here.
    State { components, services, rulings_on_needs } = after
    author = Author { id: tx.user_id, name: tx.members.get(tx.user_id)?.name, time: tx.now }

    components_stay = components.all_changes(before.components, (_, _, now) => now is not none)
    kept_components = tx.keeps_rule("a component is never removed", components_stay)
    proved require kept_components

    only_owners = components.all_changes(
      before.components,
      (_, was, now) => respects_owner(was, now, tx.user_id),
    )
    kept_only_owners = tx.keeps_rule("only its owner confirms or changes a figure", only_owners)
    proved require kept_only_owners

    owners_list =
      components.all_changes(before.components, (_, was, now) => has_owners_needs(was, now, author))
    kept_owners_list =
      tx.keeps_rule("only its owner lists a component's needs, and signs them", owners_list)
    proved require kept_owners_list

    sound_needs = components.all_changes(
      before.components,
      (name, was, now) => has_sound_needs_if_new(name, was, now, components),
    )
    kept_sound_needs =
      tx.keeps_rule("a component needs only registered ones, and never itself", sound_needs)
    proved require kept_sound_needs

    same_owners = components.all_changes(
      before.components,
      (_, was, now) => was is none or was?.owner == now?.owner,
    )
    tx.guard_rule(
      "only an admin transfers a component",
      same_owners or tx.role >= access.admin_rank,
    )

    known_components = services.all_new_values(
      before.services,
      service => service.proposal.design.model.names(),
      names => names.all(name => components.has(name)),
    )
    kept_known_components =
      tx.keeps_rule("a model names only registered components", known_components)
    proved require kept_known_components

    only_developers = services.all_changes(
      before.services,
      (key, was, now) => respects_developer(was, now, tx.user_id)
        and (was is none
          or was?.revision == now?.revision
          or rulings_on_needs.count_under(key) == 0),
    )
    kept_only_developers = tx.keeps_rule(
      "only its developer revises a service, and that clears its rulings",
      only_developers,
    )
    proved require kept_only_developers

    same_developers = services.all_changes(
      before.services,
      (_, was, now) => was is none or was?.developer == now?.developer,
    )
    tx.guard_rule(
      "only an admin transfers a service",
      same_developers or tx.role >= access.admin_rank,
    )

    has_no_review = services.all_changes(before.services, (_, was, now) => not is_review(was, now))
    independent = has_no_review
      or services.all_changes(
        before.services,
        (_, was, now) => not is_review(was, now)
          or (was is some(service) and is_independent(service, tx.user_id)),
      )
    kept_independent = tx.keeps_rule("nobody reviews their own service", independent)
    proved require kept_independent

    ruled_fairly = rulings_on_needs.all_changes(
      before.rulings_on_needs,
      ((key, _), _, now) => is_fair_ruling(
        now,
        before.services.get(key),
        services.get(key),
        author,
      ),
    )
    kept_ruled_fairly =
      tx.keeps_rule("a ruling on a need is made and kept like any other", ruled_fairly)
    proved require kept_ruled_fairly

    needs_no_reviewer = has_no_review
      and rulings_on_needs.all_changes(before.rulings_on_needs, (_, _, now) => now is none)
    tx.guard_rule("only a reviewer reviews", needs_no_reviewer or tx.role >= access.reviewer_rank)

    length = settings.Given<Policy>.get().probation
    begun_fairly = services.all_changes(
      before.services,
      (key, was, now) => is_fair_if_begun(key, was, now, after, tx.now + length),
    )
    kept_begun_fairly =
      tx.keeps_rule("a probation begins with no obstacles, and has the set length", begun_fairly)
    proved require kept_begun_fairly

    after_probation = services.all_changes(
      before.services,
      (_, was, now) => respects_probation(was, now, tx.now) and remembers_probation(was, now),
    )
    kept_after_probation = tx.keeps_rule(
      "a service is accepted after a whole probation, as it was reviewed",
      after_probation,
    )
    proved require kept_after_probation

    only_ready = services.all_changes(
      before.services,
      (key, was, now) => is_ready_if_accepted(key, was, now, after),
    )
    kept_only_ready = tx.keeps_rule("a service is accepted only if it's ready", only_ready)
    proved require kept_only_ready

    // Only a change of needs can make a service gain a component, so a figure skips this pass.
    gains_fairly = components.all_changes(
      before.components,
      (_, was, now) => was?.needs == now?.needs,
    )
      or services.all_changes(
        before.services,
        (_, was, now) => has_room_for_gains(was, now, services),
      )
    kept_gains_fairly = tx.keeps_rule(
      "a service that holds places still fits, and gains only free ones",
      gains_fairly,
    )
    proved require kept_gains_fairly

    still_supported = components.all_changes(
      before.components,
      (name, was, now) => was is none
        or was?.figure == now?.figure
        or after.supports_acceptances_on(name),
    )
    kept_still_supported =
      tx.keeps_rule("no acceptance outlasts the figures that support it", still_supported)
    proved require kept_still_supported

    with_cause = services.all_changes(
      before.services,
      (key, was, now) => has_cause_if_reopened(key, was, now, after),
    )
    kept_with_cause = tx.keeps_rule("only an unsupported acceptance is reopened", with_cause)
    proved require kept_with_cause

    signed_truly = components.all_changes(
      before.components,
      (_, was, now) => now?.confirmed is not some(signature)
        or was?.confirmed == signature
        or author.gave(signature),
    ) and services.all_changes(before.services, (_, was, now) => is_signed_by(was, now, author))
    kept_signed_truly =
      tx.keeps_rule("a signature says who made the change, and when", signed_truly)
    proved require kept_signed_truly

    within_quota = components.all_changes(
      before.components,
      (_, was, now) => if was is some(component) {
        now?.added_by == component.added_by
      } else {
        now?.added_by == tx.user_id
          and components.count_by(it => it.added_by, tx.user_id) <= quota.max_components
      },
    )
      and services.all_changes(before.services, (_, was, now) => if was is some(service) {
        now?.added_by == service.added_by
      } else {
        now?.added_by == tx.user_id
          and services.count_by(it => it.added_by, tx.user_id) <= quota.max_services
      })

    kept_within_quota =
      tx.keeps_rule("each record stays within the quota of the member who added it", within_quota)
    proved require kept_within_quota

    // Only data from before there were places can have more probations than this leaves room for.
    within_limit = services.all_changes(
      before.services,
      (_, _, now) => now is not some(service) or after.has_room_for(service),
    )
    tx.guard_rule(
      "a component has a limited number of accepted dependents",
      within_limit,
      message: "At most 250 accepted services may depend on one component.",
    )

    // These cover the rows that a change doesn't edit too. They're proved, and never run. Only the
    // tests that break a rule on purpose skip them.
    if not tx.skips_proof {
      proved require if before.is_valid() { after.has_sound_designs() }
      proof needs.stays_free_of_cycles(before.components, components)
      proved require if before.is_valid() { has_no_cycle(components) }
      proof holders_stay_current(before, after)
      proved require if before.is_valid() { after.has_current_holders() }
      proof acceptances_stay_fit(before, after)
      proved require if before.is_valid() { after.has_only_fit_acceptances() }

      // No rule may refuse an owner's figure, or services would stay accepted on the old one. So
      // this lists each rule that isn't proved for every change.
      proved require if confirms_a_figure(before.components, components) {
        same_owners and same_developers and needs_no_reviewer and within_limit
      }
    }
  }
}

fn respects_owner(before: Component?, after: Component?, user_id: Str) -> Bool {
  now = after else return true
  was = before else return now.confirmed is none
  if now.figure == was.figure and now.confirmed == was.confirmed { return true }
  was.owner.id == user_id and now.confirmed is some(signature) and signature.by.id == user_id
}

fn has_owners_needs(before: Component?, after: Component?, author: Author) -> Bool {
  now = after else return true
  was = before else return now.needs.is_empty() and now.needs_listed is none
  if now.needs == was.needs and now.needs_listed == was.needs_listed { return true }
  was.owner.id == author.id and now.needs_listed is some(signature) and author.gave(signature)
}

fn has_sound_needs_if_new(
  name: Text,
  before: Component?,
  after: Component?,
  components: Catalog,
) -> Bool {
  now = after else return true
  if now.needs.is_empty() or before?.needs == now.needs { return true }
  now.needs.all(need => components.has(need)) and not needs_itself(components, Name(name))
}

fn respects_developer(before: Service?, after: Service?, user_id: Str) -> Bool {
  now = after else return false
  if before is some(was) and was.revision == now.revision { return was.proposal == now.proposal }
  developer = before?.developer else now.developer
  developer.id == user_id and now.proposal.submitted.by.id == user_id and now.rulings.is_empty()
}

// Whether a service changed in a way that takes a reviewer.
fn is_review(before: Service?, after: Service?) -> Bool {
  (some(was), some(now)) = (before, after) else return false
  is_revised = now.revision != was.revision
  is_decided = match (was.status, now.status) {
    (:accepted(_), :reopened(_)) => false
    (:handed_back(_), :in_review) => not is_revised
    else => now.status != was.status
  }

  is_decided or (not is_revised and now.rulings != was.rulings)
}

// This doesn't call `Service.is_own`, as the routes do, so that one slip can't change both.
fn is_independent(service: Service, reviewer_id: Str) -> Bool {
  reviewer_id != service.developer.id and reviewer_id != service.proposal.submitted.by.id
}

// Whether a service's ruling may be replaced by this one, or removed if that's none.
fn is_fair_ruling(ruling: Ruling?, before: Service?, after: Service?, author: Author) -> Bool {
  (some(was), some(now)) = (before, after) else return false
  if was.status is :accepted(_) { return false }
  made = ruling else return now.revision != was.revision
  is_independent(was, author.id) and author.gave(made.signed)
}

fn is_fair_if_begun(
  key: Text,
  before: Service?,
  after: Service?,
  state: State,
  ends: Moment,
) -> Bool {
  now = after else return true
  if before?.status is some(:probation(_)) { return true }
  :probation(probation) = now.status else return true
  probation.ends == ends and now.is_ready(key, state) and took_free_places(now, state.services)
}

// The service holds its places by now, so `is_ready` can't say whether they were free.
fn took_free_places(service: Service, services: Services) -> Bool {
  service.design().names.all(name => places_taken(services, name) <= places_on_component)
}

// This doesn't call `lacks_a_new_place`, as the route does, so that one slip can't change both.
fn has_room_for_gains(before: Service?, after: Service?, services: Services) -> Bool {
  (some(was), some(now)) = (before, after) else return true
  if now.status is not :probation(_) | :accepted(_) { return true }
  now.fits()
    and now.design().names.all(
      name => was.design().names.has(name) or places_taken(services, name) <= places_on_component
    )
}

fn respects_probation(before: Service?, after: Service?, time: Moment) -> Bool {
  now = after else return true
  was = before else return now.status is :in_review
  is_same = now.proposal == was.proposal
  match (was.status, now.status) {
    (:probation(earlier), :probation(later)) => is_same and later == earlier
    (:probation(probation), :accepted(_)) => is_same and time >= probation.ends
    (:accepted(_), :accepted(_)) => is_same and now.rulings == was.rulings
    (:reopened(_), :accepted(_)) => is_same and was.served_terms() == now.terms()
    (_, :accepted(_)) => false
    else => true
  }
}

// Whether a service goes on knowing which terms served its probation, through to its reopening and
// any revisions after that.
fn remembers_probation(before: Service?, after: Service?) -> Bool {
  (some(was), some(now)) = (before, after) else return true
  if was.holds_places() {
    return now.served == was.served and now.proposal == was.proposal
  }

  if now.holds_places() { return now.served is not :replaced(_) }
  now.status is not :reopened(_)
    or was.status is not :reopened(_)
    or now.served_terms() == was.served_terms()
}

fn is_ready_if_accepted(key: Text, before: Service?, after: Service?, state: State) -> Bool {
  now = after else return true
  now.status is not :accepted(_)
    or (before?.status == now.status and before?.reach == now.reach)
    or (now.is_ready(key, state)
      and (before?.status is not some(:reopened(_)) or took_free_places(now, state.services)))
}

fn State.supports_acceptances_on(self, component: Text) -> Bool {
  claim if result and @has_sound_designs() { @sustains_acceptances_on(component) }

  @services
    .all_with_key(it => it.accepted_on, component)
    .values()
    .all(service => service.is_supported(@components))
}

fn has_cause_if_reopened(key: Text, before: Service?, after: Service?, state: State) -> Bool {
  (some(was), some(now)) = (before, after) else return true
  if now.status is not :reopened(_) or now.status == was.status { return true }
  was.status is :accepted(_)
    and if now.reach == was.reach {
      not was.is_supported(state.components)
    } else {
      not now.is_acceptable(key, state.components, state.rulings_on_needs)
    }
}

// Who is making a change, and when. Only a member has a name.
data Author { id: Text, name: Text?, time: Moment }

fn Author.gave(self, signature: Signature) -> Bool {
  signature.by.id == @id and signature.at == @time and (@name is none or @name == signature.by.name)
}

// Whether each proposal, ruling and status that a service has just been given is the author's.
fn is_signed_by(before: Service?, after: Service?, author: Author) -> Bool {
  now = after else return true
  is_revised = before?.revision != now.revision
  has_signed_status = before?.status == now.status or match now.status {
    :in_review => is_revised
    :probation(probation) => author.gave(probation.started)
    :accepted(acceptance) => author.gave(acceptance.signed())
    :handed_back(handback) => author.gave(handback.signed)
    :reopened(reopening) => author.gave(reopening.signed)
  }

  has_signed_status
    and (not is_revised or author.gave(now.proposal.submitted))
    and now.rulings.all((name, ruling) => {
      (before is some(was) and was.rulings.get(name) == ruling) or author.gave(ruling.signed)
    })
}

fn State.has_room_for(self, service: Service) -> Bool {
  service.status is not :accepted(_)
    or service.design().names
      .all(name => @services.count_by(it => it.accepted_on, name) <= places_on_component)
}
