// The stored tables, and what's always true of them. changes/ has the two changes that edit many
// rows at once, and rules/ has the rules that every change has to keep.
import error
import settings
import server/saved_state { Tx }
import server/store
import ./access
import ./component { Catalog, Component, NeedList, check_registered }
import ./design
import ./name { Name }
import ./needs { has_no_cycle, listed_needs, needs_itself }
import ./percent { Percent }
import ./person { Signature }
import ./quota
import ./service {
  Policy, Reopening, Ruling, RulingsOnNeeds, Service, Services, places_on_component, places_taken,
}
import ./workload

part changes/figure, changes/needs
part rules/components, rules/proposals, rules/reviewers, rules/probations, rules/acceptances
part rules/signatures, rules/quotas, rules/places
part proofs/state

pub type State {
  pub components: Catalog = store.Table(),
  pub services: Services = store.Table(),
  pub rulings_on_needs: RulingsOnNeeds = store.Table(),
}

pub State is store.Tables

pub const database = saved_state.Database<State>.new()

// What's true of the data at every moment. `State.rules` proves that each change keeps it so.
pub spec fn State.is_valid(self) -> Bool {
  has_no_cycle(@components)
    and @has_sound_designs()
    and @has_current_holders()
    and @has_only_merited_acceptances()
}

// The claims about a design's availability and components rest on this.
spec fn State.has_sound_designs(self) -> Bool {
  every key: Text {
    if @services.row(key) is some(service) {
      service.is_sound()
        and every name in service.proposal.design.names { @components.row(name) is not none }
    }
  }
}

spec fn State.has_current_holders(self) -> Bool {
  every key: Text {
    if @services.row(key) is some(service) and service.holds_places() {
      service.is_current(@components)
    }
  }
}

spec fn State.has_only_merited_acceptances(self) -> Bool {
  every key: Text {
    if @services.row(key) is some(service) and service.status is :accepted(_) {
      service.merits_acceptance(key, @components, @rulings_on_needs)
    }
  }
}

pub proof fn new_state_is_valid() { claim State {}.is_valid() }

// A service as it stands with today's needs. Fails with 404 if there's none of that name.
pub fn State.service(self, key: Text) -> Service {
  claim succeeds == (@services.row(key) is not none)
  claim if succeeds and @services.row(key) is some(saved) {
    identical(result, Service { ..saved, expansion: result.expansion })
      and (not saved.holds_places() or identical(result, saved))
  }

  claim if succeeds and @is_valid() {
    result.is_sound() and (not result.fits() or result.is_current(@components))
  }

  var service = error.found(@services.get(key))
  if not service.holds_places() { service.follow_needs(@components) }
  service
}

pub State is saved_state.Stored {
  keeps_members = true

  // Every rule is checked on every change, and each subject's are in a file of rules/. A
  // `keeps_rule` is proved too. A `guard_rule` isn't, usually because it's about the caller's role,
  // which the prover doesn't know.
  //
  // Each pass over the changed services adds about 4% to the largest reopening.
  fn rules(before: State, after: State, edit tx: Tx) {
    // A new table won't compile until it's listed here.
    State { components, services: _, rulings_on_needs: _ } = after
    author = Author { id: tx.user_id, name: tx.members.get(tx.user_id)?.name, time: tx.now }

    check_components(before, after, author, edit tx)
    check_proposals(before, after, edit tx)
    check_reviewers(before, after, author, edit tx)
    check_probations(before, after, edit tx)
    check_acceptances(before, after, edit tx)
    check_signatures(before, after, author, edit tx)
    check_quotas(before, after, edit tx)

    // This comes last, since the first rule that's broken decides the reply, and only this one has
    // a refusal that an honest request can get.
    check_places(before, after, edit tx)

    // These cover the rows that a change doesn't edit too. They're proved, and never run. Only the
    // tests that break a rule on purpose skip them.
    if not tx.skips_proof {
      proved require if before.is_valid() { after.has_sound_designs() }
      proof needs.stays_free_of_cycles(before.components, components)
      proved require if before.is_valid() { has_no_cycle(components) }
      proof holders_stay_current(before, after)
      proved require if before.is_valid() { after.has_current_holders() }
      proof acceptances_stay_merited(before, after)
      proved require if before.is_valid() { after.has_only_merited_acceptances() }
    }
  }
}

// No rule may refuse an owner's figure, or services would stay accepted on the old one. So each
// `guard_rule` is followed by this, which proves that it holds whenever a figure is confirmed.
inline fn never_refuses_a_figure(holds: Bool, before: State, after: State, tx: Tx) {
  if not tx.skips_proof {
    proved require if confirms_a_figure(before.components, after.components) { holds }
  }
}
