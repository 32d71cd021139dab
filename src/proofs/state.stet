part of state

// Whether a service was accepted already, on the same proposal, needs and rulings.
spec fn is_same_acceptance(key: Text, now: Service, before: State, after: State) -> Bool {
  before.services.row(key) is some(was)
    and was.status is :accepted(_)
    and was.proposal == now.proposal
    and was.expansion == now.expansion
    and was.rulings == now.rulings
    and every name: Name {
      before.rulings_on_needs.row((key, name)) == after.rulings_on_needs.row((key, name))
    }
}

spec fn has_same_figures(service: Service, before: Catalog, after: Catalog) -> Bool {
  every name in service.design().names { before.row(name)?.figure == after.row(name)?.figure }
}

spec fn keeps_confirmations(before: Catalog, after: Catalog) -> Bool {
  every name: Text {
    before.row(name)?.confirmed is none or after.row(name)?.confirmed is not none
  }
}

// Whether each acceptance is merited, or else is an old one whose figures are the same or still
// enough.
spec fn has_weighed_acceptances(before: State, after: State) -> Bool {
  every key: Text {
    if after.services.row(key) is some(now) and now.status is :accepted(_) {
      (now.merits_acceptance(key, after.components, after.rulings_on_needs)
          or is_same_acceptance(key, now, before, after))
        and (now.design().sustains(now.proposal.promise, after.components)
          or has_same_figures(now, before.components, after.components))
    }
  }
}

// The rules look only at what a change edits. This shows that they're enough for the other rows.
proof fn acceptances_stay_merited(before: State, after: State) {
  require if before.is_valid() {
    keeps_confirmations(before.components, after.components)
      and has_weighed_acceptances(before, after)
  }

  claim if before.is_valid() { after.has_only_merited_acceptances() }

  prove every key: Text {
    if before.is_valid() and after.services.row(key) is some(now) and now.status is :accepted(_) {
      now.merits_acceptance(key, after.components, after.rulings_on_needs)
    }
  } by {
    if after.services.row(key) is some(now)
        and has_same_figures(now, before.components, after.components) {
      design.only_its_figures_count(
        now.design().model,
        now.design().needs,
        now.design().names,
        before.components,
        after.components,
        [],
      )
    }
  }
}

spec fn State.sustains_acceptances_on(self, component: Text) -> Bool {
  every key: Text {
    if @services.row(key) is some(service) and service.is_accepted_on(component) {
      service.design().sustains(service.proposal.promise, @components)
    }
  }
}

spec fn confirms_a_figure(before: Catalog, after: Catalog) -> Bool {
  any name: Text {
    before.row(name) is some(was)
      and after.row(name) is some(now)
      and (now.figure != was.figure or now.confirmed != was.confirmed)
  }
}

proof fn only_dependents_fall_short(before: State, after: Catalog, changed: Text) {
  require after.differs_only_at(before.components, changed)
  claim every key: Text {
    if before.is_valid() and falls_short(before.services.row(key), after) {
      before.services.row(key) is some(was) and was.is_accepted_on(changed)
    }
  } by {
    if before.services.row(key) is some(was) and has_same_figures(was, before.components, after) {
      design.only_its_figures_count(
        was.design().model,
        was.design().needs,
        was.design().names,
        before.components,
        after,
        [],
      )
    }
  }
}

spec fn has_same_needs(service: Service, before: Catalog, after: Catalog) -> Bool {
  every name in service.design().names { listed_needs(after, name) == listed_needs(before, name) }
}

// A service that was current stays so, unless the needs of something that it reaches have changed.
proof fn holders_stay_current(before: State, after: State) {
  require if before.is_valid() {
    every key: Text {
      if after.services.row(key) is some(now) and now.holds_places() {
        now.is_current(after.components)
          or (now.is_sound()
            and now.is_current(before.components)
            and has_same_needs(now, before.components, after.components))
      }
    }
  }

  claim if before.is_valid() { after.has_current_holders() }

  prove every key: Text {
    if before.is_valid() and after.services.row(key) is some(now) and now.holds_places() {
      now.is_current(after.components)
    }
  } by {
    if after.services.row(key) is some(now) and not now.is_current(after.components) {
      design.stays_current(now.design(), before.components, after.components)
    }
  }
}

// Whether just these services have been brought up to date, and of those just `reopened` reopened.
spec fn State.has_recalculated(
  self,
  keys: [Text],
  before: Services,
  reopened: [Text],
  why: Reopening,
) -> Bool {
  (every key: Text {
    follows_needs(before.row(key), @services.row(key), reopened.has(key), why)
  })
    and (every key: Text {
      keys.has(key) or identical(@services.row(key), before.row(key))
    })
    and every key in keys {
      if before.row(key) is some(was) and was.is_sound() {
        @services.row(key) is some(now)
          and now.is_sound()
          and now.is_current(@components)
          and not (reopened.has(key) and now.merits_acceptance(key, @components, @rulings_on_needs))
      }
    }
}
