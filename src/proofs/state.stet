part of state

// Whether a service was accepted already, on the same proposal and rulings.
spec fn is_same_acceptance(before: Service?, now: Service) -> Bool {
  before is some(was)
    and was.status is :accepted(_)
    and was.proposal == now.proposal
    and was.rulings == now.rulings
}

spec fn has_same_figures(service: Service, before: Catalog, after: Catalog) -> Bool {
  every name in service.design().names { before.row(name)?.figure == after.row(name)?.figure }
}

spec fn keeps_confirmations(before: Catalog, after: Catalog) -> Bool {
  every name: Text {
    before.row(name)?.confirmed is none or after.row(name)?.confirmed is not none
  }
}

// Whether each acceptance is fit, or else is an old one whose figures are the same or still enough.
spec fn has_weighed_acceptances(before: State, after: State) -> Bool {
  every key: Text {
    if after.services.row(key) is some(now) and now.status is :accepted(_) {
      (now.is_fit(key, after.components, after.rulings_on_needs)
          or is_same_acceptance(before.services.row(key), now))
        and (now.design().sustains(now.proposal.promise, after.components)
          or has_same_figures(now, before.components, after.components))
    }
  }
}

// The rules look only at what a change edits. This shows that they're enough for the other rows.
proof fn acceptances_stay_fit(before: State, after: State) {
  require if before.is_valid() {
    keeps_confirmations(before.components, after.components)
      and has_weighed_acceptances(before, after)
  }

  claim if before.is_valid() { after.has_only_fit_acceptances() }

  prove every key: Text {
    if before.is_valid() and after.services.row(key) is some(now) and now.status is :accepted(_) {
      now.is_fit(key, after.components, after.rulings_on_needs)
    }
  } by {
    if after.services.row(key) is some(now)
        and has_same_figures(now, before.components, after.components) {
      design.only_its_figures_count(
        now.design().model,
        now.design().needs,
        now.design().names,
        before.components,
        after.components,
        [],
      )
    }
  }
}

spec fn State.sustains_acceptances_on(self, component: Text) -> Bool {
  every key: Text {
    if @services.row(key) is some(service) and service.is_accepted_on(component) {
      service.design().sustains(service.proposal.promise, @components)
    }
  }
}

spec fn confirms_a_figure(before: Catalog, after: Catalog) -> Bool {
  any name: Text {
    before.row(name) is some(was)
      and after.row(name) is some(now)
      and (now.figure != was.figure or now.confirmed != was.confirmed)
  }
}

proof fn only_dependents_fall_short(before: State, after: Catalog, changed: Text) {
  require after.differs_only_at(before.components, changed)
  claim every key: Text {
    if before.is_valid() and falls_short(before.services.row(key), after) {
      before.services.row(key) is some(was) and was.is_accepted_on(changed)
    }
  } by {
    if before.services.row(key) is some(was) and has_same_figures(was, before.components, after) {
      design.only_its_figures_count(
        was.design().model,
        was.design().needs,
        was.design().names,
        before.components,
        after,
        [],
      )
    }
  }
}
