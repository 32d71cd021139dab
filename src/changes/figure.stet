// An owner's new figure, and the acceptances that it reopens.
part of state

// Whether this is an accepted service whose promise is more than the catalog's figures sustain.
pub spec fn falls_short(row: Service?, catalog: Catalog) -> Bool {
  row is some(service)
    and service.status is :accepted(_)
    and not service.design().sustains(service.proposal.promise, catalog)
}

// Whether the listed services have been reopened for this reason, and nothing else has changed.
pub spec fn are_reopened(keys: [Text], before: Services, after: Services, why: Reopening) -> Bool {
  (every i, key in keys { not keys[..i].has(key) })
    and (every key: Text { keys.has(key) or identical(after.row(key), before.row(key)) })
    and every key in keys {
      before.row(key) is some(was)
        and was.is_accepted_on(why.component)
        and identical(after.row(key), some(Service { ..was, status: :reopened(why) }))
    }
}

// Saves an owner's figure, and reopens each acceptance that it no longer supports. Returns the
// names of those services.
pub fn State.confirm_figure(
  edit self,
  name: Name,
  figure: Percent,
  signed: Signature,
) -> List<Text> {
  // An owner is never turned away, whatever their figure does to the services that depend on it.
  claim succeeds == ((old @components).row(name)?.owner.id == signed.by.id)
  claim if succeeds {
    @components.differs_only_at(old @components, name)
      and (old @components).row(name) is some(was)
      and @components.row(name) == Component { ..was, figure, confirmed: signed }
  }

  // The result names exactly the services that were reopened, which are those that now fall short.
  claim if succeeds {
    are_reopened(result, old @services, @services, Reopening { component: name, figure, signed })
  }

  claim if succeeds and (old self).is_valid() {
    every key: Text {
      result.has(key) == falls_short((old @services).row(key), @components)
    }
  }

  // `State.rules` needs these.
  claim if succeeds and (old self).has_sound_designs() { @sustains_acceptances_on(name) }
  claim if succeeds {
    every key: Text {
      if @services.row(key) is some(service) and service.is_accepted_on(name) {
        service.is_supported(@components)
      }
    }
  }

  claim if succeeds {
    every key in result {
      (old @services).row(key) is some(was) and not was.is_supported(@components)
    }
  }

  if error.found(@components.get(name)).owner.id != signed.by.id {
    fail error.forbidden("only a component's owner confirms its figure", code: "not_owner")
  }

  _ = @components.update(name, component => {
    component.figure = figure
    component.confirmed = signed
  })

  var reopened = List<Text>()
  reopening = Reopening { component: name, figure, signed }
  dependents = @services.all_with_key(it => it.accepted_on, name).keys()
  for done, key in dependents {
    invariant every other in reopened { dependents[..done].has(other) }
    invariant are_reopened(reopened, old @services, @services, reopening)
    invariant every other in reopened {
      (old @services).row(other) is some(was) and not was.is_supported(@components)
    }

    invariant every other: Text {
      if @services.row(other) is some(row) and row.is_accepted_on(name) {
        dependents[done..].has(other) or row.is_supported(@components)
      }
    }

    invariant if (old self).has_sound_designs() {
      every other in dependents[..done] {
        reopened.has(other) == falls_short((old @services).row(other), @components)
      }
    }

    prove not dependents[..done].has(key)
    prove identical(@services.row(key), (old @services).row(key))
    var service = @services.get(key) else panic("an index lists only rows that exist")
    if service.is_supported(@components) { continue }
    service.status = :reopened(reopening)
    @services.put(key, service)
    reopened.push(key)
  }

  proof only_dependents_fall_short(old self, @components, name)
  reopened
}
