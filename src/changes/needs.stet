// An owner's new list of needs, and the services that have to follow it.
part of state

// Whether a service has at most had its expansion updated, and been reopened if `is_reopened` says
// so.
pub spec fn follows_needs(
  before: Service?,
  after: Service?,
  is_reopened: Bool,
  why: Reopening,
) -> Bool {
  (some(was), some(now)) =
    (before, after) else return before is none and after is none and not is_reopened
  identical(now, Service { ..was, expansion: now.expansion, status: now.status })
    and (now.expansion == was.expansion or (was.holds_places() and now.fits()))
    and if is_reopened {
      was.status is :accepted(_) and now.status == :reopened(why) and now.expansion != was.expansion
    } else {
      now.status == was.status
    }
}

// Saves what an owner says that their component needs. Returns the names of the services that this
// reopens. A failure may leave edits behind, so the caller has to discard them, as the store does.
pub fn State.list_needs(edit self, name: Name, needed: NeedList, signed: Signature) -> List<Text> {
  claim if succeeds {
    @components.differs_only_at(old @components, name)
      and (old @components).row(name) is some(was)
      and @components.row(name) == Component { ..was, needs: needed, needs_listed: signed }
  }

  // The result names exactly the services that were reopened, and each of those has an obstacle.
  claim if succeeds {
    every key: Text {
      follows_needs((old @services).row(key), @services.row(key), result.has(key), Reopening {
        component: name,
        figure: none,
        signed,
      })
    }
  }

  claim if succeeds and (old self).is_valid() {
    every key in result {
      @services.row(key) is some(now)
        and not now.merits_acceptance(key, @components, @rulings_on_needs)
    }
  }

  var component = error.found(@components.get(name))
  if component.owner.id != signed.by.id {
    fail error.forbidden("only a component's owner lists its needs", code: "not_owner")
  }

  check_registered(needed, @components, "needs")
  component.needs = needed
  component.needs_listed = signed
  @components.put(name, component)
  if needs_itself(@components, name) {
    fail error.conflict("that would make the component need itself", code: "cycle")
  }

  holders = @services.all_with_key(it => it.accepted_on, name).keys()
    + @services.all_with_key(it => it.in_probation_on, name).keys()
  earlier = copy @services
  reopened = @recalculate(holders, Reopening { component: name, figure: none, signed })

  // Places are counted last, since a service that was reopened has given its own up.
  for key in holders {
    if lacks_a_new_place(earlier.get(key), @services.get(key), @services) {
      fail no_room(key, "would need a place on a component that has none left")
    }
  }

  reopened
}

// Brings these services up to date with today's needs, and reopens each acceptance that's left with
// an obstacle. Returns the names of those.
fn State.recalculate(edit self, holders: [Text], reopening: Reopening) -> List<Text> {
  proved require every i, key in holders { not holders[..i].has(key) }
  proved require every key in holders {
    @services.row(key) is some(service) and service.holds_places()
  }

  claim if succeeds { @has_recalculated(holders, old @services, result, reopening) }
  claim if succeeds {
    every key: Text {
      if (old @services).row(key) is some(was)
          and @services.row(key) is some(now)
          and was.status is :accepted(_)
          and now.expansion != was.expansion {
        result.has(key) != now.is_acceptable(key, @components, @rulings_on_needs)
      }
    }
  }

  var reopened = List<Text>(), steps = 0
  for done, key in holders {
    invariant @has_recalculated(holders[..done], old @services, reopened, reopening)
    invariant every other: Text {
      if (old @services).row(other) is some(was)
          and @services.row(other) is some(now)
          and was.status is :accepted(_)
          and now.expansion != was.expansion {
        reopened.has(other) != now.is_acceptable(other, @components, @rulings_on_needs)
      }
    }

    prove identical(@services.row(key), (old @services).row(key))
    var service = @services.get(key) else panic("an index lists only rows that exist")
    earlier = copy service.expansion
    service.follow_needs(@components)
    if not service.fits() { fail no_room(key, "would be too large to calculate") }
    if service.expansion == earlier { continue }
    steps += workload.steps_to_recalculate(service)
    if steps > workload.max_steps { fail no_room(key, "is one too many to recalculate at once") }
    if service.status is :accepted(_)
        and not service.is_acceptable(key, @components, @rulings_on_needs) {
      service.status = :reopened(reopening)
      reopened.push(key)
    }

    @services.put(key, service)
  }

  reopened
}

// Whether a service that holds places has gained a component that doesn't have enough of them.
fn lacks_a_new_place(before: Service?, after: Service?, services: Services) -> Bool {
  (some(was), some(now)) = (before, after) else return false
  now.holds_places()
    and now.design().names.any(
      name => not was.design().names.has(name)
        and places_taken(services, name) > places_on_component
    )
}

fn no_room(service: Text, problem: LogLine) -> error.Error {
  error.conflict(error.any_text("the service {service} {problem}"), code: "no_room")
}
