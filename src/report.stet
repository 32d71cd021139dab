// What clients are sent about a service. It's worked out from the current figures and needs each
// time.
import json { Json }
import server/http
import ./catalog { ComponentView }
import ./design { true_chance }
import ./diagram { rounds_to }
import ./model { Group, Sharing, has_sharing, is_stopped_by }
import ./name { Name }
import ./percent { Percent }
import ./person { Signature, SignatureView }
import ./service { Obstacles, Ruling, Service, Stage, Status, Verdict }
import ./state { State }

pub data Summary is Json { name: Text, developer: Text, status: Stage, promise_percent: Percent }

pub fn summary(name: Str, service: Service) -> Summary {
  Summary {
    name,
    developer: service.developer.name,
    status: service.status.stage(),
    promise_percent: service.proposal.promise,
  }
}

data RulingView is Json { verdict: Verdict, reason: Text, by: Text, at: Moment }
data WeakPoint { component: Name, ruling: RulingView? }
WeakPoint is Json { writes_null = true }

// Who gave the service its status, and when. The fields that don't apply are left out.
data StatusDetails is Json {
  by: Text? = none,
  at: Moment? = none,
  ends: Moment? = none,
  reason: Text? = none,
  component: Name? = none,
  lowered_to_percent: Percent? = none,
}

data Report {
  name: Text,
  developer: Text,
  status: Stage,
  status_details: StatusDetails,
  revision: Int,
  submitted: SignatureView,
  promise_percent: Percent,
  availability_percent: Percent?,
  is_ready: Bool,
  obstacles: Obstacles,
  weak_points: List<WeakPoint>,
  shared: List<Sharing>,
  components: List<ComponentView>,
  model: Group,
}

Report is Json { writes_null = true }

pub fn respond(status: u16, name: Str, service: Service, state: State) -> http.Response {
  claim before http.json(_, body) { last report returned made and json.spells(body, made) }

  body = json.encode_deep(report(name, service, state)) catch _ {
    panic("a design's depth is limited")
  }

  http.json(status, body)
}

fn report(name: Str, service: Service, state: State) -> Report {
  claim result.model == service.design().model
    and result.promise_percent == service.proposal.promise
    and result.revision == service.revision

  claim (result.availability_percent is not none) == service.fits()

  // `State.is_valid` says that every saved design is sound.
  claim if service.design().is_sound() {
    names = service.design().names
    (if result.availability_percent is some(shown) {
      rounds_to(
        shown,
        true_chance(result.model, service.design().needs, names, state.components, []),
        names.size,
      )
    })
      and result.obstacles.are_of(service, name, state)
      and result.is_ready
        == (service.merits_acceptance(name, state.components, state.rulings_on_needs)
          and service.has_places(state.services))
  }

  claim every failed: Name {
    (any point in result.weak_points { point.component == failed })
      == is_stopped_by(result.model, service.design().needs, failed)
  }

  claim every point in result.weak_points {
    ruling = service.saved_ruling_on(point.component, name, state.rulings_on_needs)
    point.ruling?.verdict == ruling?.verdict and point.ruling?.by == ruling?.signed.by.name
  }

  claim every sharing: Sharing {
    result.shared.has(sharing)
      == has_sharing(result.model, service.design().needs, "model", sharing)
  }

  // The figures that it shows are the ones that the availability was worked out from.
  claim result.components.size == service.design().names.size
    and every i, used in service.design().names {
      result.components[i].name == used
        and state.components.row(used)?.figure == result.components[i].availability_percent
    }

  State { components, rulings_on_needs, .. } = state
  design = service.design()
  Report {
    name,
    developer: service.developer.name,
    status: service.status.stage(),
    status_details: details_of(service.status),
    revision: service.revision,
    submitted: service.proposal.submitted.view(),
    promise_percent: service.proposal.promise,
    availability_percent: if service.fits() { design.availability(components) } else { none },
    is_ready: service.is_ready(name, state),
    obstacles: service.obstacles(name, state),
    weak_points: design.weak_points().map(
      component => weak_point(component, service.ruling_on(component, name, rulings_on_needs))
    ),
    shared: design.model.sharing(design.needs),
    components: design.names.map(used => {
      catalog.view(used, components.get(used) else panic("a model's components are registered"))
    }),
    model: design.model,
  }
}

fn weak_point(component: Name, saved: Ruling?) -> WeakPoint {
  ruling = saved.map(found => RulingView {
    verdict: found.verdict,
    reason: found.reason,
    by: found.signed.by.name,
    at: found.signed.at,
  })

  WeakPoint { component, ruling }
}

fn details_of(status: Status) -> StatusDetails {
  match status {
    :in_review => StatusDetails {}
    :probation(probation) => StatusDetails { ..signed(probation.started), ends: probation.ends }
    :accepted(acceptance) => StatusDetails {
      ..signed(acceptance.signed()),
      reason: acceptance.reason,
    }
    :handed_back(handback) => StatusDetails { ..signed(handback.signed), reason: handback.reason }
    :reopened(reopening) => StatusDetails {
      ..signed(reopening.signed),
      component: reopening.component,
      lowered_to_percent: reopening.figure,
    }
  }
}

fn signed(signature: Signature) -> StatusDetails {
  StatusDetails { by: signature.by.name, at: signature.at }
}
