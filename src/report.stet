// What clients are sent about a service. It's worked out from the current figures each time.
import json { Json }
import server/http
import ./catalog { ComponentView }
import ./component { Catalog }
import ./model { Group, Sharing }
import ./name { Name }
import ./percent { Percent }
import ./person { Signature, SignatureView }
import ./service { Obstacles, Service, Stage, Status, Verdict }

pub data Summary is Json { name: Text, developer: Text, status: Stage, promise_percent: Percent }

pub fn summary(name: Str, service: Service) -> Summary {
  Summary {
    name,
    developer: service.developer.name,
    status: service.status.stage(),
    promise_percent: service.proposal.promise,
  }
}

data RulingView is Json { verdict: Verdict, reason: Text, by: Text, at: Moment }
data WeakPoint { component: Name, ruling: RulingView? }
WeakPoint is Json { writes_null = true }

// Who gave the service its status, and when. The fields that don't apply are left out.
data StatusDetails is Json {
  by: Text? = none,
  at: Moment? = none,
  ends: Moment? = none,
  reason: Text? = none,
  component: Name? = none,
  lowered_to_percent: Percent? = none,
}

data Report {
  name: Text,
  developer: Text,
  status: Stage,
  status_details: StatusDetails,
  revision: Int,
  submitted: SignatureView,
  promise_percent: Percent,
  availability_percent: Percent,
  is_ready: Bool,
  obstacles: Obstacles,
  weak_points: List<WeakPoint>,
  shared: List<Sharing>,
  components: List<ComponentView>,
  model: Group,
}

Report is Json { writes_null = true }

pub fn respond(status: u16, name: Str, service: Service, components: Catalog) -> http.Response {
  body = json.encode_deep(report(name, service, components)) catch _ {
    panic("a design's depth is limited")
  }

  http.json(status, body)
}

fn report(name: Str, service: Service, components: Catalog) -> Report {
  design = service.proposal.design
  Report {
    name,
    developer: service.developer.name,
    status: service.status.stage(),
    status_details: details_of(service.status),
    revision: service.revision,
    submitted: service.proposal.submitted.view(),
    promise_percent: service.proposal.promise,
    availability_percent: design.availability(components),
    is_ready: service.is_ready(components),
    obstacles: service.obstacles(components),
    weak_points: design.model.weak_points().map(component => weak_point(service, component)),
    shared: design.model.sharing(),
    components: design.names.map(used => {
      catalog.view(used, components.get(used) else panic("a model's components are registered"))
    }),
    model: design.model,
  }
}

fn weak_point(service: Service, component: Name) -> WeakPoint {
  ruling = service.rulings.get(component).map(found => RulingView {
    verdict: found.verdict,
    reason: found.reason,
    by: found.signed.by.name,
    at: found.signed.at,
  })

  WeakPoint { component, ruling }
}

fn details_of(status: Status) -> StatusDetails {
  match status {
    :in_review => StatusDetails {}
    :probation(probation) => StatusDetails { ..signed(probation.started), ends: probation.ends }
    :accepted(signature) => signed(signature)
    :handed_back(handback) => StatusDetails { ..signed(handback.signed), reason: handback.reason }
    :reopened(reopening) => StatusDetails {
      ..signed(reopening.signed),
      component: reopening.component,
      lowered_to_percent: reopening.figure,
    }
  }
}

fn signed(signature: Signature) -> StatusDetails {
  StatusDetails { by: signature.by.name, at: signature.at }
}
