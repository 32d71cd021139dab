// What clients are sent about a service. It's worked out from the current figures each time.
import json { Json }
import server/http
import ./catalog { ComponentView }
import ./component { Catalog }
import ./model { Group, Sharing }
import ./name { Name }
import ./percent { Percent }
import ./person { SignatureView }
import ./service { Service }

data Report is Json {
  name: Text,
  developer: Text,
  submitted: SignatureView,
  promise_percent: Percent,
  availability_percent: Percent,
  weak_points: List<Name>,
  shared: List<Sharing>,
  components: List<ComponentView>,
  model: Group,
}

pub fn respond(status: u16, name: Str, service: Service, components: Catalog) -> http.Response {
  body = json.encode_deep(report(name, service, components)) catch _ {
    panic("a design's depth is limited")
  }

  http.json(status, body)
}

fn report(name: Str, service: Service, components: Catalog) -> Report {
  design = service.proposal.design
  Report {
    name,
    developer: service.developer.name,
    submitted: service.proposal.submitted.view(),
    promise_percent: service.proposal.promise,
    availability_percent: design.availability(components),
    weak_points: design.model.weak_points(),
    shared: design.model.sharing(),
    components: design.names.map(used => {
      catalog.view(used, components.get(used) else panic("a model's components are registered"))
    }),
    model: design.model,
  }
}
