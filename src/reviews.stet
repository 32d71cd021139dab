// The routes by which reviewers rule on a request, and take it through probation.
import error
import json { Json }
import settings
import server/http { Request, Response }
import server/verbs { Verbs }
import ./access { Reviewer }
import ./name { Name }
import ./person { Signature }
import ./reason { NewReason }
import ./report
import ./service { Handback, Policy, Ruling, Service, Verdict }
import ./state { State, database }

pub fn add_routes(edit router: http.Router<Text>) {
  router.write("PUT /services/:name/rulings/:component", rule)
  router.write("POST /services/:name/probation", start_probation)
  router.write("POST /services/:name/acceptance", accept)
  router.write("POST /services/:name/reinstatement", reinstate)
  router.write("POST /services/:name/handback", hand_back)
}

// Takes one step of a service's review, and responds with its report. The step is given the
// service's name, since a proof wouldn't know that one which it captured is the same.
fn review(
  reviewer: Reviewer,
  request: Request,
  name: Name,
  step: pure fn(edit Service, Text, edit State, Signature) fails error.Error,
) -> Response {
  database.write(request, reviewer.caller, (state, tx) => {
    var service = state.service(name)
    if service.is_own(tx.user_id) {
      fail error.forbidden("nobody reviews their own service", code: "own_service")
    }

    step(edit service, name, edit state, person.signature(tx))
    state.services.put(name, service)
    report.respond(200, name, service, state)
  })
}

data NewRuling is Json { revision: Int, verdict: Verdict, reason: NewReason }

fn rule(
  reviewer: Reviewer,
  request: Request,
  name: Name,
  component: Name,
  new: NewRuling,
) -> Response {
  review(reviewer, request, name, (service, key, state, signed) => {
    service.rule(key, edit state.rulings_on_needs, new.revision, component, Ruling {
      verdict: new.verdict,
      reason: new.reason,
      signed,
    })
  })
}

data NewProbation is Json { revision: Int }

fn start_probation(
  reviewer: Reviewer,
  request: Request,
  name: Name,
  new: NewProbation,
) -> Response {
  review(reviewer, request, name, (service, key, state, signed) => {
    length = settings.Given<Policy>.get().probation
    service.start_probation(key, state, new.revision, signed, length)
  })
}

fn accept(reviewer: Reviewer, request: Request, name: Name) -> Response {
  review(reviewer, request, name, (service, key, state, signed) => {
    service.accept(key, state, signed)
  })
}

data NewReinstatement is Json { reason: NewReason }

fn reinstate(reviewer: Reviewer, request: Request, name: Name, new: NewReinstatement) -> Response {
  review(reviewer, request, name, (service, key, state, signed) => {
    service.reinstate(key, state, signed, new.reason)
  })
}

data NewHandback is Json { reason: NewReason }

fn hand_back(reviewer: Reviewer, request: Request, name: Name, new: NewHandback) -> Response {
  review(reviewer, request, name, (service, _, _, signed) => {
    service.hand_back(Handback { reason: new.reason, signed })
  })
}
