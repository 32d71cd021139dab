// The routes by which developers ask for support, and anyone follows a request.
import error
import json { Json }
import server/http { Request, Response, Staff }
import server/verbs { Verbs }
import ./access { Engineer }
import ./component { check_registered }
import ./design { SoundDesign }
import ./model { Group }
import ./name { Name }
import ./paging { PageSize, usual_page_size }
import ./percent { Percent }
import ./person
import ./quota
import ./report { Summary, summary }
import ./service { Proposal, Expansion, Service, Stage }
import ./state { database }

pub fn add_routes(edit router: http.Router<Text>) {
  router.read("GET /services", list)
  router.read("GET /services/:name", show)
  router.write("POST /services", submit)
  router.write("PUT /services/:name/proposal", revise)
  router.write("PUT /services/:name/developer", transfer)
}

data Wanted is http.Query { status: Stage?, from: Text = "", limit: PageSize = usual_page_size }

data ServicePage { services: List<Summary>, next: Text? }
ServicePage is Json { writes_null = true }

fn list(_: Engineer, request: Request, wanted: Wanted) -> ServicePage {
  database.read(request, state => {
    page = if wanted.status is some(stage) {
      matching = state.services.all_with_key(it => it.stage, stage.name)
      matching.page(wanted.from, wanted.limit, (name, service) => summary(name, service))
    } else {
      state.services.all()
        .page(wanted.from, wanted.limit, (name, service) => summary(name, service))
    }

    ServicePage { services: page.items, next: page.next }
  })
}

fn show(_: Engineer, request: Request, name: Name) -> Response {
  database.read(request, state => { report.respond(200, name, state.service(name), state) })
}

data NewService is Json { name: Name, promise_percent: Percent, model: Group }

fn submit(engineer: Engineer, request: Request, new: NewService) -> Response {
  sound = request.compute(() => SoundDesign(new.model))
  database.write(request, engineer.caller, (state, tx) => {
    design = sound.design()
    expansion = Expansion(design, design.current_needs(state.components))
    if state.services.has(new.name) {
      fail error.conflict("a service already has that name", code: "taken")
    }

    check_registered(design.names, state.components, "model")
    quota.check_may_submit(state.services, tx.user_id)
    proposal = Proposal { submitted: person.signature(tx), promise: new.promise_percent, design }
    service = Service { developer: person.acting(tx), proposal, added_by: tx.user_id, expansion }
    state.services.insert(new.name, service)
    report.respond(201, new.name, service, state)
  })
}

data NewProposal is Json { promise_percent: Percent, model: Group }

fn revise(engineer: Engineer, request: Request, name: Name, new: NewProposal) -> Response {
  sound = request.compute(() => SoundDesign(new.model))
  database.write(request, engineer.caller, (state, tx) => {
    design = sound.design()
    expansion = Expansion(design, design.current_needs(state.components))
    var service = error.found(state.services.get(name))
    if service.developer.id != tx.user_id {
      fail error.forbidden("only a service's developer revises it", code: "not_developer")
    }

    check_registered(design.names, state.components, "model")
    proposal = Proposal { submitted: person.signature(tx), promise: new.promise_percent, design }
    service.revise(proposal, expansion)
    _ = state.rulings_on_needs.remove_range(:under(name))
    state.services.put(name, service)
    report.respond(200, name, service, state)
  })
}

data NewDeveloper is Json { developer: Text }

fn transfer(admin: Staff<Text>, request: Request, name: Name, new: NewDeveloper) -> Response {
  database.write(request, admin, (state, tx) => {
    var service = state.service(name)
    service.developer = person.named(tx, "developer", new.developer)
    state.services.put(name, service)
    report.respond(200, name, service, state)
  })
}
