// The routes for the catalog of components, which every service's model shares.
import error
import json { Json }
import server/http { Created, Request, Response, Staff }
import server/verbs { Verbs }
import ./access { Engineer }
import ./component { Component, NeedList }
import ./name { Name }
import ./paging { PageSize, usual_page_size }
import ./percent { Percent }
import ./person { SignatureView }
import ./quota
import ./state { State, database }

pub fn add_routes(edit router: http.Router<Text>) {
  router.read("GET /components", list)
  router.read("GET /components/:name", show)
  router.write("POST /components", register)
  router.write("PUT /components/:name/figure", confirm)
  router.write("PUT /components/:name/needs", list_needs)
  router.write("PUT /components/:name/owner", transfer)
}

pub data ComponentView {
  name: Text,
  owner: Text,
  availability_percent: Percent,
  confirmed: SignatureView?,
  needs: List<Name>,
  needs_listed: SignatureView?,
}

pub ComponentView is Json { writes_null = true }

pub fn view(name: Str, component: Component) -> ComponentView {
  ComponentView {
    name,
    owner: component.owner.name,
    availability_percent: component.figure,
    confirmed: component.confirmed.map(signature => signature.view()),
    needs: component.needs,
    needs_listed: component.needs_listed.map(signature => signature.view()),
  }
}

data Wanted is http.Query { owner: Text?, from: Text = "", limit: PageSize = usual_page_size }

data ComponentPage { components: List<ComponentView>, next: Text? }
ComponentPage is Json { writes_null = true }

fn list(_: Engineer, request: Request, wanted: Wanted) -> ComponentPage {
  people = database.members()
  database.read(request, state => {
    page = if wanted.owner is some(owner_name) {
      owner = error.check_field("owner", people.by_name(owner_name), "must name a member")
      owned = state.components.all_with_key(it => it.owner, owner.id)
      owned.page(wanted.from, wanted.limit, (name, component) => view(name, component))
    } else {
      state.components.all()
        .page(wanted.from, wanted.limit, (name, component) => view(name, component))
    }

    ComponentPage { components: page.items, next: page.next }
  })
}

fn show(_: Engineer, request: Request, name: Name) -> ComponentView {
  database.read(request, state => view(name, error.found(state.components.get(name))))
}

data NewComponent is Json { name: Name, owner: Text?, availability_percent: Percent }

fn register(engineer: Engineer, request: Request, new: NewComponent) -> Response {
  database.write(request, engineer.caller, (state, tx) => {
    if state.components.has(new.name) {
      fail error.conflict("a component already has that name", code: "taken")
    }

    owner = if new.owner is some(name) {
      person.named(tx, "owner", name)
    } else {
      person.acting(tx)
    }

    quota.check_may_register(state.components, tx.user_id)
    component = Component { owner, figure: new.availability_percent, added_by: tx.user_id }
    state.components.insert(new.name, component)
    Created(view(new.name, component)).respond()
  })
}

data NewFigure is Json { availability_percent: Percent }
data Confirmation is Json { component: ComponentView, reopened: List<Text> }

fn confirm(engineer: Engineer, request: Request, name: Name, new: NewFigure) -> Response {
  database.write(request, engineer.caller, (state, tx) => {
    claim fails == (State.confirm_figure failed _)
    claim before State.confirm_figure(_, confirmed, figure, _) {
      confirmed == name and figure == new.availability_percent
    }

    claim before http.json_of<Confirmation>(_, reply) {
      last State.confirm_figure returned names and reply.reopened == names
    }

    // Refusing a lower figure could leave services accepted on the old one, so it may use the
    // store's reserve.
    if state.components.get(name) is some(was) and new.availability_percent < was.figure {
      tx.allow_when_full()
    }

    reopened = state.confirm_figure(name, new.availability_percent, person.signature(tx))
    component = state.components.get(name) else panic("it was found above")
    http.json_of(200, Confirmation { component: view(name, component), reopened })
  })
}

data NewNeeds is Json { needs: NeedList }

fn list_needs(
  engineer: Engineer,
  request: Request,
  name: Name,
  body: http.Later<NewNeeds>,
) -> Response {
  // The library would name a bad item, as in needs[0], but a bad list's field is always `needs`.
  new = body.read() catch e {
    is_about_an_item = e.problems().any(problem => problem.field.starts_with("needs["))
    if not is_about_an_item { fail e }
    fail error.with_field(error.bad_request("must be names of components"), "needs")
  }

  database.write(request, engineer.caller, (state, tx) => {
    reopened = state.list_needs(name, new.needs, person.signature(tx))
    component = state.components.get(name) else panic("it was found above")
    http.json_of(200, Confirmation { component: view(name, component), reopened })
  })
}

data NewOwner is Json { owner: Text }

fn transfer(admin: Staff<Text>, request: Request, name: Name, new: NewOwner) -> Response {
  database.write(request, admin, (state, tx) => {
    var component = error.found(state.components.get(name))
    component.owner = person.named(tx, "owner", new.owner)
    state.components.put(name, component)
    http.json_of(200, view(name, component))
  })
}
