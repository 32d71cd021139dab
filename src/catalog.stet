// The routes for the catalog of components, which every service's model shares.
import error
import json { Json }
import server/http { Created, Request, Response }
import server/verbs { Verbs }
import ./access { Engineer }
import ./component { Component }
import ./name { Name }
import ./percent { Percent }
import ./person
import ./state { database }

pub fn add_routes(edit router: http.Router<Text>) { router.write("POST /components", register) }

data ComponentView is Json { name: Text, owner: Text, availability_percent: Percent }

fn view(name: Str, component: Component) -> ComponentView {
  ComponentView { name, owner: component.owner.name, availability_percent: component.figure }
}

data NewComponent is Json { name: Name, availability_percent: Percent }

fn register(engineer: Engineer, request: Request, new: NewComponent) -> Response {
  database.write(request, engineer.caller, (state, tx) => {
    if state.components.has(new.name) {
      fail error.conflict("a component already has that name", code: "taken")
    }

    component = Component { owner: person.acting(tx), figure: new.availability_percent }
    state.components.insert(new.name, component)
    Created(view(new.name, component)).respond()
  })
}
