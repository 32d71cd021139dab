// These tests break each rule in `State.rules` on purpose. The routes never do, so nothing else
// would notice if a rule were weakened or removed.
import ./design { Design }
import ./model { Group }
import ./name { Name }
import ./percent { Percent }
import ./person { Person, Signature }
import ./service { Proposal }

const olga = Person { id: "olga", name: "olga" }
const dev = Person { id: "dev", name: "dev" }

fn signed(by: Person) -> Signature { Signature { by, at: Moment.epoch() } }

// Returns the name of the rule that this edit breaks, if any.
fn broken_rule(before: State, by: Person, role: access.Role, make_edit: fn(edit State)) -> Text? {
  var after = copy before, tx = saved_state.fake_tx(by.id, Moment.epoch(), role.rank())
  make_edit(edit after)
  saved_state.run_rules(before, after, edit tx)
  tx.broken_rule.map(rule => "{rule.text()}")
}

fn with_database() -> State {
  var state = State {}
  state.components.insert("db", Component { owner: olga, figure: 99.9 })
  state
}

test "a component is never removed" {
  expect broken_rule(with_database(), olga, :admin, state => state.components.remove("db"))
    == "a component is never removed"
}

test "only its owner confirms or changes a figure" {
  rule = "only its owner confirms or changes a figure"
  lowered = Component { owner: olga, figure: 99, confirmed: signed(olga) }
  before = with_database()
  expect broken_rule(before, olga, :engineer, state => state.components.put("db", lowered)) is none
  expect broken_rule(before, dev, :admin, state => state.components.put("db", lowered)) == rule
  expect broken_rule(before, dev, :admin, state => state.components.put("new", lowered)) == rule
}

test "only an admin transfers a component" {
  taken = Component { owner: dev, figure: 99.9 }
  before = with_database()
  expect broken_rule(before, dev, :admin, state => state.components.put("db", taken)) is none
  expect broken_rule(before, dev, :reviewer, state => state.components.put("db", taken))
    == "only an admin transfers a component"
}

// A request from Dev for a service that needs just this component.
fn service_on(component: Name, promise: Percent) -> Service {
  design = Design(Group { components: [component] }) catch _ { panic("the model is small") }
  Service { developer: dev, proposal: Proposal { submitted: signed(dev), promise, design } }
}

test "a model names only registered components" {
  before = with_database()
  expect broken_rule(
    before,
    dev,
    :engineer,
    state => state.services.put("shop", service_on("db", 99)),
  ) is none
  expect broken_rule(
    before,
    dev,
    :engineer,
    state => state.services.put("shop", service_on("dns", 99)),
  ) == "a model names only registered components"
}
