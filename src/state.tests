// These tests break each rule in `State.rules` on purpose. The routes never do, so nothing else
// would notice if a rule were weakened or removed.
import ./person { Person, Signature }

const olga = Person { id: "olga", name: "olga" }
const dev = Person { id: "dev", name: "dev" }

fn signed(by: Person) -> Signature { Signature { by, at: Moment.epoch() } }

// Returns the name of the rule that this edit breaks, if any.
fn broken_rule(before: State, by: Person, role: access.Role, make_edit: fn(edit State)) -> Text? {
  var after = copy before, tx = saved_state.fake_tx(by.id, Moment.epoch(), role.rank())
  make_edit(edit after)
  saved_state.run_rules(before, after, edit tx)
  tx.broken_rule.map(rule => "{rule.text()}")
}

fn with_database() -> State {
  var state = State {}
  state.components.insert("db", Component { owner: olga, figure: 99.9 })
  state
}

test "a component is never removed" {
  expect broken_rule(with_database(), olga, :admin, state => state.components.remove("db"))
    == "a component is never removed"
}

test "only its owner confirms or changes a figure" {
  rule = "only its owner confirms or changes a figure"
  lowered = Component { owner: olga, figure: 99, confirmed: signed(olga) }
  before = with_database()
  expect broken_rule(before, olga, :engineer, state => state.components.put("db", lowered)) is none
  expect broken_rule(before, dev, :admin, state => state.components.put("db", lowered)) == rule
  expect broken_rule(before, dev, :admin, state => state.components.put("new", lowered)) == rule
}

test "only an admin transfers a component" {
  taken = Component { owner: dev, figure: 99.9 }
  before = with_database()
  expect broken_rule(before, dev, :admin, state => state.components.put("db", taken)) is none
  expect broken_rule(before, dev, :reviewer, state => state.components.put("db", taken))
    == "only an admin transfers a component"
}
