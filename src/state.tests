// These tests break each rule in `State.rules` on purpose. The routes never do, so nothing else
// would notice if a rule were weakened or removed.
import ./person { Person }

const olga = Person { id: "olga", name: "olga" }

// Returns the name of the rule that this edit breaks, if any.
fn broken_rule(before: State, by: Person, make_edit: fn(edit State)) -> Text? {
  var after = copy before, tx = saved_state.fake_tx(by.id, Moment.epoch())
  make_edit(edit after)
  saved_state.run_rules(before, after, edit tx)
  tx.broken_rule.map(rule => "{rule.text()}")
}

fn with_database() -> State {
  var state = State {}
  state.components.insert("db", Component { owner: olga, figure: 99.9 })
  state
}

test "a component is never removed" {
  expect broken_rule(with_database(), olga, state => state.components.remove("db"))
    == "a component is never removed"
}
