// These break each rule in `State.rules` on purpose. The routes never do, so nothing else would
// notice if a rule were weakened.
import ./component { Name }

fn is_allowed(before: State, user: Str, role: Int, change: fn(edit State)) -> Bool {
  var after = copy before, tx = saved_state.fake_tx(user, Moment.epoch(), role)
  change(edit after)
  saved_state.run_rules(before, after, edit tx)
  tx.broken_rule is none
}

fn add_server(edit state: State) { state.components.put("db", Component { kind: :system }) }

test "only a system owner changes components" {
  expect is_allowed(State {}, "olga", 1, add_server)
  expect not is_allowed(State {}, "ed", 0, add_server)
}

fn needing(name: Name) -> Component {
  Component { kind: :system, needs: [component.Need { of: [name] }] }
}

test "every need exists, with no cycle" {
  var before = State {}
  add_server(edit before)
  before.components.put("app", needing("db"))

  expect is_allowed(before, "olga", 1, state => state.components.remove("app"))
  expect not is_allowed(before, "olga", 1, state => state.components.remove("db"))
  expect not is_allowed(before, "olga", 1, state => state.components.put("db", needing("app")))
}
