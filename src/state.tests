// These break each rule in `State.rules` on purpose. The routes never do, so nothing else would
// notice if a rule were weakened.
import ./access { engineer_role, owner_role }
import ./component { Name }
import ./plan { Outage }
import ./samples { down, plan_of }

fn is_allowed(before: State, user: Str, role: Int, change: fn(edit State)) -> Bool {
  var after = copy before, tx = saved_state.fake_tx(user, Moment.epoch(), role)
  change(edit after)
  saved_state.run_rules(before, after, edit tx)
  tx.broken_rule is none
}

fn add_server(edit state: State) { state.components.put("db", Component { kind: :system }) }

test "only a system owner changes components" {
  expect is_allowed(State {}, "olga", owner_role, add_server)
  expect not is_allowed(State {}, "ed", engineer_role, add_server)
}

fn needing(name: Name) -> Component {
  Component { kind: :system, needs: [component.Need { of: [name] }] }
}

test "every need exists, with no cycle" {
  var before = State {}
  add_server(edit before)
  before.components.put("app", needing("db"))

  expect is_allowed(before, "olga", owner_role, state => state.components.remove("app"))
  expect not is_allowed(before, "olga", owner_role, state => state.components.remove("db"))
  expect not is_allowed(
    before,
    "olga",
    owner_role,
    state => state.components.put("db", needing("app")),
  )
}

// The lab needs db and may be stopped for 15 minutes. Ed has recorded 10 of them.
fn with_plan() -> State {
  var state = State {}
  add_server(edit state)
  state.components.put("spare", Component { kind: :system })
  state.components.put("lab", Component {
    ..needing("db"),
    kind: :critical_function,
    allowed_downtime_minutes: 15,
  })

  state.plans.put("first", plan_of([down("db", 0, 10), down("spare", 0, 10)]))
  state
}

fn may_add(user: Str, plan: Plan, role: Int = engineer_role) -> Bool {
  is_allowed(with_plan(), user, role, state => state.plans.put("second", plan))
}

test "a plan is recorded only if it passes or is unavoidable" {
  expect may_add("ed", plan_of([down("db", 10, 15)]))
  expect not may_add("ed", plan_of([down("db", 10, 16)]))
  expect may_add("ed", Plan { ..plan_of([down("db", 10, 16)]), is_unavoidable: true }, owner_role)
  expect not may_add("ed", plan_of([down("unknown", 10, 15)]))
}

test "only an owner's plan erases a stop that has begun" {
  (start, is_for_engineers) = each((-5, false), (0, false), (1, true))
  var before = with_plan()
  standby = component.Standby { name: "spare", switchover_minutes: 5 }
  before.components.put("lab", Component {
    kind: :critical_function,
    allowed_downtime_minutes: 15,
    needs: [component.Need { of: ["db"], standbys: [standby] }],
  })

  before.plans.put("first", plan_of([down("db", start, 30)]))
  sooner = plan_of([down("db", start - 5, start)])
  expect is_allowed(before, "ed", engineer_role, state => state.plans.put("second", sooner))
    == is_for_engineers
  expect is_allowed(before, "ed", owner_role, state => state.plans.put("second", sooner))
}

test "only an owner marks a future outage as unavoidable" {
  begun = Plan { ..plan_of([down("db", 0, 60)]), is_unavoidable: true }
  partly_begun = Plan { ..plan_of([down("db", 0, 60), down("spare", 1, 2)]), is_unavoidable: true }
  expect may_add("ed", begun)
  expect not may_add("ed", partly_begun)
  expect may_add("ed", partly_begun, owner_role)
}

fn may_replace(user: Str, plan: Plan, role: Int = engineer_role) -> Bool {
  is_allowed(with_plan(), user, role, state => state.plans.put("first", plan))
}

fn finished() -> Plan { plan_of([down("db", 0, 1), down("spare", 0, 1)]) }

test "a plan is edited only by finishing it" {
  for edited in [
    plan_of([down("db", 0, 5)]),
    plan_of([down("db", 0, 1)]),
    plan_of([down("db", 0, 1), down("spare", 0, 2)]),
    plan_of(finished().outages.reversed()),
    Plan { ..finished(), author: "olga" },
    Plan { ..finished(), title: "Mended" },
    Plan { ..finished(), is_unavoidable: true },
  ] {
    expect not may_replace("ed", edited) and not may_replace("olga", edited, owner_role)
  }
}

fn may_remove(user: Str, outages: [Outage], role: Int = engineer_role) -> Bool {
  var before = with_plan()
  before.plans.put("first", plan_of(outages))
  is_allowed(before, user, role, state => state.plans.remove("first"))
}

test "only its author or an owner finishes or cancels a plan" {
  expect not may_add("eve", plan_of([down("db", 0, 5)]))
  expect may_replace("ed", finished()) and may_replace("olga", finished(), owner_role)
  expect not may_replace("eve", finished())
  to_come = [down("db", 1, 10)]
  expect may_remove("ed", to_come) and may_remove("olga", to_come, owner_role)
  expect not may_remove("eve", to_come)
}

test "only an owner takes a minute that has begun off the record" {
  outages = [down("db", 5, 10), each(down("spare", 0, 10), down("spare", -10, -5))]
  expect not may_remove("ed", outages)
  expect may_remove("olga", outages, owner_role)
}

test "a component stays until its recorded outages are over" {
  expect not is_allowed(with_plan(), "olga", owner_role, state => state.components.remove("spare"))
  expect with_plan().plan_still_needing("spare", Moment.from_seconds(599)) == "first"
  expect with_plan().plan_still_needing("spare", Moment.from_seconds(600)) is none
}
