// Small hospitals for tests, written by hand or drawn at random.
import json
import random { Rng }
import ./component { Budget, Budgets, Component, Minutes, Name, Need, Standby }
import ./model { Model }
import ./plan { Outage, Plan, Recorded }
import ./spans { Span }

// `components` is a JSON object, by name.
pub fn model_of(components: Str) -> Model { Model(json.decode<Map<Text, Component>>(components)) }

// A lab that has this need, and may be stopped for 15 minutes. Servers a and b share storage, while
// c and other need nothing.
pub fn lab_needing(need: Str) -> Model {
  model_of(
    `{"storage":{"kind":"system"},"c":{"kind":"system"},"other":{"kind":"system"},`
      + `"a":{"kind":"system","needs":[{"of":["storage"]}]},`
      + `"b":{"kind":"system","needs":[{"of":["storage"]}]},`
      + `"lab":{"kind":"critical_function","allowed_downtime_minutes":15,"needs":[`
      + need
      + `]}}`
  )
}

// The lab needs a, and may be stopped for 10 minutes in any hour. The till needs b.
pub fn lab_with_budget() -> Model {
  model_of(
    `{"a":{"kind":"system"},"b":{"kind":"system"},"other":{"kind":"system"},`
      + `"till":{"kind":"critical_function","allowed_downtime_minutes":15,"needs":[{"of":["b"]}]},`
      + `"lab":{"kind":"critical_function","budgets":[{"minutes":10,"per_minutes":60}],`
      + `"needs":[{"of":["a"]}]}}`
  )
}

fn name_of(number: Int) -> Name { Name.of("c{number}") else panic("it's a name") }

fn minutes_below(edit rng: Rng, limit: Int) -> Minutes {
  Minutes.of(rng.below(limit)) else panic("the limit is small")
}

// Each component needs only those before it.
pub fn random_components(edit rng: Rng) -> Map<Text, Component> {
  var components = Map<Text, Component>()
  for number in 0..4 + rng.below(5) {
    need_count = if number < 2 { 0 } else { rng.below(3) }
    var needs = List<Need>()
    for _ in 0..need_count { needs.push(random_need(edit rng, number)) }

    components[name_of(number)] = match rng.below(if number < 3 { 1 } else { 4 }) {
      0 => Component { kind: :system, needs }
      1 => Component { kind: :function, needs }
      else => Component {
        kind: :critical_function,
        allowed_downtime_minutes: minutes_below(edit rng, 16),
        needs,
      }
    }
  }

  components
}

// In one hospital of three, nothing has a budget. The longest is often short enough that some plans
// are too far apart to matter to each other.
pub fn random_budgeted_components(edit rng: Rng) -> Map<Text, Component> {
  var components = random_components(edit rng)
  if rng.below(3) == 0 { return components }

  scale = 1 + rng.below(40)
  for _, edit component in components {
    if component.kind is not :critical_function or rng.below(4) == 0 { continue }

    var budgets = List<Budget>(), per_minutes: Minutes = 0
    for _ in 0..1 + rng.below(3) {
      per_minutes += 1 + minutes_below(edit rng, scale)
      budgets.push(Budget { minutes: minutes_below(edit rng, min(per_minutes, 24)), per_minutes })
    }

    rng.shuffle(edit budgets)
    component.budgets = Budgets.of(budgets) else panic("their lengths differ")
    if rng.below(2) == 0 { component.allowed_downtime_minutes = none }
  }

  components
}

fn random_need(edit rng: Rng, choices: Int) -> Need {
  var names = List.filled_by(choices, name_of)
  rng.shuffle(edit names)
  size = 1 + rng.below(min(choices, 3))
  var standbys = List<Standby>()
  for name in names[size..].first_items(rng.below(3)) {
    standbys.push(Standby { name, switchover_minutes: minutes_below(edit rng, 5) })
  }

  at_least = if rng.below(4) == 0 { none } else { some(1 + rng.below(size)) }
  buffer_minutes = if rng.below(2) == 0 { 0 } else { minutes_below(edit rng, 8) }
  Need { of: copy names[..size], at_least, standbys, buffer_minutes }
}

// Three servers, and then critical functions whose queues often outlast one switchover but not two.
// So it matters just when a failure begins.
pub fn random_tight_components(edit rng: Rng) -> Map<Text, Component> {
  var components = Map<Text, Component>()
  for number in 0..3 { components[name_of(number)] = Component { kind: :system } }

  for number in 3..5 + rng.below(4) {
    var needs = List<Need>()
    for _ in 0..1 + rng.below(2) {
      need = random_need(edit rng, number)
      standbys = need.standbys.map(standby => {
        Standby { ..standby, switchover_minutes: minutes_below(edit rng, 10) }
      })

      needs.push(Need { ..need, standbys, buffer_minutes: minutes_below(edit rng, 14) })
    }

    components[name_of(number)] = Component {
      kind: :critical_function,
      allowed_downtime_minutes: 15,
      needs,
    }
  }

  components
}

// Four hosts, and then critical functions that have a host with standbys, or need earlier ones, or
// both. Their queues can often take a switchover and a restart, but only just.
pub fn random_hosted_components(edit rng: Rng) -> Map<Text, Component> {
  var components = Map<Text, Component>()
  for number in 0..4 { components[name_of(number)] = Component { kind: :system } }

  for number in 4..10 {
    var needs = List<Need>()
    if number < 6 or rng.below(2) == 0 {
      var names = List.filled_by(if rng.below(3) == 0 { number } else { 4 }, name_of)
      rng.shuffle(edit names)
      standbys = names[1..2 + rng.below(2)].map(name => {
        Standby { name, switchover_minutes: minutes_below(edit rng, 6) }
      })

      buffer_minutes = if rng.below(2) == 0 { 0 } else { minutes_below(edit rng, 12) }
      needs.push(Need { of: [names[0]], standbys, buffer_minutes })
    }

    if number >= 6 {
      of: List<Name> = [name_of(4 + rng.below(number - 4))]
      needs.push(Need { of, buffer_minutes: minutes_below(edit rng, 24) })
    }

    components[name_of(number)] = Component {
      kind: :critical_function,
      allowed_downtime_minutes: 15,
      needs,
    }
  }

  components
}

pub fn random_span(edit rng: Rng, from: Int) -> Span {
  start = from + rng.below(20)
  Span { start, end: start + 1 + rng.below(12) }
}

pub fn down(component: Str, start: Int, end: Int) -> Outage {
  Outage { component, span: Span { start, end } }
}

pub fn plan_of(outages: [Outage]) -> Plan {
  Plan { title: "Patching", author: "ed", is_unavoidable: false, outages }
}

pub fn recorded_as(id: Str, outages: [Outage]) -> Recorded {
  Recorded { id, plan: plan_of(outages) }
}

// Its outages are close together, somewhere in the first 150 minutes.
pub fn random_plan(edit rng: Rng, component_count: Int) -> Plan {
  from = rng.below(if rng.below(2) == 0 { 20 } else { 110 })
  var outages = List<Outage>()
  for _ in 0..1 + rng.below(3) {
    outages.push(Outage {
      component: name_of(rng.below(component_count)),
      span: random_span(edit rng, from),
    })
  }

  plan_of(outages)
}

pub fn random_recorded(edit rng: Rng, component_count: Int) -> List<Recorded> {
  var recorded = List<Recorded>()
  for i in 0..rng.below(7) {
    recorded.push(Recorded { id: "p{i}", plan: random_plan(edit rng, component_count) })
  }

  recorded
}

// About one in three is unavoidable.
pub fn random_recorded_with_breakdowns(edit rng: Rng, component_count: Int) -> List<Recorded> {
  var recorded = random_recorded(edit rng, component_count)
  for edit each in recorded { each.plan.is_unavoidable = rng.below(3) == 0 }

  recorded
}
