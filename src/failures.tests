import random
import ./component { Component }
import ./plain
import ./plan { Outage, Plan }
import ./samples { down, model_of, plan_of }

fn risks_of(model: Model, plan: Plan, recorded: [Outage]) -> List<Risk> {
  risks(model, plan.period(), Forecast(model, plan.outages + recorded), Forecast(model, recorded))
}

// Each failure that stops the lab, with the minutes that it adds with the plan and without it.
fn lab_risks(needs: Str, outages: [Outage]) -> List<(Text, Int, Int)> {
  model = model_of(
    `{"power":{"kind":"system"},"a":{"kind":"system"},"b":{"kind":"system"},`
      + `"c":{"kind":"system","needs":[{"of":["power"]}]},"d":{"kind":"system","needs":[{"of":["power"]}]},`
      + `"menus":{"kind":"function","needs":[{"of":["a"]}]},`
      + `"lab":{"kind":"critical_function","allowed_downtime_minutes":15,"needs":[`
      + needs
      + `]}}`
  )

  risks_of(model, plan_of(outages), [])
    .map(risk => {
      (copy model.nodes[risk.component].name, risk.added.size(), risk.added_without_plan.size())
    })
    .sorted()
}

test "with one of three servers down, either other would stop the lab" {
  expect lab_risks(`{"of":["a","b","c"],"at_least":2}`, [down("a", 0, 60)])
    == [("b", 60, 0), ("c", 60, 0), ("power", 60, 0)]
}

test "what two backups share is a single failure, even with no plan" {
  expect lab_risks(`{"of":["b","c","d"],"at_least":1}`, [down("a", 0, 60)]) == []
  expect lab_risks(`{"of":["c","d"],"at_least":1}`, [down("a", 0, 60)]) == [("power", 60, 60)]
}

test "a failure that a queue would outlast isn't a risk" {
  expect lab_risks(`{"of":["b"],"buffer_minutes":60}`, [down("a", 0, 60)]) == []
  expect lab_risks(`{"of":["b"],"buffer_minutes":60}`, [down("a", 0, 61)]) == [("b", 1, 1)]
}

test "a switchover isn't hidden by the one that the plan begins with" {
  needs = `{"of":["a"],"standbys":[{"name":"b","switchover_minutes":5}]},`
    + `{"of":["c"],"standbys":[{"name":"d","switchover_minutes":5}]}`
  expect lab_risks(needs, [down("a", 0, 60)]) == [("b", 55, 0), ("c", 5, 5), ("power", 55, 60)]
}

test "a switchover just before the standby's own outage can overflow a queue" {
  need = `{"of":["a"],"standbys":[{"name":"b","switchover_minutes":5}],"buffer_minutes":15}`
  expect lab_risks(need, [down("c", 0, 60), down("b", 20, 28)]) == [("a", 3, 0)]
}

test "a server that fails just after its restart can overflow a queue that's still catching up" {
  need = `{"of":["a"],"standbys":[{"name":"b","switchover_minutes":10}],"buffer_minutes":15}`
  expect lab_risks(need, [down("a", 0, 10), down("c", 0, 60)]) == [("a", 4, 0)]
}

// The plain version's answer for one failure.
fn plainly_added(
  components: Map<Text, Component>,
  plans: [Plan],
  failure: Outage,
  function: Str,
) -> List<Span> {
  before = plain.run_plans(components, plans).get(function) else panic("it's a component")
  var after = copy plain.run_plans(components, plans + [plan_of([failure])]).get(function)
    else panic("it's a component")
  for now, minute in before {
    if minute.is_stopped { after[now].is_stopped = false }
  }

  plain.stretches(after, minute => minute.is_stopped)
}

test "each risk is real, and no failure for the whole period is missed" (seed: u64) {
  var rng = random.new(seed)
  components = samples.random_components(edit rng)
  model = Model(components)
  (plan, other) =
    (samples.random_plan(edit rng, components.size), samples.random_plan(edit rng, components.size))
  found = risks_of(model, plan, other.outages)

  for component, failing in model.nodes {
    for function, node in model.nodes {
      matching = found.filter(risk => risk.component == component and risk.function == function)
      if node.kind is not :critical_function or function == component {
        expect matching.is_empty()
        continue
      }

      expect matching.size <= 1
      failure = Outage {
        component: failing.name,
        span: matching.first()?.during else plan.period(),
      }

      expected = plainly_added(components, [plan, other], failure, node.name)
      if matching.first() is some(risk) {
        expect risk.added.all == expected and not expected.is_empty()
        expect risk.added_without_plan.all == plainly_added(components, [other], failure, node.name)
      } else {
        expect expected.is_empty()
      }
    }
  }
}

// The critical functions that gain a stop if this component fails in any minute of the period.
fn stopped_by(failing: Size, model: Model, outages: [Outage], period: Span) -> List<Size> {
  before = Forecast(model, outages).stopped
  var stopped = Set<Size>()
  for start in period.start..period.end {
    after = Forecast(model, outages + [down(model.nodes[failing].name, start, period.end)]).stopped
    for at, node in model.nodes {
      is_worse = not after[at].without(before[at]).is_empty()
      if is_worse and at != failing and node.kind is :critical_function { stopped.add(at) }
    }
  }

  stopped.keys().sorted()
}

fn expect_all_listed(model: Model, plan: Plan, recorded: [Outage]) {
  found = risks_of(model, plan, recorded)
  for failing in 0..model.nodes.size {
    listed = found.filter(risk => risk.component == failing).map(risk => risk.function)
    expect listed.sorted() == stopped_by(failing, model, plan.outages + recorded, plan.period())
  }
}

test "a failure is listed if there's any minute from which it would stop something" (seed: u64) {
  set_time_limit(120s)
  var rng = random.new(seed)
  for _ in 0..10 {
    model = Model(samples.random_tight_components(edit rng))
    var outages = List<Outage>()
    for _ in 0..3 {
      outages.extend(samples.random_plan(edit rng, model.nodes.size).outages)
    }

    planned = 1 + rng.below(outages.size)
    expect_all_listed(model, plan_of(outages[..planned]), outages[planned..])
  }
}

test "no failure is missed in a rolling restart, whose backlogs carry over" (seed: u64) {
  set_time_limit(120s)
  var rng = random.new(seed)
  for _ in 0..3 {
    model = Model(samples.random_hosted_components(edit rng))
    var outages = List<Outage>(), start = 0
    longest_gap = 5 + rng.below(40)
    for _ in 0..8 {
      start += rng.below(longest_gap)
      outages.push(down("c{rng.below(4)}", start, start + 1 + rng.below(10)))
    }

    expect_all_listed(model, plan_of(outages[2..7]), outages[..2] + outages[7..])
  }
}
