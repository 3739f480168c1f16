import random
import ./forecast { Usage }
import ./judgments { counts_in, downtimes }
import ./model { Limit }
import ./plain
import ./samples { down, lab_needing, lab_with_budget, model_of, plan_of, recorded_as }

fn judge_new(model: Model, plan: Plan, recorded: [Recorded]) -> Judgment {
  decide(model, plan, recorded).judgment
}

fn harmed(judgment: Judgment) -> List<Text> {
  judgment.breaches.filter_map(breach => copy breach.earlier_plan)
}

test "a new plan can't push an earlier one over" {
  model = lab_needing(`{"of":["a"]}`)
  var earlier = recorded_as("p", [down("a", 0, 6), down("a", 100, 106)])
  expect judge_new(model, plan_of([down("a", 50, 53)]), [earlier]).passes()
  usage = Usage { limit: Limit { minutes: 15, per: none }, minutes: 16, during: none }
  expect judge_new(model, plan_of([down("a", 50, 54)]), [earlier]).breaches
    == [verdict.Breach { function: "lab", usage, earlier_plan: "p" }]

  earlier.plan.is_unavoidable = true
  expect judge_new(model, plan_of([down("a", 50, 53)]), [earlier]).passes()
  expect downtimes(judge_new(model, plan_of([down("a", 50, 54)]), [earlier])) == [16]
}

test "a plan that already fails holds up others in its period, unless it's unavoidable" {
  model = lab_needing(`{"of":["a"]}`)
  var earlier = recorded_as("p", [down("a", 0, 20), down("b", 0, 100)])
  expect downtimes(judge_new(model, plan_of([down("a", 50, 51)]), [earlier])) == [21]
  expect judge_new(model, plan_of([down("other", 50, 51)]), [earlier]).passes()

  earlier.plan.is_unavoidable = true
  expect judge_new(model, plan_of([down("a", 50, 51)]), [earlier]).passes()
}

test "an earlier plan's use isn't raised if a stretch on its far side already had more" {
  (model, plan) = (lab_with_budget(), plan_of([down("a", 150, 156)]))
  earlier = recorded_as("p", [down("a", 100, 105)])
  expect harmed(judge_new(model, plan, [earlier])) == ["p"]
  expect harmed(judge_new(model, plan, [earlier, recorded_as("q", [down("a", 50, 56)])])) == []
}

test "an unavoidable plan that's over any limit has no pass to lose under the others" {
  model = lab_with_budget()
  plan = plan_of([down("a", 250, 256), down("b", 250, 256)])
  var repair = recorded_as("p", [down("a", 100, 101), down("b", 150, 160), down("a", 295, 300)])
  repair.plan.is_unavoidable = true
  expect harmed(judge_new(model, plan, [repair])) == ["p", "p"]

  spoiler = recorded_as("q", [each(down("a", 50, 60), down("b", 170, 176))])
  expect harmed(judge_new(model, plan, [repair, spoiler])) == []
}

test "a plan that stops nothing fails if its backlog ties an earlier plan to a full stretch" {
  model = model_of(
    `{"a":{"kind":"system"},"lab":{"kind":"critical_function",`
      + `"budgets":[{"minutes":10,"per_minutes":60}],"needs":[{"of":["a"],"buffer_minutes":30}]}}`
  )
  recorded = [recorded_as("p", [down("a", 0, 10)]), recorded_as("q", [down("lab", 30, 50)])]
  expect harmed(judge_new(model, plan_of([down("a", 15, 25)]), recorded)) == ["p"]
}

test "the plans that are let in never put any stretch over a budget" (seed: u64) {
  var rng = random.new(seed), recorded = List<Recorded>()
  components = samples.random_budgeted_components(edit rng)
  model = Model(components)
  for i in 0..20 {
    plan = samples.random_plan(edit rng, components.size)
    if judge_new(model, plan, recorded).passes() { recorded.push(Recorded { id: "p{i}", plan }) }
  }

  for name, history in plain.run_plans(components, recorded.map(other => other.plan)) {
    for budget in components.get(name)?.budgets else continue {
      for start in 0..history.size {
        stretch = history[start..].first_items(budget.per_minutes)
        expect stretch.count(minute => minute.is_stopped) <= budget.minutes
      }
    }
  }
}

test "a plan is let in just when it and all that were let in before would pass" (seed: u64) {
  var rng = random.new(seed), recorded = List<Recorded>()
  components = samples.random_budgeted_components(edit rng)
  model = Model(components)
  for i in 0..8 {
    plan = samples.random_plan(edit rng, components.size)
    plans = recorded.map(other => other.plan) + [plan]
    histories = plain.run_plans(components, plans)
    all_pass = plans.all(each => plain.breaches(components, histories, each).is_empty())
    expect judge_new(model, plan, recorded).passes() == all_pass
    if all_pass { recorded.push(Recorded { id: "p{i}", plan }) }
  }
}

test "every earlier plan that a new one harms is named, with its minutes" (seed: u64) {
  var rng = random.new(seed)
  components = samples.random_budgeted_components(edit rng)
  recorded = samples.random_recorded_with_breakdowns(edit rng, components.size)
  plan = samples.random_plan(edit rng, components.size)

  before = plain.run_plans(components, recorded.map(other => other.plan))
  after = plain.run_plans(components, recorded.map(other => other.plan) + [plan])
  judgment = judge_new(Model(components), plan, recorded)
  for other in recorded {
    expect counts_in(judgment, other.id) == plain.harm(components, before, after, other.plan)
  }
}

test "each use is the plain version's, and the plans judged with explain every minute" (seed: u64) {
  var rng = random.new(seed)
  components = samples.random_budgeted_components(edit rng)
  model = Model(components)
  recorded = samples.random_recorded(edit rng, components.size)
  plan = samples.random_plan(edit rng, components.size)
  judgment = judge_new(model, plan, recorded)
  expect judgments.judge(model, plan, recorded).budget_usages == judgment.budget_usages

  for others in [recorded, judgment.judged_with.all] {
    histories = plain.run_plans(components, others.map(other => other.plan) + [plan])
    for count in plain.counts(components, histories, plan) {
      if count.per is none { continue }
      usages = judgment.budget_usages[model.position(count.function) else panic("it's a node")]
      usage = usages.first_where(each => each.limit.per == count.per) else panic("it's listed")
      expect usage.minutes == count.minutes and usage.during == count.during
    }

    for breach in judgment.breaches {
      during = breach.usage.during else continue
      history = histories.get(breach.function) else panic("it's a component")
      expect history[during.start..during.end].count(minute => minute.is_stopped)
        == breach.usage.minutes
    }
  }
}
