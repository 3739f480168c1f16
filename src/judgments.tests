import random
import ./plain
import ./samples { down, lab_needing, lab_with_budget, plan_of, recorded_as }

pub fn downtimes(judgment: Judgment) -> List<Int> {
  judgment.breaches.map(breach => breach.usage.minutes)
}

test "a plan may use all of the allowed minutes, and no more" {
  model = lab_needing(`{"of":["a"]}`)
  expect judge(model, plan_of([down("a", 0, 15)]), []).passes()
  expect downtimes(judge(model, plan_of([down("a", 0, 16)]), [])) == [16]
  expect downtimes(judge(model, plan_of([down("a", 900, 908), down("lab", 0, 8)]), [])) == [16]
  expect judge(model, plan_of([down("a", 0, 15), down("a", 5, 10), down("lab", 0, 15)]), [])
    .passes()
}

test "a plan is judged with what's recorded for that time" {
  model = lab_needing(`{"of":["a","b"],"at_least":1}`)
  plan = plan_of([down("a", 100, 160)])
  expect downtimes(judge(model, plan, [recorded_as("p", [down("b", 140, 200)])])) == [20]
  expect judge(model, plan, [recorded_as("p", [down("b", 160, 200)])]).passes()
  expect judge(model, plan, [recorded_as("p", [down("lab", 0, 99)])]).judged_with.all == []
}

test "a plan fails if a recorded outage alone is too long at that time" {
  recorded = [recorded_as("p", [down("a", 0, 60)])]
  model = lab_needing(`{"of":["a"]}`)
  expect downtimes(judge(model, plan_of([down("other", 59, 70)]), recorded)) == [60]
  expect judge(model, plan_of([down("other", 60, 70)]), recorded).passes()
}

test "one stop isn't split between plans that follow each other" {
  recorded = [recorded_as("p", [down("a", 0, 6)]), recorded_as("q", [down("a", 12, 18)])]
  expect downtimes(judge(lab_needing(`{"of":["a"]}`), plan_of([down("a", 6, 12)]), recorded))
    == [18]
}

test "a plan answers for the backlog that it leaves to a later outage" {
  model = lab_needing(`{"of":["a"],"buffer_minutes":60}`)
  later = [recorded_as("p", [down("a", 70, 130)])]
  expect downtimes(judge(model, plan_of([down("a", 0, 60)]), later)) == [50]
  earlier = [recorded_as("p", [down("a", 0, 60)])]
  expect downtimes(judge(model, plan_of([down("a", 70, 130)]), earlier)) == [50]
}

test "a budget counts earlier and later stops, but only around a plan's own downtime" {
  model = lab_with_budget()
  recorded = [recorded_as("p", [down("a", 100, 110)])]
  expect downtimes(judge(model, plan_of([down("a", 159, 160)]), recorded)) == [11]
  expect downtimes(judge(model, plan_of([down("a", 50, 51)]), recorded)) == [11]
  expect judge(model, plan_of([down("a", 40, 50)]), recorded).passes()
  expect judge(model, plan_of([down("a", 160, 170), down("a", 220, 230)]), recorded).passes()

  too_long = [recorded_as("p", [down("a", 100, 130)])]
  expect judge(model, plan_of([down("other", 130, 140)]), too_long).passes()
  expect downtimes(judge(model, plan_of([down("other", 129, 140)]), too_long)) == [30]
}

// The breaches in one earlier plan, or in the plan itself, as the plain version gives them.
pub fn counts_in(judgment: Judgment, earlier_plan: Text?) -> List<plain.Count> {
  counts = judgment.breaches.filter(breach => breach.earlier_plan == earlier_plan).map(breach => {
    Usage { limit, minutes, during } = breach.usage
    plain.Count {
      function: breach.function,
      minutes,
      allowed: limit.minutes,
      per: limit.per,
      during,
    }
  })

  counts.sorted_by(count => count.function[..])
}

test "verdicts agree with the plain version, which looks at every recorded plan" (seed: u64) {
  var rng = random.new(seed)
  components = samples.random_budgeted_components(edit rng)
  recorded = samples.random_recorded(edit rng, components.size)
  plan = samples.random_plan(edit rng, components.size)

  histories = plain.run_plans(components, recorded.map(other => other.plan) + [plan])
  expect counts_in(judge(Model(components), plan, recorded), none)
    == plain.breaches(components, histories, plan)
}
