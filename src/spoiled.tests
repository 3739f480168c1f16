import random
import ./component { Component, Minutes, Need }
import ./plain
import ./plan { Plan }
import ./samples { down, recorded_as }

fn state_of(components: Map<Text, Component>, recorded: [Recorded]) -> State {
  var state = State {}
  for name, component in components { state.components.put(name, component) }
  for each in recorded { state.plans.put(each.id, each.plan) }
  state
}

fn lab_allowing(minutes: Minutes) -> Map<Text, Component> {
  lab = Component {
    kind: :critical_function,
    allowed_downtime_minutes: minutes,
    needs: [Need { of: ["db"] }],
  }

  Map.of_pairs([("db", Component { kind: :system }), ("lab", lab)])
}

// The lab's allowance goes from 10 minutes to 5.
fn spoiled_ids(recorded: [Recorded], now: Moment = Moment.epoch()) -> List<Text> {
  (before, after) = (state_of(lab_allowing(10), recorded), state_of(lab_allowing(5), recorded))
  between(before, after, now).map(each => copy each.id)
}

test "a plan is named up to the last second of its period" {
  recorded = [recorded_as("p", [down("db", 0, 6), down("db", 9, 10)])]
  expect spoiled_ids(recorded, Moment.from_seconds(599)) == ["p"]
  expect spoiled_ids(recorded, Moment.from_seconds(600)) == []
}

test "only plans that lose a pass are named, by start and then by id" {
  recorded = [
    recorded_as("a-late", [down("db", 400, 408)]),
    recorded_as("tied-2", [down("db", 300, 306)]),
    recorded_as("tied-1", [down("db", 300, 308)]),
    recorded_as("still-passing", [down("db", 200, 205)]),
    recorded_as("already-failing", [down("db", 100, 111)]),
  ]

  expect spoiled_ids(recorded) == ["tied-1", "tied-2", "a-late"]
  expect spoiled_ids([]) == []
}

test "the plans named are those that the plain version says have lost their pass" (seed: u64) {
  var rng = random.new(seed)
  components = samples.random_budgeted_components(edit rng)
  var recorded = samples.random_recorded(edit rng, components.size)
  for edit each in recorded { each.plan.is_unavoidable = rng.below(3) == 0 }
  changed = if rng.below(2) == 0 {
    samples.random_budgeted_components(edit rng)
  } else {
    copy components
  }

  kept = recorded.filter(each => each.id != "p0")
  minute = rng.below(40)

  before = plain.run_plans(components, recorded.map(each => each.plan))
  after = plain.run_plans(changed, kept.map(each => each.plan))
  expected = kept.filter(each => {
    plain.period(each.plan).end > minute
      and plain.breaches(components, before, each.plan).is_empty()
      and not plain.breaches(changed, after, each.plan).is_empty()
  })

  now = Moment.from_seconds(minute * 60)
  expect between(state_of(components, recorded), state_of(changed, kept), now)
    == expected.sorted_by(each => plain.period(each.plan).start)
}
