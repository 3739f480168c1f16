import random
import ./component { Budget, Component, Minutes, Need, Standby }
import ./plain
import ./plan { Outage, Plan }
import ./samples { down, recorded_as }

fn state_of(components: Map<Text, Component>, recorded: [Recorded]) -> State {
  var state = State {}
  for name, component in components { state.components.put(name, component) }
  for each in recorded { state.plans.put(each.id, each.plan) }
  state
}

fn lab_allowing(minutes: Minutes) -> Map<Text, Component> {
  lab = Component {
    kind: :critical_function,
    allowed_downtime_minutes: minutes,
    needs: [Need { of: ["db"] }],
  }

  Map.of_pairs([("db", Component { kind: :system }), ("lab", lab)])
}

// The lab's allowance goes from 10 minutes to 5.
fn spoiled_ids(recorded: [Recorded], now: Moment = Moment.epoch()) -> List<Text> {
  (before, after) = (state_of(lab_allowing(10), recorded), state_of(lab_allowing(5), recorded))
  between(before, after, now).map(each => copy each.id)
}

test "a plan is named up to the last second of its period" {
  recorded = [recorded_as("p", [down("db", 0, 6), down("db", 9, 10)])]
  expect spoiled_ids(recorded, Moment.from_seconds(599)) == ["p"]
  expect spoiled_ids(recorded, Moment.from_seconds(600)) == []
}

test "only plans that lose a pass are named, by start and then by id" {
  recorded = [
    recorded_as("a-late", [down("db", 400, 408)]),
    recorded_as("tied-2", [down("db", 300, 306)]),
    recorded_as("tied-1", [down("db", 300, 308)]),
    recorded_as("still-passing", [down("db", 200, 205)]),
    recorded_as("already-failing", [down("db", 100, 111)]),
  ]

  expect spoiled_ids(recorded) == ["tied-1", "tied-2", "a-late"]
  expect spoiled_ids([]) == []
}

// Plan "cut" is finished in minute 10. That leaves "next" a switchover, and the lab can't afford
// two.
fn spoiled_by_finishing(outages: [Outage]) -> List<Recorded> {
  lab = Component {
    kind: :critical_function,
    budgets: [Budget { minutes: 8, per_minutes: 60 }],
    needs: [Need { of: ["db"], standbys: [Standby { name: "spare", switchover_minutes: 5 }] }],
  }

  server = Component { kind: :system }
  components = Map<Text, Component>.of_pairs([("db", server), ("spare", server), ("lab", lab)])
  (cut, now) = (recorded_as("cut", outages), Moment.from_seconds(600))
  before = state_of(components, [cut, recorded_as("next", [down("db", 30, 60)])])
  var after = copy before
  after.plans.put("cut", cut.plan.finished_at(now) else panic("it has begun"))
  between(before, after, now)
}

test "a finished plan is itself named only if all of it passed before" {
  next = recorded_as("next", [down("db", 30, 60)])
  expect spoiled_by_finishing([down("db", 0, 30)])
    == [recorded_as("cut", [down("db", 0, 11)]), next]
  expect spoiled_by_finishing([down("db", 0, 30), down("lab", 200, 220)]) == [next]
}

test "the plans named are those that the plain version says have lost their pass" (seed: u64) {
  var rng = random.new(seed)
  components = samples.random_budgeted_components(edit rng)
  recorded = samples.random_recorded_with_breakdowns(edit rng, components.size)
  changed = if rng.below(2) == 0 {
    samples.random_budgeted_components(edit rng)
  } else {
    copy components
  }

  minute = rng.below(40)
  now = Moment.from_seconds(minute * 60)
  var kept = recorded.filter(each => each.id != "p0")
  for edit each in kept {
    if rng.below(3) == 0 and each.plan.finished_at(now) is some(finished) { each.plan = finished }
  }

  before = plain.run_plans(components, recorded.map(each => each.plan))
  after = plain.run_plans(changed, kept.map(each => each.plan))
  passed = recorded.filter(each => plain.breaches(components, before, each.plan).is_empty())
  expected = kept.filter(each => {
    plain.period(each.plan).end > minute
      and passed.any(earlier => earlier.id == each.id)
      and not plain.breaches(changed, after, each.plan).is_empty()
  })

  expect between(state_of(components, recorded), state_of(changed, kept), now)
    == expected.sorted_by(each => plain.period(each.plan).start)
}
