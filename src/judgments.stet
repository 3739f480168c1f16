// One plan's verdict, with what its report needs to explain it.
import ./forecast { Forecast, Usage }
import ./model { Model }
import ./plan { Outage, Plan, Recorded, all_outages }
import ./scopes { Scope }
import ./spans { Span, Spans }
import ./verdict { Breach }

pub data Judgment {
  judged_with: JudgedWith,
  forecast: Forecast,  // of the plan and those that are near it
  breaches: List<Breach>,
  budget_usages: List<List<Usage>>,  // for each of the model's nodes
}

pub fn Judgment.passes(self) -> Bool { @breaches.is_empty() }

// Judges a plan that's on record. `recorded` has every recorded plan but this one.
pub fn judge(model: Model, plan: Plan, recorded: [Recorded]) -> Judgment {
  claim scopes.are_near(result.judged_with.near(), plan.period(), model, recorded)
  claim result.forecast.follows(model, all_outages(result.judged_with.near()) + plan.outages)

  // It's the verdict that every recorded outage would give, though the distant ones are left out.
  claim every whole: Forecast {
    if whole.follows(model, all_outages(recorded) + plan.outages) {
      result.passes() == verdict.allows(whole, model, plan.period())
    }
  }

  period = plan.period()
  scope = Scope(period, model, recorded)
  local = Forecast(model, scopes.outages_of_plans_overlapping(scope.near, recorded) + plan.outages)
  wide = if scope.counted == scope.near {
    local
  } else {
    Forecast(model, scopes.outages_of_plans_overlapping(scope.counted, recorded) + plan.outages)
  }

  proof scopes.counted_is_enough(model, recorded, plan.outages, period, scope, wide, period)
  breaches = verdict.breaches_in(period, model, wide, :every_breach)
  budget_usages = budget_usages_in(period, model, wide)
  judged_with = JudgedWith(scope, recorded, counted_stops(budget_usages, breaches, model, wide))
  Judgment { judged_with, forecast: local, breaches, budget_usages }
}

pub fn budget_usages_in(period: Span, model: Model, forecast: Forecast) -> List<List<Usage>> {
  List.filled_by(model.nodes.size, at => {
    budgets = model.nodes[at].limits.filter(limit => limit.per is not none)
    budgets.map(budget => forecast.usage(at, budget, period))
  })
}

// The stopped minutes that a budget counted, in any of these usages or breaches.
pub fn counted_stops(
  budget_usages: [List<Usage>],
  breaches: [Breach],
  model: Model,
  forecast: Forecast,
) -> Spans {
  var stretches = budget_usages.map(of_node => of_node.filter_map(usage => usage.during))
  for breach in breaches {
    during = breach.usage.during else continue
    stretches[model.position(breach.function) else panic("it's a node")].push(during)
  }

  var counted = Spans.empty()
  for at, of_node in stretches {
    if of_node.is_empty() { continue }
    counted = counted.union(Spans.of_all(of_node).intersection(forecast.stopped[at]))
  }

  counted
}

// The recorded plans that are near a plan, and then the distant ones around its counted stops.
pub type JudgedWith { pub readonly all: List<Recorded>, near_count: Size }
  claim @near_count <= @all.size

pub fn JudgedWith.new(scope: Scope, recorded: [Recorded], counted: Spans) -> JudgedWith {
  claim result.near() == scopes.within(scope.near, recorded)

  var all = scopes.plans_overlapping(scope.near, recorded)
  near_count = all.size
  if not counted.is_empty() {
    // A plan can cause a stop that's outside its own period, by leaving a backlog.
    all.append(recorded.filter(other => {
      stretch = scope.unsettled.span_at(other.plan.period().start) else panic("it's recorded")
      stretch != scope.near and not counted.touching(stretch).is_empty()
    }))
  }

  JudgedWith { all, near_count }
}

pub fn JudgedWith.near(self) -> [Recorded] { @all[..@near_count] }

pub fn JudgedWith.near_outages(self) -> List<Outage> {
  claim result == all_outages(@near())

  var outages = List<Outage>()
  for other in @near() { outages.extend(other.plan.outages) }

  outages
}
