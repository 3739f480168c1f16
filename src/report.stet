// What an engineer is told about a plan.
import format { Flat }
import json { Json }
import time { Timestamp }
import ./chain_json { ChainView, Explainer }
import ./component { Kind }
import ./failures { Risk }
import ./forecast { Forecast, Usage }
import ./judgments { Judgment }
import ./model { Model, Node }
import ./plan { Plan, Recorded }
import ./spans { Span }
import ./timeline { Condition, Health }
import ./times { Interval }
import ./verdict { Breach }

pub type Verdict = passed | failed

pub fn verdict_of(passes: Bool) -> Verdict {
  if passes { :passed } else { :failed }
}

pub data BreachView is Json {
  function: Text,
  downtime_minutes: Int,
  allowed_downtime_minutes: Int,
  per_minutes: Int?,
  earlier_plan: Text?,
  during: Interval?,
}

pub data OtherPlan is Json { id: Text, title: Text }

pub data Summary is Json {
  verdict: Verdict,
  period: Interval,
  breaches: List<BreachView>,
  judged_with: List<OtherPlan>,
}

pub fn summary(plan: Plan, judgment: Judgment) -> Summary {
  claim (result.verdict is :passed) == judgment.passes()

  Summary {
    verdict: verdict_of(judgment.passes()),
    period: times.interval(plan.period()),
    breaches: judgment.breaches.map(breach_view),
    judged_with: judgment.judged_with.all.map(other_plan),
  }
}

fn other_plan(other: Recorded) -> OtherPlan { OtherPlan { id: other.id, title: other.plan.title } }

fn breach_view(breach: Breach) -> BreachView {
  Usage { limit, minutes, during } = breach.usage
  BreachView {
    function: breach.function,
    downtime_minutes: minutes,
    allowed_downtime_minutes: limit.minutes,
    per_minutes: limit.per,
    earlier_plan: breach.earlier_plan,
    during: during.map(times.interval),
  }
}

pub data Report is Json {
  summary: Flat<Summary>,
  functions: List<FunctionView>,
  further_failures: List<RiskView>,
}

pub data FunctionView is Json {
  name: Text,
  kind: Kind,
  worst_state: Condition,
  stops_at: Timestamp?,
  downtime_minutes: Int,
  allowed_downtime_minutes: Int?,
  budgets: List<BudgetView>?,
  lost_backup: List<Interval>,
  timeline: List<StretchView>,
  chains: List<ChainView>,
}

pub data BudgetView is Json { minutes: Int, per_minutes: Int, used_minutes: Int }

pub data StretchView is Json { start: Timestamp, end: Timestamp, state: Condition }

pub data RiskView is Json {
  component: Text,
  fails_at: Timestamp,
  function: Text,
  stops_at: Timestamp,
  added_minutes: Int,
  added_minutes_without_plan: Int,
}

pub fn full(model: Model, plan: Plan, judgment: Judgment) -> Report {
  claim (result.summary.value.verdict is :passed) == judgment.passes()

  period = plan.period()
  health = timeline.health_of_all(model, judgment.forecast.stopped)
  explainer = Explainer(model, plan, judgment, health)
  var functions = List<FunctionView>()
  for at, node in model.nodes {
    if node.kind is :system { continue }
    window = judgment.forecast.window(at, period)
    inside = health[at].within(window)
    chains = explainer.explain(model, at, inside)
    functions.push(function_view(node, inside, window, judgment.budget_usages[at], chains))
  }

  functions.sort_by(function => (urgency(function.worst_state), function.name[..]))

  without_plan = Forecast(model, judgment.judged_with.near_outages())
  risks = failures.risks(model, period, judgment.forecast, without_plan)
  var further_failures = risks.map(risk => risk_view(risk, model))
  further_failures.sort_by(risk => (group_of(risk), risk.component[..], risk.function[..]))
  Report { summary: Flat(summary(plan, judgment)), functions, further_failures }
}

fn risk_view(risk: Risk, model: Model) -> RiskView {
  RiskView {
    component: model.nodes[risk.component].name,
    fails_at: times.timestamp(risk.during.start),
    function: model.nodes[risk.function].name,
    stops_at: times.timestamp(risk.added.all[0].start),
    added_minutes: risk.added.size(),
    added_minutes_without_plan: risk.added_without_plan.size(),
  }
}

// The risks that the plan creates come first, and then those that it makes worse.
fn group_of(risk: RiskView) -> Int {
  if risk.added_minutes_without_plan == 0 {
    0
  } else if risk.added_minutes > risk.added_minutes_without_plan {
    1
  } else {
    2
  }
}

table urgency(condition: Condition) -> Int {
  :stopped  => 0
  :degraded => 1
  :working  => 2
}

// `health` is the part that's inside the window.
fn function_view(
  node: Node,
  health: Health,
  window: Span,
  usages: [Usage],
  take chains: List<ChainView>,
) -> FunctionView {
  FunctionView {
    name: node.name,
    kind: node.kind,
    worst_state: health.worst(),
    stops_at: health.stopped.all.first().map(stop => times.timestamp(stop.start)),
    downtime_minutes: health.stopped.minutes_in(window),
    allowed_downtime_minutes: node.allowance(),
    budgets: if usages.is_empty() { none } else { usages.map(budget_view) },
    lost_backup: times.intervals(health.lost_backup),
    timeline: health.timeline(window).map(stretch => StretchView {
      start: times.timestamp(stretch.span.start),
      end: times.timestamp(stretch.span.end),
      state: stretch.condition,
    }),
    chains,
  }
}

fn budget_view(usage: Usage) -> BudgetView {
  per_minutes = usage.limit.per else panic("it's a budget")
  BudgetView { minutes: usage.limit.minutes, per_minutes, used_minutes: usage.minutes }
}
