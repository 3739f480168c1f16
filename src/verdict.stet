// Decides whether a plan passes.
import ./erased { ErasedStop }
import ./forecast { Forecast, Usage }
import ./model { Model }
import ./plan { Outage, Plan, Recorded, all_outages }
import ./scopes { Scope }
import ./spans { Span, Spans }
import ./stops
import ./times

// A critical function that is stopped for longer than it's allowed to be.
pub data Breach {
  function: Text,
  downtime: Int,
  allowed: Int,
  earlier_plan: Text? = none,  // If it's in a recorded plan's period, that plan's id.
  per: Int? = none,            // These two are for a budget, whose use is the `downtime`.
  during: Span? = none,
}

pub fn Breach.new(function: Str, usage: Usage, earlier_plan: Str? = none) -> Breach {
  Usage { limit, minutes, during } = usage
  Breach {
    function,
    downtime: minutes,
    allowed: limit.minutes,
    earlier_plan,
    per: limit.per,
    during,
  }
}

pub data Judgment {
  others: List<Recorded>,  // The recorded plans that are near it, and are in `forecast`.
  forecast: Forecast,
  breaches: List<Breach>,
  spending: Spending,
  first_erased: ErasedStop? = none,  // It's only looked for in a new plan.
}

pub data Spending {
  usages: List<List<Usage>>,  // The plan's use of each budget, for each of the model's nodes.
  distant: List<Recorded>,    // The plans, besides `others`, behind the stops that budgets counted.
}

pub fn Judgment.passes(self) -> Bool { @breaches.is_empty() }

// An unavoidable outage has to be on record even if it fails, so that other plans are judged with
// it.
pub fn may_record(plan: Plan, judgment: Judgment) -> Bool {
  plan.is_unavoidable or judgment.passes()
}

// `recorded` has every recorded plan but this one.
pub fn judge(model: Model, plan: Plan, recorded: [Recorded]) -> Judgment {
  claim scopes.are_near(result.others, plan.period(), model, recorded)
  claim result.forecast.follows(model, all_outages(result.others) + plan.outages)

  // It's the verdict that every recorded outage would give, though the distant ones are left out.
  claim every whole: Forecast {
    if whole.follows(model, all_outages(recorded) + plan.outages) {
      result.passes() == allows(whole, model, plan.period())
    }
  }

  scope = Scope(plan.period(), model, recorded)
  others = scopes.plans_overlapping(scope.near, recorded)
  forecast = Forecast(model, outages_of(others) + plan.outages)
  wide = if scope.counted == scope.near {
    forecast
  } else {
    Forecast(model, scopes.outages_of_plans_overlapping(scope.counted, recorded) + plan.outages)
  }

  proof scopes.counted_is_enough(
    model,
    recorded,
    plan.outages,
    plan.period(),
    scope,
    wide,
    plan.period(),
  )
  breaches = breaches_in(plan.period(), model, wide)
  spending = Spending(plan.period(), model, wide, breaches, scope, recorded)
  Judgment { others, forecast, breaches, spending }
}

pub fn passes_in(period: Span, model: Model, forecast: Forecast) -> Bool {
  claim result == allows(forecast, model, period)

  for at, node in model.nodes {
    if node.limits.any(limit => forecast.excess(at, limit, period) is not none) { return false }
  }

  true
}

pub fn breaches_in(period: Span, model: Model, forecast: Forecast) -> List<Breach> {
  claim result.is_empty() == allows(forecast, model, period)

  var breaches = List<Breach>()
  for at, node in model.nodes {
    for limit in node.limits {
      if forecast.excess(at, limit, period) is some(usage) {
        breaches.push(Breach(node.name, usage))
      }
    }
  }

  breaches
}

pub fn Spending.new(
  period: Span,
  model: Model,
  forecast: Forecast,
  breaches: [Breach],
  scope: Scope,
  recorded: [Recorded],
) -> Spending {
  usages = List.filled_by(model.nodes.size, at => {
    budgets = model.nodes[at].limits.filter(limit => limit.per is not none)
    budgets.map(budget => forecast.usage(at, budget, period))
  })

  var stretches = usages.map(of_node => of_node.filter_map(usage => usage.during))
  for breach in breaches {
    during = breach.during else continue
    stretches[model.position(breach.function) else panic("it's a node")].push(during)
  }

  var counted = Spans.empty()
  for at, of_node in stretches {
    if of_node.is_empty() { continue }
    counted = counted.union(Spans.of_all(of_node).intersection(forecast.stopped[at]))
  }

  if counted.is_empty() { return Spending { usages, distant: [] } }

  // A plan can cause a stop that's outside its own period, by leaving a backlog.
  distant = recorded.filter(other => {
    stretch = scope.unsettled.span_at(other.plan.period().start) else panic("it's recorded")
    stretch != scope.near and not counted.touching(stretch).is_empty()
  })

  Spending { usages, distant }
}

pub fn outages_of(recorded: [Recorded]) -> List<Outage> {
  claim result == all_outages(recorded)

  var outages = List<Outage>()
  for other in recorded { outages.extend(other.plan.outages) }

  outages
}

// The rest says what the functions above are held to. `Forecast.follows` fixes every minute of a
// forecast, so "every forecast that follows these outages" is just what would happen under them.

// No critical function's downtime is over its allowance, nor its use over a budget.
pub spec fn allows(forecast: Forecast, model: Model, period: Span) -> Bool {
  every at, node in model.nodes {
    every limit in node.limits { forecast.minutes_used(at, limit, period) <= limit.minutes }
  }
}

// However the window is chosen, a pass counts at least every stopped minute of the period itself.
pub proof fn pass_covers_period(forecast: Forecast, model: Model, outages: [Outage], period: Span) {
  require forecast.follows(model, outages), allows(forecast, model, period)
  claim every at, node in model.nodes {
    every limit in node.limits {
      if limit.per is none {
        forecast.stopped[at].count_in(period.start, period.end) <= limit.minutes
      }
    }
  }
}

// No stretch that has a minute of a passing plan's downtime is over a budget.
pub proof fn pass_keeps_budgets(
  forecast: Forecast,
  model: Model,
  outages: [Outage],
  period: Span,
  start: Int,
  minute: Int,
) {
  require forecast.follows(model, outages), allows(forecast, model, period)
  claim every at, node in model.nodes {
    every limit in node.limits {
      if limit.per is some(per)
          and start <= minute < start + per
          and forecast.is_downtime(at, period, minute) {
        forecast.stopped[at].count_in(start, start + per) <= limit.minutes
      }
    }
  }
}
