// Says whether a forecast keeps a plan within every critical function's limits.
import ./forecast { Forecast, Usage }
import ./model { Model }
import ./plan { Outage }
import ./spans { Span }

// A critical function's usage that's over its limit.
pub data Breach {
  function: Text,
  usage: Usage,
  earlier_plan: Text? = none,  // If the usage is a recorded plan's, that plan's id.
}

// One breach settles a verdict, but a report lists them all.
pub type Wanted = any_breach | every_breach

pub fn breaches_in(period: Span, model: Model, forecast: Forecast, wanted: Wanted) -> List<Breach> {
  claim result.is_empty() == allows(forecast, model, period)

  var breaches = List<Breach>()
  for at, node in model.nodes {
    for limit in node.limits {
      usage = forecast.excess(at, limit, period) else continue
      breaches.push(Breach { function: node.name, usage })
      if wanted is :any_breach { return breaches }
    }
  }

  breaches
}

// It has a loop of its own, since asking `breaches_in` about thousands of plans is measurably
// slower.
pub fn passes_in(period: Span, model: Model, forecast: Forecast) -> Bool {
  claim result == allows(forecast, model, period)

  for at, node in model.nodes {
    if node.limits.any(limit => forecast.excess(at, limit, period) is not none) { return false }
  }

  true
}

// The rest says what the functions above are held to. `Forecast.follows` fixes every minute of a
// forecast, so "every forecast that follows these outages" is just what would happen under them.

// No critical function's downtime is over its allowance, nor its use over a budget.
pub spec fn allows(forecast: Forecast, model: Model, period: Span) -> Bool {
  every at, node in model.nodes {
    every limit in node.limits { forecast.minutes_used(at, limit, period) <= limit.minutes }
  }
}

// However the window is chosen, a pass counts at least every stopped minute of the period itself.
pub proof fn pass_covers_period(forecast: Forecast, model: Model, outages: [Outage], period: Span) {
  require forecast.follows(model, outages), allows(forecast, model, period)
  claim every at, node in model.nodes {
    every limit in node.limits {
      if limit.per is none {
        forecast.stopped[at].count_in(period.start, period.end) <= limit.minutes
      }
    }
  }
}

// No stretch that has a minute of a passing plan's downtime is over a budget.
pub proof fn pass_keeps_budgets(
  forecast: Forecast,
  model: Model,
  outages: [Outage],
  period: Span,
  start: Int,
  minute: Int,
) {
  require forecast.follows(model, outages), allows(forecast, model, period)
  claim every at, node in model.nodes {
    every limit in node.limits {
      if limit.per is some(per)
          and start <= minute < start + per
          and forecast.is_downtime(at, period, minute) {
        forecast.stopped[at].count_in(start, start + per) <= limit.minutes
      }
    }
  }
}
