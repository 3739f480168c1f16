// Decides whether a plan passes.
import ./forecast { Forecast }
import ./model { Model }
import ./plan { Outage, Plan, Recorded }
import ./queue
import ./spans { Span, Spans }
import ./stops

// A critical function that is stopped for longer than it's allowed to be.
pub data Breach {
  function: Text,
  downtime: Int,
  allowed: Int,
  earlier_plan: Text? = none,  // If it's in a recorded plan's period, that plan's id.
}

pub data Judgment {
  others: List<Recorded>,  // The recorded plans that it was judged with.
  forecast: Forecast,
  breaches: List<Breach>,
}

pub fn Judgment.passes(self) -> Bool { @breaches.is_empty() }

// An unavoidable outage has to be on record even if it fails, so that other plans are judged with
// it.
pub fn may_record(plan: Plan, judgment: Judgment) -> Bool {
  plan.is_unavoidable or judgment.passes()
}

// `recorded` has every recorded plan but this one.
pub fn judge(model: Model, plan: Plan, recorded: [Recorded]) -> Judgment {
  claim is_sound(result, model, plan, recorded)

  others = near(plan.period(), model, recorded)
  forecast = Forecast(model, outages_of(others) + plan.outages)
  Judgment { others, forecast, breaches: breaches_in(plan.period(), model, forecast) }
}

// Says whether each of some recorded plans passes now, from one forecast for them all.
pub fn which_pass(plans: [Recorded], model: Model, recorded: [Recorded]) -> List<Bool> {
  periods = plans.map(each => each.plan.period())
  var whole = periods.first() else return []
  for period in periods { whole = whole.hull(period) }

  forecast = Forecast(model, outages_of(near(whole, model, recorded)))
  periods.map(period => breaches_in(period, model, forecast).is_empty())
}

// A new plan also fails if it adds downtime to a recorded one, and leaves that over an allowance.
// Otherwise two plans could pass in one order and not in the other.
pub fn judge_new(model: Model, plan: Plan, recorded: [Recorded]) -> Judgment {
  claim is_sound(result, model, plan, recorded)

  var judgment = judge(model, plan, recorded)
  before = Forecast(model, outages_of(judgment.others))
  judgment.breaches.append(harm_to(judgment.others, model, before, judgment.forecast))
  judgment
}

fn harm_to(others: [Recorded], model: Model, before: Forecast, after: Forecast) -> List<Breach> {
  var breaches = List<Breach>()
  for at, node in model.nodes {
    allowed = node.allowed_downtime else continue
    if after.stopped[at] == before.stopped[at] and after.settling[at] == before.settling[at] {
      continue
    }

    for other in others {
      // It wasn't promised a pass, and a long repair would otherwise add up weeks of short stops.
      if other.plan.is_unavoidable { continue }

      period = other.plan.period()
      downtime = after.downtime(at, period)
      if downtime > allowed and downtime > before.downtime(at, period) {
        breaches.push(Breach { function: node.name, downtime, allowed, earlier_plan: other.id })
      }
    }
  }

  breaches
}

// The forecast follows from the dependencies. It has the plan's outages, and each recorded one that
// overlaps its period. And if the plan passes, no critical function is stopped for more minutes of
// that period than it's allowed.
pub spec fn is_sound(judgment: Judgment, model: Model, plan: Plan, recorded: [Recorded]) -> Bool {
  forecast = judgment.forecast
  period = plan.period()
  stops.are_right(model, forecast.taken_down, forecast.stopped)
    and (every outage in plan.outages { forecast.includes(model, outage) })
    and (every other in recorded {
      every outage in other.plan.outages {
        if outage.span.start < period.end and period.start < outage.span.end {
          forecast.includes(model, outage)
        }
      }
    })
    and (if judgment.passes() { is_within_allowances(period, model, forecast) })
}

// No critical function's downtime is over its allowance.
pub spec fn allows(forecast: Forecast, model: Model, period: Span) -> Bool {
  every at, node in model.nodes {
    if node.allowed_downtime is some(allowed) { forecast.minutes_lost(at, period) <= allowed }
  }
}

spec fn is_within_allowances(period: Span, model: Model, forecast: Forecast) -> Bool {
  every at, node in model.nodes {
    if node.allowed_downtime is some(allowed) {
      at < forecast.stopped.size
        and forecast.stopped[at].count_in(period.start, period.end) <= allowed
    }
  }
}

fn breaches_in(period: Span, model: Model, forecast: Forecast) -> List<Breach> {
  claim result.is_empty() == allows(forecast, model, period)
  claim if result.is_empty() { is_within_allowances(period, model, forecast) }

  var breaches = List<Breach>()
  for at, node in model.nodes {
    allowed = node.allowed_downtime else continue
    downtime = forecast.downtime(at, period)
    if downtime > allowed {
      breaches.push(Breach { function: node.name, downtime, allowed })
    }
  }

  breaches
}

// The recorded plans that could make a difference during `period`, or that it could make one to.
// Outages only act across a quiet gap through a queue that hasn't emptied. No queue stays in use
// longer than the model's longest would if every minute of every plan's period filled it.
fn near(period: Span, model: Model, recorded: [Recorded]) -> List<Recorded> {
  claim every other in recorded {
    if other.plan.period().overlaps(period) { result.has(other) }
  }

  busy = Spans.of_all(recorded.map(other => other.plan.period()) + [period])
  unsettled = busy.union(queue.run(busy, model.longest_buffer()).in_use)
  var reach = period
  for span in unsettled.all {
    if span.overlaps(period) { reach = reach.hull(span) }
  }

  recorded.filter(other => other.plan.period().overlaps(reach))
}

pub fn outages_of(recorded: [Recorded]) -> List<Outage> {
  claim every other in recorded {
    every outage in other.plan.outages { result.has(outage) }
  }

  var outages = List<Outage>()
  for other in recorded { outages.extend(other.plan.outages) }

  outages
}
