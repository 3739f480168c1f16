// Finds the recorded plans that a new one harms, given forecasts from before and after it.
import ./forecast { Forecast }
import ./model { Limit, Model }
import ./plan { Plan, Recorded }
import ./spans { Span }
import ./verdict { Breach }

pub fn breaches_in(
  others: [Recorded],
  model: Model,
  before: Forecast,
  after: Forecast,
) -> List<Breach> {
  claim result.is_empty() == not any other in others { is_harmed(other.plan, model, before, after) }

  periods = others.map(other => other.plan.period())
  var breaches = List<Breach>(), passed = Map<Span, Bool>()
  for at, node in model.nodes {
    invariant are_verdicts(passed, before, model)
    invariant breaches.is_empty() == every i in 0..at {
      every limit in model.nodes[i].limits { not harms_any(i, limit, others, model, before, after) }
    }

    if not node.limits.any(limit => after.may_be_over(at, limit)) { continue }
    changed = after.differs_in(before, at) else continue

    spec before_node = breaches.size
    for limits_done, limit in node.limits {
      invariant are_verdicts(passed, before, model) and breaches.size >= before_node
      invariant (breaches.size == before_node) == every i in 0..limits_done {
        not harms_any(at, node.limits[i], others, model, before, after)
      }

      spec before_limit = breaches.size
      for done, other in others {
        invariant are_verdicts(passed, before, model) and breaches.size >= before_limit
        invariant (breaches.size == before_limit) == every i in 0..done {
          not is_harmed_at(at, limit, others[i].plan, model, before, after)
        }

        period = periods[done]
        if limit.per is none and not period.overlaps(changed) { continue }

        usage = after.excess(at, limit, period) else continue
        if usage.minutes <= before.usage(at, limit, period).minutes { continue }

        // It has no pass to lose, and a long breakdown would otherwise hold up weeks of other
        // plans.
        if other.plan.is_unavoidable
            and not passed.get_or_insert_by(
              period,
              () => verdict.passes_in(period, model, before),
            ) {
          continue
        }

        breaches.push(Breach { function: node.name, usage, earlier_plan: other.id })
      }
    }
  }

  breaches
}

// The rest says what `breaches_in` is held to.

// Its downtime or use goes up and is left over a limit, unless it's unavoidable and failed already.
pub spec fn is_harmed(earlier: Plan, model: Model, before: Forecast, after: Forecast) -> Bool {
  any at, node in model.nodes {
    any limit in node.limits { is_harmed_at(at, limit, earlier, model, before, after) }
  }
}

spec fn is_harmed_at(
  at: Size,
  limit: Limit,
  earlier: Plan,
  model: Model,
  before: Forecast,
  after: Forecast,
) -> Bool {
  period = earlier.period()
  after.minutes_used(at, limit, period) > max(limit.minutes, before.minutes_used(at, limit, period))
    and (not earlier.is_unavoidable or verdict.allows(before, model, period))
}

pub proof fn same_harm(
  earlier: Plan,
  model: Model,
  before: Forecast,
  after: Forecast,
  whole_before: Forecast,
  whole_after: Forecast,
) {
  require forecast.count_alike(whole_before, before, model, earlier.period())
  require forecast.count_alike(whole_after, after, model, earlier.period())
  claim is_harmed(earlier, model, before, after)
    == is_harmed(earlier, model, whole_before, whole_after)
}

// The last two describe the loops in `breaches_in`.

spec fn are_verdicts(passed: Map<Span, Bool>, outcome: Forecast, model: Model) -> Bool {
  every period, passes in passed { passes == verdict.allows(outcome, model, period) }
}

spec fn harms_any(
  at: Size,
  limit: Limit,
  others: [Recorded],
  model: Model,
  before: Forecast,
  after: Forecast,
) -> Bool {
  any other in others { is_harmed_at(at, limit, other.plan, model, before, after) }
}
