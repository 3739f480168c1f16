// Gives many recorded plans their verdicts at once, with no reasons.
import ./forecast { Forecast }
import ./model { Model }
import ./plan { Recorded, all_outages }
import ./scopes { Scope }
import ./spans { Spans }
import ./verdict

// Each batch looks through all of the recorded plans, so there shouldn't be many.
const max_batches = 16

// Says whether each of some recorded plans passes now, from one forecast for them all.
pub fn which_pass(plans: [Recorded], model: Model, recorded: [Recorded]) -> List<Bool> {
  claim result.size == plans.size
  claim every whole: Forecast {
    if whole.follows(model, all_outages(recorded)) {
      every i, each in plans {
        result[i] == verdict.allows(whole, model, each.plan.period())
      }
    }
  }

  periods = plans.map(each => each.plan.period())
  var extent = periods.first() else return []
  for period in periods { extent = extent.hull(period) }

  scope = Scope(extent, model, recorded)
  forecast = Forecast(model, scopes.outages_of_plans_overlapping(scope.counted, recorded))
  prove every whole: Forecast {
    every period in periods {
      if whole.follows(model, all_outages(recorded)) {
        verdict.allows(forecast, model, period) == verdict.allows(whole, model, period)
      }
    }
  } by {
    scopes.counted_is_enough(model, recorded, [], extent, scope, forecast, period)
  }

  periods.map(period => verdict.passes_in(period, model, forecast))
}

// Keeps those of some recorded plans that pass now, or those that fail. One forecast for thousands
// of plans could take gigabytes, so they're judged in batches, which is quickest in order of start.
pub fn select(
  plans: [Recorded],
  model: Model,
  recorded: [Recorded],
  passing: Bool,
) -> List<Recorded> {
  claim every each in result { plans.has(each) }
  claim every whole: Forecast {
    if whole.follows(model, all_outages(recorded)) {
      every each: Recorded {
        result.has(each)
          == (plans.has(each) and verdict.allows(whole, model, each.plan.period()) == passing)
      }
    }
  }

  stretches = scopes.unsettled_by(Spans.of_all(recorded.map(other => other.plan.period())), model)
  var selected = List<Recorded>(), done = 0
  while done < plans.size {
    batch = plans[done..batch_end(plans, done, stretches, model.longest_budget())]
    passes = which_pass(batch, model, recorded)
    for i, each in batch {
      if passes[i] == passing { selected.push(each) }
    }

    done += batch.size
  }

  selected
}

// A batch takes in the whole of its last stretch of time, since its forecast has to cover that.
fn batch_end(plans: [Recorded], first: Size, stretches: Spans, margin: Size) -> Size {
  require first < plans.size

  var end = min(first + plans.size.ceil_div(max_batches), plans.size)

  // The forecast also covers a margin on each side, which shouldn't be most of the work.
  until = plans[first].plan.period().start + 4 * margin
  while end < plans.size and plans[end].plan.period().start < until { end += 1 }

  stretch = stretches.span_at(plans[end - 1].plan.period().start) else panic("it's recorded")
  while end < plans.size and stretch.has(plans[end].plan.period().start) { end += 1 }

  end
}
