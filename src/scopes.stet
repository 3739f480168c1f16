// Finds the recorded plans that can matter to a verdict, so that the rest needn't be forecast.
part proofs/scopes

import ./forecast { Forecast }
import ./model { Model }
import ./plan { Outage, Recorded, all_outages }
import ./queue
import ./spans { Span, Spans }
import ./verdict

// The stretches of time that matter to a plan with some period. No stop or backlog crosses the ends
// of one, so it can be forecast from just the plans in it.
pub data Scope {
  unsettled: Spans,
  near: Span,     // Its outages can change what happens in this,
  counted: Span,  // so it can share a budget's stretch only with the plans in this,
  outer: Span,    // whose own verdicts count the stops in this.
}

pub fn Scope.new(period: Span, model: Model, recorded: [Recorded]) -> Scope {
  claim result.is_for(period, model, recorded)
  claim has_all_unsettled(result.unsettled, period, model, recorded)

  busy = Spans.of_all(recorded.map(other => other.plan.period()) + [period])
  unsettled = unsettled_by(busy, model)
  near = unsettled.span_at(period.start) else panic("the period is busy")
  proof the_rest_is_quiet(unsettled, busy, period, model, recorded)
  margin = model.longest_budget()
  counted = widened(near, margin, unsettled)
  Scope { near, counted, outer: widened(counted, margin, unsettled), unsettled }
}

// Adds a margin on each side, and then goes on until the next minute is a settled one.
pub fn widened(stretch: Span, margin: Size, unsettled: Spans) -> Span {
  claim surrounds(result, stretch, margin)
  claim not unsettled.has(result.start - 1) and not unsettled.has(result.end)

  (start, end) = (stretch.start - margin, stretch.end + margin)
  Span {
    start: unsettled.span_at(start - 1)?.start else start,
    end: unsettled.span_at(end)?.end else end,
  }
}

// Outages only act across a quiet gap through a queue that hasn't emptied. No queue stays in use
// longer than the model's longest would if every minute of every plan's period filled it.
pub fn unsettled_by(busy: Spans, model: Model) -> Spans {
  busy.union(queue.run(busy, model.longest_buffer()).in_use)
}

pub fn plans_overlapping(stretch: Span, recorded: [Recorded]) -> List<Recorded> {
  claim result == within(stretch, recorded)

  recorded.filter(other => other.plan.period().overlaps(stretch))
}

// It saves the cost of copying the plans themselves.
pub fn outages_of_plans_overlapping(stretch: Span, recorded: [Recorded]) -> List<Outage> {
  claim result == all_outages(within(stretch, recorded))

  var outages = List<Outage>()
  for other in recorded {
    if other.plan.period().overlaps(stretch) { outages.extend(other.plan.outages) }
  }

  outages
}

// The rest says what the functions above are held to.

pub spec fn Scope.is_for(self, period: Span, model: Model, recorded: [Recorded]) -> Bool {
  is_isolated(@near, period, model, recorded)
    and is_isolated(@counted, period, model, recorded)
    and is_isolated(@outer, period, model, recorded)
    and surrounds(@counted, @near, model.longest_budget())
    and surrounds(@outer, @counted, model.longest_budget())
}

// It takes in the period, and has a quiet minute on each side.
pub spec fn is_isolated(stretch: Span, period: Span, model: Model, recorded: [Recorded]) -> Bool {
  surrounds(stretch, period, 0)
    and is_quiet(stretch.start - 1, period, model, recorded)
    and is_quiet(stretch.end, period, model, recorded)
}

pub spec fn surrounds(outer: Span, inner: Span, margin: Int) -> Bool {
  outer.start <= inner.start - margin and inner.end + margin <= outer.end
}

spec fn is_quiet(minute: Int, period: Span, model: Model, recorded: [Recorded]) -> Bool {
  forecast.is_quiet(at => is_busy(period, recorded, at), model.longest_buffer(), minute)
}

spec fn is_busy(period: Span, recorded: [Recorded], minute: Int) -> Bool {
  period.start <= minute < period.end or any other in recorded {
    other.plan.period().start <= minute < other.plan.period().end
  }
}

spec fn has_all_unsettled(
  unsettled: Spans,
  period: Span,
  model: Model,
  recorded: [Recorded],
) -> Bool {
  every minute: Int {
    unsettled.has(minute) or is_quiet(minute, period, model, recorded)
  }
}

// `others` are the recorded plans in some stretch of time that's cut off from all the rest.
pub spec fn are_near(others: [Recorded], period: Span, model: Model, recorded: [Recorded]) -> Bool {
  any stretch: Span {
    is_isolated(stretch, period, model, recorded) and are_within(others, stretch, recorded)
  }
}

pub spec fn within(stretch: Span, recorded: [Recorded]) -> [Recorded] {
  claim are_within(result, stretch, recorded)

  recorded.filter(other => other.plan.period().overlaps(stretch))
}

spec fn are_within(others: [Recorded], stretch: Span, recorded: [Recorded]) -> Bool {
  (every other in others {
    recorded.has(other) and other.plan.period().overlaps(stretch)
  })
    and every other in recorded {
      if other.plan.period().overlaps(stretch) { others.has(other) }
    }
}
