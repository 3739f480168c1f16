// Why it's enough to judge a plan with the recorded plans that are near it.
part of verdict

// `others` are the recorded plans in some stretch of time that's cut off from all the rest.
spec fn are_near(others: [Recorded], period: Span, model: Model, recorded: [Recorded]) -> Bool {
  any stretch: Span {
    is_isolated(stretch, period, model, recorded) and are_within(others, stretch, recorded)
  }
}

spec fn is_busy(period: Span, recorded: [Recorded], minute: Int) -> Bool {
  period.start <= minute < period.end or any other in recorded {
    other.plan.period().start <= minute < other.plan.period().end
  }
}

spec fn is_quiet(minute: Int, period: Span, model: Model, recorded: [Recorded]) -> Bool {
  forecast.is_quiet(at => is_busy(period, recorded, at), model.longest_buffer(), minute)
}

// It takes in the period, and has a quiet minute on each side.
spec fn is_isolated(stretch: Span, period: Span, model: Model, recorded: [Recorded]) -> Bool {
  surrounds(stretch, period, 0)
    and is_quiet(stretch.start - 1, period, model, recorded)
    and is_quiet(stretch.end, period, model, recorded)
}

spec fn surrounds(outer: Span, inner: Span, margin: Int) -> Bool {
  outer.start <= inner.start - margin and inner.end + margin <= outer.end
}

spec fn Scope.is_for(self, period: Span, model: Model, recorded: [Recorded]) -> Bool {
  is_isolated(@near, period, model, recorded)
    and is_isolated(@counted, period, model, recorded)
    and is_isolated(@outer, period, model, recorded)
    and surrounds(@counted, @near, model.longest_budget())
    and surrounds(@outer, @counted, model.longest_budget())
}

spec fn has_all_unsettled(
  unsettled: Spans,
  period: Span,
  model: Model,
  recorded: [Recorded],
) -> Bool {
  every minute: Int {
    unsettled.has(minute) or is_quiet(minute, period, model, recorded)
  }
}

spec fn within(stretch: Span, recorded: [Recorded]) -> [Recorded] {
  claim are_within(result, stretch, recorded)

  recorded.filter(other => other.plan.period().overlaps(stretch))
}

spec fn are_within(others: [Recorded], stretch: Span, recorded: [Recorded]) -> Bool {
  (every other in others {
    recorded.has(other) and other.plan.period().overlaps(stretch)
  })
    and every other in recorded {
      if other.plan.period().overlaps(stretch) { others.has(other) }
    }
}

spec fn are_during(outages: [Outage], period: Span) -> Bool {
  every outage in outages {
    period.start <= outage.span.start and outage.span.end <= period.end
  }
}

proof fn the_rest_is_quiet(
  unsettled: Spans,
  busy: Spans,
  period: Span,
  model: Model,
  recorded: [Recorded],
) {
  require every minute: Int { busy.has(minute) == is_busy(period, recorded, minute) }
  require every minute: Int {
    unsettled.has(minute) or forecast.is_quiet(at => busy.has(at), model.longest_buffer(), minute)
  }

  claim has_all_unsettled(unsettled, period, model, recorded)
}

proof fn calm_around(
  stretch: Span,
  period: Span,
  model: Model,
  recorded: [Recorded],
  some_recorded: [Recorded],
  added: [Outage],
  outcome: Forecast,
) {
  require is_isolated(stretch, period, model, recorded), are_during(added, period)
  require every other in some_recorded { recorded.has(other) }
  require outcome.follows(model, all_outages(some_recorded) + added)
  claim outcome.is_calm(model, stretch.start - 1), outcome.is_calm(model, stretch.end)

  outages = all_outages(some_recorded) + added
  longest = model.longest_buffer()
  forecast.calm_when_quiet(
    outcome,
    model,
    outages,
    at => is_busy(period, recorded, at),
    longest,
    stretch.start - 1,
  )
}

// During the stretch, and for a minute on each side, it has what would happen under these outages.
spec fn is_right_during(stretch: Span, local: Forecast, model: Model, outages: [Outage]) -> Bool {
  every whole: Forecast {
    if whole.follows(model, outages) {
      forecast.agree(whole, local, model, stretch.start - 1, stretch.end)
    }
  }
}

// Leaving out the recorded plans beyond an isolated stretch changes nothing inside it.
proof fn stretch_is_enough(
  model: Model,
  recorded: [Recorded],
  added: [Outage],
  period: Span,
  stretch: Span,
  local: Forecast,
) {
  require is_isolated(stretch, period, model, recorded), are_during(added, period)
  require local.follows(model, all_outages(within(stretch, recorded)) + added)
  claim is_right_during(stretch, local, model, all_outages(recorded) + added)

  others = within(stretch, recorded)
  calm_around(stretch, period, model, recorded, others, added, local)
  prove every node in model.nodes {
    every minute in stretch.start - 1..=stretch.end {
      forecast.takes_down(all_outages(others) + added, node.name, minute)
        == forecast.takes_down(all_outages(recorded) + added, node.name, minute)
    }
  }

  prove every whole: Forecast {
    if whole.follows(model, all_outages(recorded) + added) {
      forecast.agree(whole, local, model, stretch.start - 1, stretch.end)
    }
  } by {
    calm_around(stretch, period, model, recorded, recorded, added, whole)
    forecast.agree_from_calm(whole, local, model, stretch.start - 1, stretch.end)
  }
}

// `local` leaves out the recorded plans that no budget could count. That changes no verdict, in any
// part of the period.
proof fn counted_is_enough(
  model: Model,
  recorded: [Recorded],
  added: [Outage],
  period: Span,
  scope: Scope,
  local: Forecast,
  judged: Span,
) {
  require scope.is_for(period, model, recorded),
    are_during(added, period),
    surrounds(period, judged, 0)
  require local.follows(model, all_outages(within(scope.counted, recorded)) + added)
  claim every whole: Forecast {
    if whole.follows(model, all_outages(recorded) + added) {
      allows(local, model, judged) == allows(whole, model, judged)
    }
  } by {
    stretch_is_enough(model, recorded, added, period, scope.counted, local)
    calm_around(scope.near, period, model, recorded, recorded, added, whole)
    forecast.same_usage(whole, local, model, scope.near.start - 1, scope.near.end, judged)
  }
}

// A new plan changes nothing outside an isolated stretch, however far out `first` and `last` are.
proof fn far_is_untouched(
  model: Model,
  plan: Plan,
  recorded: [Recorded],
  stretch: Span,
  before: Forecast,
  after: Forecast,
  first: Int,
  last: Int,
) {
  require is_isolated(stretch, plan.period(), model, recorded), first < Int.min_value()
  require are_before_and_after(before, after, model, plan, recorded)
  claim forecast.agree(before, after, model, first, stretch.start - 1)
  claim forecast.agree(before, after, model, stretch.end, last)

  calm_around(stretch, plan.period(), model, recorded, recorded, [], before)
  calm_around(stretch, plan.period(), model, recorded, recorded, plan.outages, after)

  forecast.agree_from_calm(before, after, model, first, stretch.start - 1)
  forecast.agree_from_calm(before, after, model, stretch.end, last)
}

// Nor does it change the downtime or the use of a plan that's more than a budget's length further.
proof fn far_is_unharmed(
  model: Model,
  plan: Plan,
  recorded: [Recorded],
  scope: Scope,
  before: Forecast,
  after: Forecast,
  far: Plan,
) {
  require scope.is_for(plan.period(), model, recorded), not far.period().overlaps(scope.counted)
  require are_before_and_after(before, after, model, plan, recorded)
  require any other in recorded { other.plan == far }
  claim not is_harmed(far, model, before, after)

  (first, last, margin) = (Int.min_value() - 1, Int.max_value(), model.longest_budget())
  far_is_untouched(model, plan, recorded, scope.near, before, after, first - margin, last + margin)
  calm_around(scope.counted, plan.period(), model, recorded, recorded, [], before)
  if far.period().end <= scope.counted.start {
    forecast.same_usage(before, after, model, first, scope.counted.start - 1, far.period())
  } else {
    forecast.same_usage(before, after, model, scope.counted.end, last, far.period())
  }
}

// These are the forecasts that a new plan is judged by.
spec fn are_spliced(
  before: Forecast,
  local: Forecast,
  after: Forecast,
  scope: Scope,
  model: Model,
  plan: Plan,
  recorded: [Recorded],
) -> Bool {
  scope.is_for(plan.period(), model, recorded)
    and is_right_during(scope.outer, before, model, all_outages(recorded))
    and local.follows(model, all_outages(within(scope.near, recorded)) + plan.outages)
    and after.is_splice(model, before, scope.near, local)
}

// They give a period that shares a stretch with the plan the counts that whole forecasts would.
proof fn splice_counts_alike(
  model: Model,
  plan: Plan,
  recorded: [Recorded],
  scope: Scope,
  before: Forecast,
  local: Forecast,
  after: Forecast,
  whole_before: Forecast,
  whole_after: Forecast,
  judged: Span,
) {
  require are_spliced(before, local, after, scope, model, plan, recorded)
  require are_before_and_after(whole_before, whole_after, model, plan, recorded)
  require surrounds(scope.counted, judged, 0)
  claim forecast.count_alike(whole_before, before, model, judged)
  claim forecast.count_alike(whole_after, after, model, judged)

  stretch_is_enough(model, recorded, plan.outages, plan.period(), scope.near, local)
  far_is_untouched(
    model,
    plan,
    recorded,
    scope.near,
    whole_before,
    whole_after,
    Int.min_value() - 1,
    Int.max_value(),
  )

  // `local` is right near the plan, and `before` is right everywhere else.
  prove forecast.agree(whole_after, after, model, scope.outer.start - 1, scope.outer.end)

  counted = scope.counted
  calm_around(counted, plan.period(), model, recorded, recorded, [], whole_before)
  calm_around(counted, plan.period(), model, recorded, recorded, plan.outages, whole_after)
  forecast.same_usage(whole_before, before, model, counted.start - 1, counted.end, judged)
  forecast.same_usage(whole_after, after, model, counted.start - 1, counted.end, judged)
}

proof fn same_harm(
  earlier: Plan,
  model: Model,
  before: Forecast,
  after: Forecast,
  whole_before: Forecast,
  whole_after: Forecast,
) {
  require forecast.count_alike(whole_before, before, model, earlier.period())
  require forecast.count_alike(whole_after, after, model, earlier.period())
  claim is_harmed(earlier, model, before, after)
    == is_harmed(earlier, model, whole_before, whole_after)
}

proof fn splice_is_enough(
  model: Model,
  plan: Plan,
  recorded: [Recorded],
  scope: Scope,
  before: Forecast,
  local: Forecast,
  after: Forecast,
) {
  require are_spliced(before, local, after, scope, model, plan, recorded)

  spec harms = any other in within(scope.counted, recorded) {
    is_harmed(other.plan, model, before, after)
  }

  claim is_decided_rightly(allows(after, model, plan.period()) and not harms, model, plan, recorded)

  prove every whole_before: Forecast {
    every whole_after: Forecast {
      if are_before_and_after(whole_before, whole_after, model, plan, recorded) {
        allows(after, model, plan.period()) == allows(whole_after, model, plan.period())
          and harms
            == any other in recorded { is_harmed(other.plan, model, whole_before, whole_after) }
      }
    }
  } by {
    splice_counts_alike(
      model,
      plan,
      recorded,
      scope,
      before,
      local,
      after,
      whole_before,
      whole_after,
      plan.period(),
    )
    prove every other in recorded {
      is_harmed(other.plan, model, whole_before, whole_after)
        == (other.plan.period().overlaps(scope.counted)
          and is_harmed(other.plan, model, before, after))
    } by {
      period = other.plan.period()
      if period.overlaps(scope.counted) {
        splice_counts_alike(
          model, plan, recorded, scope, before, local, after, whole_before, whole_after, period,
        )
        same_harm(other.plan, model, before, after, whole_before, whole_after)
      } else {
        far_is_unharmed(model, plan, recorded, scope, whole_before, whole_after, other.plan)
      }
    }
  }
}

// Beyond the stretch that was forecast afresh, neither they nor whole forecasts erase a stop.
proof fn splice_erases_alike(
  model: Model,
  plan: Plan,
  recorded: [Recorded],
  scope: Scope,
  before: Forecast,
  local: Forecast,
  after: Forecast,
  whole_before: Forecast,
  whole_after: Forecast,
) {
  require are_spliced(before, local, after, scope, model, plan, recorded)
  require are_before_and_after(whole_before, whole_after, model, plan, recorded)
  claim every at, node in model.nodes {
    every minute: Int {
      is_erased(node, at, minute, before, after)
        == is_erased(node, at, minute, whole_before, whole_after)
    }
  }

  stretch_is_enough(model, recorded, plan.outages, plan.period(), scope.near, local)
  far_is_untouched(
    model,
    plan,
    recorded,
    scope.near,
    whole_before,
    whole_after,
    Int.min_value() - 1,
    Int.max_value(),
  )
}

// The last two describe the loops in `harm_to`.

spec fn are_verdicts(passed: Map<Span, Bool>, outcome: Forecast, model: Model) -> Bool {
  every period, passes in passed { passes == allows(outcome, model, period) }
}

spec fn harms_any(
  at: Size,
  limit: Limit,
  others: [Recorded],
  model: Model,
  before: Forecast,
  after: Forecast,
) -> Bool {
  any other in others { is_harmed_at(at, limit, other.plan, model, before, after) }
}
