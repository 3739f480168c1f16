// Why it's enough to judge a new plan by a spliced forecast.
part of new_plans

// A new plan changes nothing outside an isolated stretch, however far out `first` and `last` are.
proof fn far_is_untouched(
  model: Model,
  plan: Plan,
  recorded: [Recorded],
  stretch: Span,
  before: Forecast,
  after: Forecast,
  first: Int,
  last: Int,
) {
  require scopes.is_isolated(stretch, plan.period(), model, recorded), first < Int.min_value()
  require are_before_and_after(before, after, model, plan, recorded)
  claim forecast.agree(before, after, model, first, stretch.start - 1)
  claim forecast.agree(before, after, model, stretch.end, last)

  scopes.calm_around(stretch, plan.period(), model, recorded, recorded, [], before)
  scopes.calm_around(stretch, plan.period(), model, recorded, recorded, plan.outages, after)

  forecast.agree_from_calm(before, after, model, first, stretch.start - 1)
  forecast.agree_from_calm(before, after, model, stretch.end, last)
}

// Nor does it change the downtime or the use of a plan that's more than a budget's length further.
proof fn far_is_unharmed(
  model: Model,
  plan: Plan,
  recorded: [Recorded],
  scope: Scope,
  before: Forecast,
  after: Forecast,
  far: Plan,
) {
  require scope.is_for(plan.period(), model, recorded), not far.period().overlaps(scope.counted)
  require are_before_and_after(before, after, model, plan, recorded)
  require any other in recorded { other.plan == far }
  claim not harm.is_harmed(far, model, before, after)

  (first, last, margin) = (Int.min_value() - 1, Int.max_value(), model.longest_budget())
  far_is_untouched(model, plan, recorded, scope.near, before, after, first - margin, last + margin)
  scopes.calm_around(scope.counted, plan.period(), model, recorded, recorded, [], before)
  if far.period().end <= scope.counted.start {
    forecast.same_usage(before, after, model, first, scope.counted.start - 1, far.period())
  } else {
    forecast.same_usage(before, after, model, scope.counted.end, last, far.period())
  }
}

spec fn Splice.is_for(self, model: Model, plan: Plan, recorded: [Recorded]) -> Bool {
  @scope.is_for(plan.period(), model, recorded)
    and scopes.is_right_during(@scope.outer, @before, model, all_outages(recorded))
    and @local.follows(model, all_outages(scopes.within(@scope.near, recorded)) + plan.outages)
    and @after.is_splice(model, @before, @scope.near, @local)
}

// It gives a period that shares a stretch with the plan the counts that whole forecasts would.
proof fn splice_counts_alike(
  splice: Splice,
  model: Model,
  plan: Plan,
  recorded: [Recorded],
  whole_before: Forecast,
  whole_after: Forecast,
  judged: Span,
) {
  require splice.is_for(model, plan, recorded)
  require are_before_and_after(whole_before, whole_after, model, plan, recorded)
  require scopes.surrounds(splice.scope.counted, judged, 0)
  claim forecast.count_alike(whole_before, splice.before, model, judged)
  claim forecast.count_alike(whole_after, splice.after, model, judged)

  Splice { scope, before, local, after } = splice
  (first, last) = (Int.min_value() - 1, Int.max_value())
  scopes.stretch_is_enough(model, recorded, plan.outages, plan.period(), scope.near, local)
  far_is_untouched(model, plan, recorded, scope.near, whole_before, whole_after, first, last)

  // `local` is right near the plan, and `before` is right everywhere else.
  prove forecast.agree(whole_after, after, model, scope.outer.start - 1, scope.outer.end)

  counted = scope.counted
  scopes.calm_around(counted, plan.period(), model, recorded, recorded, [], whole_before)
  scopes.calm_around(counted, plan.period(), model, recorded, recorded, plan.outages, whole_after)
  forecast.same_usage(whole_before, before, model, counted.start - 1, counted.end, judged)
  forecast.same_usage(whole_after, after, model, counted.start - 1, counted.end, judged)
}

proof fn splice_is_enough(splice: Splice, model: Model, plan: Plan, recorded: [Recorded]) {
  require splice.is_for(model, plan, recorded)

  spec fits = verdict.allows(splice.after, model, plan.period())
  spec harms = any other in scopes.within(splice.scope.counted, recorded) {
    harm.is_harmed(other.plan, model, splice.before, splice.after)
  }

  claim is_decided_rightly(fits and not harms, model, plan, recorded)

  Splice { scope, before, after, .. } = splice
  prove every whole_before: Forecast {
    every whole_after: Forecast {
      if are_before_and_after(whole_before, whole_after, model, plan, recorded) {
        fits == verdict.allows(whole_after, model, plan.period())
          and harms == any other in recorded {
            harm.is_harmed(other.plan, model, whole_before, whole_after)
          }
      }
    }
  } by {
    splice_counts_alike(splice, model, plan, recorded, whole_before, whole_after, plan.period())
    prove every other in recorded {
      harm.is_harmed(other.plan, model, whole_before, whole_after)
        == (other.plan.period().overlaps(scope.counted)
          and harm.is_harmed(other.plan, model, before, after))
    } by {
      period = other.plan.period()
      if period.overlaps(scope.counted) {
        splice_counts_alike(splice, model, plan, recorded, whole_before, whole_after, period)
        harm.same_harm(other.plan, model, before, after, whole_before, whole_after)
      } else {
        far_is_unharmed(model, plan, recorded, scope, whole_before, whole_after, other.plan)
      }
    }
  }
}

// Beyond the stretch that was forecast afresh, neither it nor whole forecasts erase a stop.
proof fn splice_erases_alike(
  splice: Splice,
  model: Model,
  plan: Plan,
  recorded: [Recorded],
  whole_before: Forecast,
  whole_after: Forecast,
) {
  require splice.is_for(model, plan, recorded)
  require are_before_and_after(whole_before, whole_after, model, plan, recorded)
  claim every at, node in model.nodes {
    every minute: Int {
      erased.is_erased(node, at, minute, splice.before, splice.after)
        == erased.is_erased(node, at, minute, whole_before, whole_after)
    }
  }

  (near, first, last) = (splice.scope.near, Int.min_value() - 1, Int.max_value())
  scopes.stretch_is_enough(model, recorded, plan.outages, plan.period(), near, splice.local)
  far_is_untouched(model, plan, recorded, near, whole_before, whole_after, first, last)
}
