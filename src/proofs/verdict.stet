// Why it's enough to judge a plan with the recorded plans that are near it.
part of verdict

// `others` are the recorded plans in some stretch of time that's cut off from all the rest.
spec fn are_near(others: [Recorded], period: Span, model: Model, recorded: [Recorded]) -> Bool {
  any reach: Span {
    is_reach(reach, period, model, recorded) and are_within(others, reach, recorded)
  }
}

spec fn is_busy(period: Span, recorded: [Recorded], minute: Int) -> Bool {
  period.start <= minute < period.end or any other in recorded {
    other.plan.period().start <= minute < other.plan.period().end
  }
}

// It takes in the period, and has a quiet minute on each side.
spec fn is_reach(reach: Span, period: Span, model: Model, recorded: [Recorded]) -> Bool {
  reach.start <= period.start
    and period.end <= reach.end
    and forecast.is_quiet(
      at => is_busy(period, recorded, at),
      model.longest_buffer(),
      reach.start - 1,
    )
    and forecast.is_quiet(at => is_busy(period, recorded, at), model.longest_buffer(), reach.end)
}

spec fn are_within(others: [Recorded], reach: Span, recorded: [Recorded]) -> Bool {
  (every other in others { recorded.has(other) and other.plan.period().overlaps(reach) })
    and every other in recorded {
      if other.plan.period().overlaps(reach) { others.has(other) }
    }
}

spec fn are_during(outages: [Outage], period: Span) -> Bool {
  every outage in outages {
    period.start <= outage.span.start and outage.span.end <= period.end
  }
}

proof fn is_unbroken_reach(
  reach: Span,
  busy: Spans,
  period: Span,
  model: Model,
  recorded: [Recorded],
) {
  spec longest = model.longest_buffer()

  require every minute: Int { busy.has(minute) == is_busy(period, recorded, minute) }
  require reach.start <= period.start, period.end <= reach.end
  require forecast.is_quiet(at => busy.has(at), longest, reach.start - 1)
  require forecast.is_quiet(at => busy.has(at), longest, reach.end)

  claim is_reach(reach, period, model, recorded)
}

proof fn calm_around(
  reach: Span,
  period: Span,
  model: Model,
  recorded: [Recorded],
  some_recorded: [Recorded],
  added: [Outage],
  outcome: Forecast,
) {
  require is_reach(reach, period, model, recorded), are_during(added, period)
  require every other in some_recorded { recorded.has(other) }
  require outcome.follows(model, outages_in(some_recorded) + added)
  claim outcome.is_calm(model, reach.start - 1), outcome.is_calm(model, reach.end)

  outages = outages_in(some_recorded) + added
  longest = model.longest_buffer()
  forecast.calm_when_quiet(
    outcome,
    model,
    outages,
    at => is_busy(period, recorded, at),
    longest,
    reach.start - 1,
  )
}

proof fn same_within(
  model: Model,
  recorded: [Recorded],
  added: [Outage],
  period: Span,
  reach: Span,
  others: [Recorded],
  local: Forecast,
  whole: Forecast,
  judged: Span,
) {
  require is_reach(reach, period, model, recorded), are_within(others, reach, recorded)
  require are_during(added, period), reach.start <= judged.start, judged.end <= reach.end
  require local.follows(model, outages_in(others) + added)
  require whole.follows(model, outages_in(recorded) + added)
  claim every at in 0..model.nodes.size {
    local.minutes_lost(at, judged) == whole.minutes_lost(at, judged)
  }

  calm_around(reach, period, model, recorded, others, added, local)
  calm_around(reach, period, model, recorded, recorded, added, whole)
  prove every node in model.nodes {
    every minute in reach.start - 1..=reach.end {
      forecast.takes_down(outages_in(others) + added, node.name, minute)
        == forecast.takes_down(outages_in(recorded) + added, node.name, minute)
    }
  }

  forecast.same_downtime(local, whole, model, reach.start - 1, reach.end, judged)
}

// `local` leaves out the recorded plans that aren't near. That changes no downtime, in any part of
// the period or in a near plan's.
proof fn near_is_enough(
  model: Model,
  recorded: [Recorded],
  added: [Outage],
  period: Span,
  others: [Recorded],
  local: Forecast,
  whole: Forecast,
  judged: Span,
) {
  require are_near(others, period, model, recorded), are_during(added, period)
  require (period.start <= judged.start and judged.end <= period.end)
    or any other in others { other.plan.period() == judged }
  require local.follows(model, outages_in(others) + added)
  require whole.follows(model, outages_in(recorded) + added)
  claim every at in 0..model.nodes.size {
    local.minutes_lost(at, judged) == whole.minutes_lost(at, judged)
  }

  prove every reach: Span {
    if is_reach(reach, period, model, recorded) and are_within(others, reach, recorded) {
      every at in 0..model.nodes.size {
        local.minutes_lost(at, judged) == whole.minutes_lost(at, judged)
      }
    }
  } by {
    same_within(model, recorded, added, period, reach, others, local, whole, judged)
  }
}

// A new plan changes no downtime for a recorded plan that isn't near it.
proof fn far_is_untouched(
  model: Model,
  plan: Plan,
  recorded: [Recorded],
  reach: Span,
  before: Forecast,
  after: Forecast,
  far: Span,
) {
  require is_reach(reach, plan.period(), model, recorded), not far.overlaps(reach)
  require any other in recorded { other.plan.period() == far }
  require are_before_and_after(before, after, model, plan, recorded)
  claim every at in 0..model.nodes.size {
    before.minutes_lost(at, far) == after.minutes_lost(at, far)
  }

  calm_around(reach, plan.period(), model, recorded, recorded, [], before)
  calm_around(reach, plan.period(), model, recorded, recorded, plan.outages, after)
  prove every node in model.nodes {
    every minute: Int {
      if minute < reach.start or minute >= reach.end {
        forecast.takes_down(outages_in(recorded), node.name, minute)
          == forecast.takes_down(outages_in(recorded) + plan.outages, node.name, minute)
      }
    }
  }

  if far.end <= reach.start {
    forecast.same_downtime(before, after, model, Int.min_value() - 1, reach.start - 1, far)
  } else {
    forecast.same_downtime(before, after, model, reach.end, Int.max_value(), far)
  }
}

proof fn harm_is_near(
  model: Model,
  plan: Plan,
  recorded: [Recorded],
  others: [Recorded],
  before: Forecast,
  after: Forecast,
  whole_before: Forecast,
  whole_after: Forecast,
) {
  require are_near(others, plan.period(), model, recorded)
  require are_before_and_after(before, after, model, plan, others)
  require are_before_and_after(whole_before, whole_after, model, plan, recorded)
  claim (any other in recorded { is_harmed(other.plan, model, whole_before, whole_after) })
    == (any other in others { is_harmed(other.plan, model, before, after) })

  prove every other in others {
    is_harmed(other.plan, model, before, after)
      == is_harmed(other.plan, model, whole_before, whole_after)
  } by {
    near_is_enough(
      model,
      recorded,
      [],
      plan.period(),
      others,
      before,
      whole_before,
      other.plan.period(),
    )
    near_is_enough(
      model,
      recorded,
      plan.outages,
      plan.period(),
      others,
      after,
      whole_after,
      other.plan.period(),
    )
    prove allows(before, model, other.plan.period())
      == allows(whole_before, model, other.plan.period())
  }

  prove every reach: Span {
    every other in recorded {
      if is_reach(reach, plan.period(), model, recorded)
          and not other.plan.period().overlaps(reach) {
        not is_harmed(other.plan, model, whole_before, whole_after)
      }
    }
  } by {
    far_is_untouched(model, plan, recorded, reach, whole_before, whole_after, other.plan.period())
  }
}
