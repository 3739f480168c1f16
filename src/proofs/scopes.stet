// Why it's enough to judge a plan with the recorded plans that are near it.
part of scopes

spec fn are_during(outages: [Outage], period: Span) -> Bool {
  every outage in outages {
    period.start <= outage.span.start and outage.span.end <= period.end
  }
}

proof fn the_rest_is_quiet(
  unsettled: Spans,
  busy: Spans,
  period: Span,
  model: Model,
  recorded: [Recorded],
) {
  require every minute: Int { busy.has(minute) == is_busy(period, recorded, minute) }
  require every minute: Int {
    unsettled.has(minute) or forecast.is_quiet(at => busy.has(at), model.longest_buffer(), minute)
  }

  claim has_all_unsettled(unsettled, period, model, recorded)
}

pub proof fn calm_around(
  stretch: Span,
  period: Span,
  model: Model,
  recorded: [Recorded],
  some_recorded: [Recorded],
  added: [Outage],
  outcome: Forecast,
) {
  require is_isolated(stretch, period, model, recorded), are_during(added, period)
  require every other in some_recorded { recorded.has(other) }
  require outcome.follows(model, all_outages(some_recorded) + added)
  claim outcome.is_calm(model, stretch.start - 1), outcome.is_calm(model, stretch.end)

  outages = all_outages(some_recorded) + added
  longest = model.longest_buffer()
  forecast.calm_when_quiet(
    outcome,
    model,
    outages,
    at => is_busy(period, recorded, at),
    longest,
    stretch.start - 1,
  )
}

// During the stretch, and for a minute on each side, it has what would happen under these outages.
pub spec fn is_right_during(
  stretch: Span,
  local: Forecast,
  model: Model,
  outages: [Outage],
) -> Bool {
  every whole: Forecast {
    if whole.follows(model, outages) {
      forecast.agree(whole, local, model, stretch.start - 1, stretch.end)
    }
  }
}

// Leaving out the recorded plans beyond an isolated stretch changes nothing inside it.
pub proof fn stretch_is_enough(
  model: Model,
  recorded: [Recorded],
  added: [Outage],
  period: Span,
  stretch: Span,
  local: Forecast,
) {
  require is_isolated(stretch, period, model, recorded), are_during(added, period)
  require local.follows(model, all_outages(within(stretch, recorded)) + added)
  claim is_right_during(stretch, local, model, all_outages(recorded) + added)

  others = within(stretch, recorded)
  calm_around(stretch, period, model, recorded, others, added, local)
  prove every node in model.nodes {
    every minute in stretch.start - 1..=stretch.end {
      forecast.takes_down(all_outages(others) + added, node.name, minute)
        == forecast.takes_down(all_outages(recorded) + added, node.name, minute)
    }
  }

  prove every whole: Forecast {
    if whole.follows(model, all_outages(recorded) + added) {
      forecast.agree(whole, local, model, stretch.start - 1, stretch.end)
    }
  } by {
    calm_around(stretch, period, model, recorded, recorded, added, whole)
    forecast.agree_from_calm(whole, local, model, stretch.start - 1, stretch.end)
  }
}

// `local` leaves out the recorded plans that no budget could count. That changes no verdict, in any
// part of the period.
pub proof fn counted_is_enough(
  model: Model,
  recorded: [Recorded],
  added: [Outage],
  period: Span,
  scope: Scope,
  local: Forecast,
  judged: Span,
) {
  require scope.is_for(period, model, recorded),
    are_during(added, period),
    surrounds(period, judged, 0)
  require local.follows(model, all_outages(within(scope.counted, recorded)) + added)
  claim every whole: Forecast {
    if whole.follows(model, all_outages(recorded) + added) {
      verdict.allows(local, model, judged) == verdict.allows(whole, model, judged)
    }
  } by {
    stretch_is_enough(model, recorded, added, period, scope.counted, local)
    calm_around(scope.near, period, model, recorded, recorded, added, whole)
    forecast.same_usage(whole, local, model, scope.near.start - 1, scope.near.end, judged)
  }
}
