// Decides whether a plan passes.
part proofs/verdict

import ./forecast { Forecast, Usage }
import ./model { Limit, Model, Node }
import ./plan { Outage, Plan, Recorded, all_outages }
import ./scopes { Scope }
import ./spans { Span, Spans }
import ./stops
import ./times

// A critical function that is stopped for longer than it's allowed to be.
pub data Breach {
  function: Text,
  downtime: Int,
  allowed: Int,
  earlier_plan: Text? = none,  // If it's in a recorded plan's period, that plan's id.
  per: Int? = none,            // These two are for a budget, whose use is the `downtime`.
  during: Span? = none,
}

fn Breach.new(function: Str, usage: Usage, earlier_plan: Str? = none) -> Breach {
  Usage { limit, minutes, during } = usage
  Breach {
    function,
    downtime: minutes,
    allowed: limit.minutes,
    earlier_plan,
    per: limit.per,
    during,
  }
}

pub data Judgment {
  others: List<Recorded>,  // The recorded plans that are near it, and are in `forecast`.
  forecast: Forecast,
  breaches: List<Breach>,
  spending: Spending,
  first_erased: ErasedStop? = none,  // It's only looked for in a new plan.
}

// A minute in which a critical function is stopped without a plan, and running with it. That
// happens when the plan's outage has a standby take over sooner.
pub data ErasedStop { function: Text, minute: Int }

pub data Spending {
  usages: List<List<Usage>>,  // The plan's use of each budget, for each of the model's nodes.
  distant: List<Recorded>,    // The plans, besides `others`, behind the stops that budgets counted.
}

pub fn Judgment.passes(self) -> Bool { @breaches.is_empty() }

// An unavoidable outage has to be on record even if it fails, so that other plans are judged with
// it.
pub fn may_record(plan: Plan, judgment: Judgment) -> Bool {
  plan.is_unavoidable or judgment.passes()
}

// `recorded` has every recorded plan but this one.
pub fn judge(model: Model, plan: Plan, recorded: [Recorded]) -> Judgment {
  claim scopes.are_near(result.others, plan.period(), model, recorded)
  claim result.forecast.follows(model, all_outages(result.others) + plan.outages)

  // It's the verdict that every recorded outage would give, though the distant ones are left out.
  claim every whole: Forecast {
    if whole.follows(model, all_outages(recorded) + plan.outages) {
      result.passes() == allows(whole, model, plan.period())
    }
  }

  scope = Scope(plan.period(), model, recorded)
  others = scopes.plans_overlapping(scope.near, recorded)
  forecast = Forecast(model, outages_of(others) + plan.outages)
  wide = if scope.counted == scope.near {
    forecast
  } else {
    Forecast(model, scopes.outages_of_plans_overlapping(scope.counted, recorded) + plan.outages)
  }

  proof scopes.counted_is_enough(
    model,
    recorded,
    plan.outages,
    plan.period(),
    scope,
    wide,
    plan.period(),
  )
  breaches = breaches_in(plan.period(), model, wide)
  spending = Spending(plan.period(), model, wide, breaches, scope, recorded)
  Judgment { others, forecast, breaches, spending }
}

// A new plan also fails if it raises a recorded one's downtime or use, and leaves that over a
// limit. Otherwise two plans could pass in one order and not in the other.
pub fn judge_new(model: Model, plan: Plan, recorded: [Recorded]) -> Judgment {
  claim result.forecast.follows(model, all_outages(result.others) + plan.outages)
  claim is_decided_rightly(result.passes(), model, plan, recorded)
  claim if result.passes() { spoils_no_pass(model, plan, recorded) }
  claim every before: Forecast {
    every after: Forecast {
      if are_before_and_after(before, after, model, plan, recorded) {
        is_first_erased(result.first_erased, model, before, after)
      }
    }
  }

  scope = Scope(plan.period(), model, recorded)
  others = scopes.plans_overlapping(scope.near, recorded)
  forecast = Forecast(model, outages_of(others) + plan.outages)
  before = Forecast(model, scopes.outages_of_plans_overlapping(scope.outer, recorded))
  after = before.spliced(model, scope.near, forecast)
  proof scopes.stretch_is_enough(model, recorded, [], plan.period(), scope.outer, before)
  proof splice_is_enough(model, plan, recorded, scope, before, forecast, after)
  var breaches = breaches_in(plan.period(), model, after)
  breaches.append(harm_to(scopes.plans_overlapping(scope.counted, recorded), model, before, after))
  spending = Spending(plan.period(), model, after, breaches, scope, recorded)
  first_erased = first_erased_stop(model, before, after)
  prove every whole_before: Forecast {
    every whole_after: Forecast {
      if are_before_and_after(whole_before, whole_after, model, plan, recorded) {
        is_first_erased(first_erased, model, whole_before, whole_after)
      }
    }
  } by {
    splice_erases_alike(
      model, plan, recorded, scope, before, forecast, after, whole_before, whole_after,
    )
  }

  Judgment { others, forecast, breaches, spending, first_erased }
}

fn first_erased_stop(model: Model, before: Forecast, after: Forecast) -> ErasedStop? {
  claim is_first_erased(result, model, before, after)

  var first: ErasedStop? = none
  for at, node in model.nodes {
    if node.limits.is_empty() { continue }
    erased = before.stopped[at].without(after.stopped[at])
    minute = erased.all.first()?.start else continue
    if first is some(found) and found.minute <= minute { continue }
    first = ErasedStop { function: node.name, minute }
  }

  first
}

// Returns the position of the first of these that would pass as a new plan. It's quickest if
// they're in order of time.
pub fn first_passing(model: Model, plans: [Plan], recorded: [Recorded]) -> Size? {
  claim if result is some(first) {
    first < plans.size and is_decided_rightly(true, model, plans[first], recorded)
  }

  claim every i, plan in plans {
    if i < (result else plans.size) { is_decided_rightly(false, model, plan, recorded) }
  }

  // `before` is right during `known`, which looks ahead so as to serve the next plans too.
  var before = Forecast(model, []), known: Span? = none
  for i, plan in plans {
    invariant if known is some(span) {
      scopes.is_right_during(span, before, model, all_outages(recorded))
    }

    scope = Scope(plan.period(), model, recorded)
    if not (known is some(span)
        and span.start <= scope.outer.start
        and scope.outer.end <= span.end) {
      ahead = scopes.widened(scope.outer, 2 * model.longest_budget(), scope.unsettled)
      stretch = Span { start: scope.outer.start, end: ahead.end }
      before = Forecast(model, scopes.outages_of_plans_overlapping(stretch, recorded))
      proof scopes.stretch_is_enough(model, recorded, [], plan.period(), stretch, before)
      known = stretch
    }

    local =
      Forecast(model, scopes.outages_of_plans_overlapping(scope.near, recorded) + plan.outages)
    after = before.spliced(model, scope.near, local)
    proof splice_is_enough(model, plan, recorded, scope, before, local, after)
    if passes_in(plan.period(), model, after)
        and harm_to(scopes.plans_overlapping(scope.counted, recorded), model, before, after)
          .is_empty() {
      return i
    }
  }

  none
}

fn harm_to(others: [Recorded], model: Model, before: Forecast, after: Forecast) -> List<Breach> {
  claim result.is_empty() == not any other in others { is_harmed(other.plan, model, before, after) }

  periods = others.map(other => other.plan.period())
  var breaches = List<Breach>(), passed = Map<Span, Bool>()
  for at, node in model.nodes {
    invariant are_verdicts(passed, before, model)
    invariant breaches.is_empty() == every i in 0..at {
      every limit in model.nodes[i].limits { not harms_any(i, limit, others, model, before, after) }
    }

    if not node.limits.any(limit => after.may_be_over(at, limit)) { continue }
    changed = after.differs_in(before, at) else continue

    spec before_node = breaches.size
    for limits_done, limit in node.limits {
      invariant are_verdicts(passed, before, model) and breaches.size >= before_node
      invariant (breaches.size == before_node) == every i in 0..limits_done {
        not harms_any(at, node.limits[i], others, model, before, after)
      }

      spec before_limit = breaches.size
      for done, other in others {
        invariant are_verdicts(passed, before, model) and breaches.size >= before_limit
        invariant (breaches.size == before_limit) == every i in 0..done {
          not is_harmed_at(at, limit, others[i].plan, model, before, after)
        }

        period = periods[done]
        if limit.per is none and not period.overlaps(changed) { continue }

        usage = after.excess(at, limit, period) else continue
        if usage.minutes <= before.usage(at, limit, period).minutes { continue }

        // It has no pass to lose, and a long breakdown would otherwise hold up weeks of other
        // plans.
        if other.plan.is_unavoidable
            and not passed.get_or_insert_by(period, () => passes_in(period, model, before)) {
          continue
        }

        breaches.push(Breach(node.name, usage, other.id))
      }
    }
  }

  breaches
}

pub fn passes_in(period: Span, model: Model, forecast: Forecast) -> Bool {
  claim result == allows(forecast, model, period)

  for at, node in model.nodes {
    if node.limits.any(limit => forecast.excess(at, limit, period) is not none) { return false }
  }

  true
}

fn breaches_in(period: Span, model: Model, forecast: Forecast) -> List<Breach> {
  claim result.is_empty() == allows(forecast, model, period)

  var breaches = List<Breach>()
  for at, node in model.nodes {
    for limit in node.limits {
      if forecast.excess(at, limit, period) is some(usage) {
        breaches.push(Breach(node.name, usage))
      }
    }
  }

  breaches
}

fn Spending.new(
  period: Span,
  model: Model,
  forecast: Forecast,
  breaches: [Breach],
  scope: Scope,
  recorded: [Recorded],
) -> Spending {
  usages = List.filled_by(model.nodes.size, at => {
    budgets = model.nodes[at].limits.filter(limit => limit.per is not none)
    budgets.map(budget => forecast.usage(at, budget, period))
  })

  var stretches = usages.map(of_node => of_node.filter_map(usage => usage.during))
  for breach in breaches {
    during = breach.during else continue
    stretches[model.position(breach.function) else panic("it's a node")].push(during)
  }

  var counted = Spans.empty()
  for at, of_node in stretches {
    if of_node.is_empty() { continue }
    counted = counted.union(Spans.of_all(of_node).intersection(forecast.stopped[at]))
  }

  if counted.is_empty() { return Spending { usages, distant: [] } }

  // A plan can cause a stop that's outside its own period, by leaving a backlog.
  distant = recorded.filter(other => {
    stretch = scope.unsettled.span_at(other.plan.period().start) else panic("it's recorded")
    stretch != scope.near and not counted.touching(stretch).is_empty()
  })

  Spending { usages, distant }
}

pub fn outages_of(recorded: [Recorded]) -> List<Outage> {
  claim result == all_outages(recorded)

  var outages = List<Outage>()
  for other in recorded { outages.extend(other.plan.outages) }

  outages
}

// The rest says what the functions above are held to. `Forecast.follows` fixes every minute of a
// forecast, so "every forecast that follows these outages" is just what would happen under them.

// No critical function's downtime is over its allowance, nor its use over a budget.
pub spec fn allows(forecast: Forecast, model: Model, period: Span) -> Bool {
  every at, node in model.nodes {
    every limit in node.limits { forecast.minutes_used(at, limit, period) <= limit.minutes }
  }
}

// However the window is chosen, a pass counts at least every stopped minute of the period itself.
pub proof fn pass_covers_period(forecast: Forecast, model: Model, outages: [Outage], period: Span) {
  require forecast.follows(model, outages), allows(forecast, model, period)
  claim every at, node in model.nodes {
    every limit in node.limits {
      if limit.per is none {
        forecast.stopped[at].count_in(period.start, period.end) <= limit.minutes
      }
    }
  }
}

// No stretch that has a minute of a passing plan's downtime is over a budget.
pub proof fn pass_keeps_budgets(
  forecast: Forecast,
  model: Model,
  outages: [Outage],
  period: Span,
  start: Int,
  minute: Int,
) {
  require forecast.follows(model, outages), allows(forecast, model, period)
  claim every at, node in model.nodes {
    every limit in node.limits {
      if limit.per is some(per)
          and start <= minute < start + per
          and forecast.is_downtime(at, period, minute) {
        forecast.stopped[at].count_in(start, start + per) <= limit.minutes
      }
    }
  }
}

// What's stopped in a minute depends on no later outage. So finishing a plan, or canceling one that
// hasn't begun, changes no critical function's stops in a minute that has.
pub proof fn finishing_keeps_past_stops(
  model: Model,
  plan: Plan,
  others: [Outage],
  now: Moment,
  before: Forecast,
  after: Forecast,
) {
  spec left = plan.finished_at(now)?.outages else []

  require before.follows(model, others + plan.outages), after.follows(model, others + left)

  claim every at, node in model.nodes {
    every minute: Int {
      if node.limits.size > 0 and minute * 60 <= now.seconds() {
        before.stopped[at].has(minute) == after.stopped[at].has(minute)
      }
    }
  }

  forecast.agree_from_calm(before, after, model, Int.min_value() - 1, times.minute_at(now))
}

// A new plan passes just when it's within every limit and harms no recorded plan.
pub spec fn is_decided_rightly(
  passes: Bool,
  model: Model,
  plan: Plan,
  recorded: [Recorded],
) -> Bool {
  every before: Forecast {
    every after: Forecast {
      if are_before_and_after(before, after, model, plan, recorded) {
        passes
          == (allows(after, model, plan.period())
            and not any other in recorded { is_harmed(other.plan, model, before, after) })
      }
    }
  }
}

// Every recorded plan that passed without this one still passes with it.
pub spec fn spoils_no_pass(model: Model, plan: Plan, recorded: [Recorded]) -> Bool {
  every before: Forecast {
    every after: Forecast {
      if are_before_and_after(before, after, model, plan, recorded) {
        every other in recorded {
          if allows(before, model, other.plan.period()) {
            allows(after, model, other.plan.period())
          }
        }
      }
    }
  }
}

// It's a stop that's erased, and none is erased sooner. If it's none, none is erased at all.
spec fn is_first_erased(
  first: ErasedStop?,
  model: Model,
  before: Forecast,
  after: Forecast,
) -> Bool {
  (if first is some(stop) {
    any at, node in model.nodes {
      node.name == stop.function and is_erased(node, at, stop.minute, before, after)
    }
  })
    and every at, node in model.nodes {
      every minute: Int {
        if is_erased(node, at, minute, before, after) {
          first is some(stop) and stop.minute <= minute
        }
      }
    }
}

// Only a critical function has limits.
spec fn is_erased(node: Node, at: Int, minute: Int, before: Forecast, after: Forecast) -> Bool {
  node.limits.size > 0
    and stops.is_stopped(before.stopped, at, minute)
    and not stops.is_stopped(after.stopped, at, minute)
}

// With this plan, every critical function is still stopped in each minute that has begun and in
// which it was stopped.
pub spec fn keeps_past_stops(model: Model, plan: Plan, recorded: [Recorded], now: Moment) -> Bool {
  every before: Forecast {
    every after: Forecast {
      if are_before_and_after(before, after, model, plan, recorded) {
        every at, node in model.nodes {
          every minute: Int {
            if minute * 60 <= now.seconds() { not is_erased(node, at, minute, before, after) }
          }
        }
      }
    }
  }
}

spec fn are_before_and_after(
  before: Forecast,
  after: Forecast,
  model: Model,
  plan: Plan,
  recorded: [Recorded],
) -> Bool {
  before.follows(model, all_outages(recorded))
    and after.follows(model, all_outages(recorded) + plan.outages)
}

// Its downtime or use goes up and is left over a limit, unless it's unavoidable and failed already.
spec fn is_harmed(earlier: Plan, model: Model, before: Forecast, after: Forecast) -> Bool {
  any at, node in model.nodes {
    any limit in node.limits { is_harmed_at(at, limit, earlier, model, before, after) }
  }
}

spec fn is_harmed_at(
  at: Size,
  limit: Limit,
  earlier: Plan,
  model: Model,
  before: Forecast,
  after: Forecast,
) -> Bool {
  period = earlier.period()
  after.minutes_used(at, limit, period) > max(limit.minutes, before.minutes_used(at, limit, period))
    and (not earlier.is_unavoidable or allows(before, model, period))
}
