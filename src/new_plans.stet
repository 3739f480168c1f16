// Decides on a plan that isn't recorded yet, by comparing what happens without it and with it.
part proofs/new_plans

import ./erased { ErasedStop }
import ./forecast { Forecast }
import ./harm
import ./judgments { JudgedWith, Judgment }
import ./model { Model }
import ./plan { Plan, Recorded, all_outages }
import ./scopes { Scope }
import ./spans { Span }
import ./verdict { Breach, Wanted }

pub data Decision {
  judgment: Judgment,
  first_erased: ErasedStop?,  // It's none only if the plan erases no stop.
}

// An unavoidable outage has to be on record even if it fails, so that other plans are judged with
// it.
pub fn may_record(plan: Plan, judgment: Judgment) -> Bool {
  plan.is_unavoidable or judgment.passes()
}

// `Splice.breaches` says what makes a new plan fail.
pub fn decide(model: Model, plan: Plan, recorded: [Recorded]) -> Decision {
  claim result.judgment.forecast.follows(
    model,
    all_outages(result.judgment.judged_with.near()) + plan.outages,
  )
  claim is_decided_rightly(result.judgment.passes(), model, plan, recorded)
  claim if result.judgment.passes() { spoils_no_pass(model, plan, recorded) }
  claim every before: Forecast {
    every after: Forecast {
      if are_before_and_after(before, after, model, plan, recorded) {
        erased.is_first_erased(result.first_erased, model, before, after)
      }
    }
  }

  scope = Scope(plan.period(), model, recorded)
  before = Forecast(model, scopes.outages_of_plans_overlapping(scope.outer, recorded))
  proof scopes.stretch_is_enough(model, recorded, [], plan.period(), scope.outer, before)
  splice = Splice(model, plan, recorded, scope, before)
  breaches = splice.breaches(model, plan, recorded, :every_breach)
  budget_usages = judgments.budget_usages_in(plan.period(), model, splice.after)
  counted = judgments.counted_stops(budget_usages, breaches, model, splice.after)
  judged_with = JudgedWith(scope, recorded, counted)

  first_erased = erased.first_stop(model, splice.before, splice.after)
  prove every whole_before: Forecast {
    every whole_after: Forecast {
      if are_before_and_after(whole_before, whole_after, model, plan, recorded) {
        erased.is_first_erased(first_erased, model, whole_before, whole_after)
      }
    }
  } by {
    splice_erases_alike(splice, model, plan, recorded, whole_before, whole_after)
  }

  judgment = Judgment { judged_with, forecast: take splice.local, breaches, budget_usages }
  Decision { judgment, first_erased }
}

// Returns the position of the first of these that would pass as a new plan. It's quickest if
// they're in order of time.
pub fn first_passing(model: Model, plans: [Plan], recorded: [Recorded]) -> Size? {
  claim if result is some(first) {
    first < plans.size and is_decided_rightly(true, model, plans[first], recorded)
  }

  claim every i, plan in plans {
    if i < (result else plans.size) { is_decided_rightly(false, model, plan, recorded) }
  }

  // `before` is right during `known`, which looks ahead so as to serve the next plans too.
  var before = Forecast(model, []), known: Span? = none
  for i, plan in plans {
    invariant if known is some(span) {
      scopes.is_right_during(span, before, model, all_outages(recorded))
    }

    scope = Scope(plan.period(), model, recorded)
    if not (known is some(span)
        and span.start <= scope.outer.start
        and scope.outer.end <= span.end) {
      ahead = scopes.widened(scope.outer, 2 * model.longest_budget(), scope.unsettled)
      stretch = Span { start: scope.outer.start, end: ahead.end }
      before = Forecast(model, scopes.outages_of_plans_overlapping(stretch, recorded))
      proof scopes.stretch_is_enough(model, recorded, [], plan.period(), stretch, before)
      known = stretch
    }

    splice = Splice(model, plan, recorded, scope, before)
    if splice.breaches(model, plan, recorded, :any_breach).is_empty() { return i }
  }

  none
}

// The forecasts that a new plan is judged by. Only the time near the plan is forecast afresh.
data Splice {
  scope: read Scope,
  before: read Forecast,  // Without the plan. It's right throughout the scope.
  local: Forecast,        // With the plan, and only the recorded ones that are near it.
  after: Forecast,        // It has `local` near the plan, and `before` everywhere else.
}

fn Splice.new(
  model: Model,
  plan: Plan,
  recorded: [Recorded],
  scope: Scope,
  before: Forecast,
) -> Splice {
  proved require scope.is_for(plan.period(), model, recorded)
  proved require scopes.is_right_during(scope.outer, before, model, all_outages(recorded))
  claim result.is_for(model, plan, recorded) and identical(result.scope, scope)

  local = Forecast(model, scopes.outages_of_plans_overlapping(scope.near, recorded) + plan.outages)
  after = before.spliced(model, scope.near, local)
  Splice { scope, before, local, after }
}

// A new plan fails by its own breaches, and also if it raises a recorded one's downtime or use and
// leaves that over a limit. Otherwise two plans could pass in one order and not in the other.
fn Splice.breaches(
  self,
  model: Model,
  plan: Plan,
  recorded: [Recorded],
  wanted: Wanted,
) -> List<Breach> {
  proved require @is_for(model, plan, recorded)
  claim is_decided_rightly(result.is_empty(), model, plan, recorded)

  proof splice_is_enough(self, model, plan, recorded)
  own = verdict.breaches_in(plan.period(), model, @after, wanted)
  if wanted is :any_breach and not own.is_empty() { return own }
  own + harm.breaches_in(scopes.plans_overlapping(@scope.counted, recorded), model, @before, @after)
}

// The rest says what the functions above are held to.

spec fn are_before_and_after(
  before: Forecast,
  after: Forecast,
  model: Model,
  plan: Plan,
  recorded: [Recorded],
) -> Bool {
  before.follows(model, all_outages(recorded))
    and after.follows(model, all_outages(recorded) + plan.outages)
}

// A new plan passes just when it's within every limit and harms no recorded plan.
pub spec fn is_decided_rightly(
  passes: Bool,
  model: Model,
  plan: Plan,
  recorded: [Recorded],
) -> Bool {
  every before: Forecast {
    every after: Forecast {
      if are_before_and_after(before, after, model, plan, recorded) {
        passes
          == (verdict.allows(after, model, plan.period())
            and not any other in recorded { harm.is_harmed(other.plan, model, before, after) })
      }
    }
  }
}

// Every recorded plan that passed without this one still passes with it.
pub spec fn spoils_no_pass(model: Model, plan: Plan, recorded: [Recorded]) -> Bool {
  every before: Forecast {
    every after: Forecast {
      if are_before_and_after(before, after, model, plan, recorded) {
        every other in recorded {
          if verdict.allows(before, model, other.plan.period()) {
            verdict.allows(after, model, other.plan.period())
          }
        }
      }
    }
  }
}

// With this plan, every critical function is still stopped in each minute that has begun and in
// which it was stopped.
pub spec fn keeps_past_stops(model: Model, plan: Plan, recorded: [Recorded], now: Moment) -> Bool {
  every before: Forecast {
    every after: Forecast {
      if are_before_and_after(before, after, model, plan, recorded) {
        every at, node in model.nodes {
          every minute: Int {
            if minute * 60 <= now.seconds() {
              not erased.is_erased(node, at, minute, before, after)
            }
          }
        }
      }
    }
  }
}
