// Finds the recorded plans that lose their pass through a change to the data.
import ./batches
import ./forecast { Forecast }
import ./plan { Recorded, all_outages }
import ./state { State }
import ./verdict

// The plans that haven't ended, passed before and fail after, in the order of their starts.
pub fn between(before: State, after: State, now: Moment) -> List<Recorded> {
  claim every earlier: Forecast {
    every later: Forecast {
      if earlier.follows(before.model(), all_outages(before.recorded()))
          and later.follows(after.model(), all_outages(after.recorded())) {
        every each: Recorded {
          result.has(each)
            == (after.plans.row(each.id) == each.plan
              and not each.plan.has_ended(now)
              and before.plans.row(each.id) is some(original)
              and verdict.allows(earlier, before.model(), original.period())
              and not verdict.allows(later, after.model(), each.plan.period()))
        }
      }
    }
  }

  not_ended = after.not_ended(now)
  if not_ended.is_empty() { return [] }

  failing = batches.select(not_ended, after.model(), after.recorded(), passing: false)
  if failing.is_empty() { return [] }

  // If the change finished one of them, its verdict before was for its whole period.
  originals = before.look_up(failing)
  passed = batches.select(originals, before.model(), before.recorded(), passing: true)
  named = after.look_up(passed)
  prove every each: Recorded {
    named.has(each)
      == (failing.has(each)
        and before.plans.row(each.id) is some(plan)
        and passed.has(Recorded { id: each.id, plan }))
  }

  named
}
