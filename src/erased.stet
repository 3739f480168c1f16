// Finds the stops that a change to the outages takes away, given forecasts from before and after.
import ./forecast { Forecast }
import ./model { Model, Node }
import ./plan { Outage, Plan }
import ./stops
import ./times

// A minute in which a critical function is stopped without a plan, and running with it. That
// happens when the plan's outage has a standby take over sooner.
pub data ErasedStop { function: Text, minute: Int }

pub fn first_stop(model: Model, before: Forecast, after: Forecast) -> ErasedStop? {
  claim is_first_erased(result, model, before, after)

  var first: ErasedStop? = none
  for at, node in model.nodes {
    if node.kind is not :critical_function { continue }
    erased = before.stopped[at].without(after.stopped[at])
    minute = erased.all.first()?.start else continue
    if first is some(found) and found.minute <= minute { continue }
    first = ErasedStop { function: node.name, minute }
  }

  first
}

// The rest says what `first_stop` is held to, and why finishing a plan needn't call it.

// It's a stop that's erased, and none is erased sooner. If it's none, none is erased at all.
pub spec fn is_first_erased(
  first: ErasedStop?,
  model: Model,
  before: Forecast,
  after: Forecast,
) -> Bool {
  (if first is some(stop) {
    any at, node in model.nodes {
      node.name == stop.function and is_erased(node, at, stop.minute, before, after)
    }
  })
    and every at, node in model.nodes {
      every minute: Int {
        if is_erased(node, at, minute, before, after) {
          first is some(stop) and stop.minute <= minute
        }
      }
    }
}

pub spec fn is_erased(node: Node, at: Int, minute: Int, before: Forecast, after: Forecast) -> Bool {
  node.kind is :critical_function
    and stops.is_stopped(before.stopped, at, minute)
    and not stops.is_stopped(after.stopped, at, minute)
}

// What's stopped in a minute depends on no later outage. So finishing a plan, or canceling one that
// hasn't begun, changes no critical function's stops in a minute that has.
pub proof fn finishing_keeps_past_stops(
  model: Model,
  plan: Plan,
  others: [Outage],
  now: Moment,
  before: Forecast,
  after: Forecast,
) {
  spec left = plan.finished_at(now)?.outages else []

  require before.follows(model, others + plan.outages), after.follows(model, others + left)

  claim every at, node in model.nodes {
    every minute: Int {
      if node.kind is :critical_function and minute * 60 <= now.seconds() {
        before.stopped[at].has(minute) == after.stopped[at].has(minute)
      }
    }
  }

  forecast.agree_from_calm(before, after, model, Int.min_value() - 1, times.minute_at(now))
}
