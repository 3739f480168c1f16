// Traces a stopped or degraded function back to the outages behind it.
import ./model { Model, Need }
import ./spans { Spans }
import ./stops
import ./timeline { Health }

pub type Reason =
  // Why a component is stopped.
  | outage
  | need_not_met
  | switching_over
  | queue_full
  // Why it's degraded.
  | lost_backup
  | queueing
  | catching_up
  | relies_on_degraded

// One direct cause of a component's trouble. An outage or a backlog has no `member` behind it.
pub data Cause { reason: Reason, member: Size?, minutes: Spans }

// Returns the direct causes for each of the model's nodes.
pub fn causes_of_all(
  model: Model,
  taken_down: [Spans],
  stopped: [Spans],
  health: [Health],
) -> List<List<Cause>> {
  var all = List<List<Cause>>()
  for at, node in model.nodes {
    var causes: List<Cause> = [Cause { reason: :outage, member: none, minutes: taken_down[at] }]
    for need in node.needs {
      causes.append(causes_in(need, stopped, health, health[at].degraded))
    }

    causes.retain(cause => not cause.minutes.is_empty())
    all.push(causes)
  }

  all
}

// `degraded` is when the component that has this need is degraded.
fn causes_in(need: Need, stopped: [Spans], health: [Health], degraded: Spans) -> List<Cause> {
  outcome = stops.of_need(need, stopped)
  covered = degraded.without(outcome.unmet)
  failure: Reason = if need.buffer > 0 { :queue_full } else { :need_not_met }

  // What it means when a member is stopped in these minutes.
  effects: [(Reason, Spans); 4] = [
    (failure, outcome.failed.without(outcome.switching_over)),
    (:switching_over, outcome.failed.intersection(outcome.switching_over)),
    (:queueing, degraded.intersection(outcome.unmet)),
    (:lost_backup, covered),
  ]

  backlog = covered.intersection(outcome.queue_in_use)
  var causes: List<Cause> = [Cause { reason: :catching_up, member: none, minutes: backlog }]
  for member in need.members() {
    for (reason, minutes) in effects {
      causes.push(Cause { reason, member, minutes: minutes.intersection(stopped[member]) })
    }

    minutes = degraded.intersection(health[member].degraded)
    causes.push(Cause { reason: :relies_on_degraded, member, minutes })
  }

  causes
}

pub data Link { node: Size, reason: Reason }

// The path goes from the first cause to the function, and all of it holds in each of the minutes.
pub data Chain { path: List<Link>, minutes: Spans }

// A component that the search has reached, with the link to the earlier visit that led to it.
data Visit { node: Size, minutes: Spans, led_to: (Size, Reason)? }

// For each of the minutes, finds a shortest chain from each first cause. There can be exponentially
// many paths, so a component is visited only for the minutes in which it hasn't been reached yet.
pub fn behind(function: Size, minutes: Spans, causes: [List<Cause>]) -> List<Chain> {
  var visits: List<Visit> = [Visit { node: function, minutes, led_to: none }]
  var reached = Map<Size, Spans>(), chains = List<Chain>(), next = 0
  while next < visits.size {
    visit = visits[next]
    for cause in causes[visit.node] {
      during = cause.minutes.intersection(visit.minutes)
      if during.is_empty() { continue }

      if cause.member is some(member) {
        edit seen = reached.get_or_insert(member, Spans.empty())
        fresh = during.without(seen)
        if fresh.is_empty() { continue }
        seen = seen.union(fresh)
        visits.push(Visit { node: member, minutes: fresh, led_to: (next, cause.reason) })
      } else {
        chains.push(Chain { path: path_from(next, cause.reason, visits), minutes: during })
      }
    }

    next += 1
  }

  chains
}

fn path_from(first: Size, first_reason: Reason, visits: [Visit]) -> List<Link> {
  var path: List<Link> = [Link { node: visits[first].node, reason: first_reason }], at = first
  while visits[at].led_to is some((later, reason)) {
    path.push(Link { node: visits[later].node, reason })
    at = later
  }

  path
}
