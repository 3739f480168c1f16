// Finds the single further failures that would stop a critical function during a plan.
//
// Any component may fail in any minute of the period, and stay down to its end. That's too many
// failures to try one by one, so four modules share the work, each calling the next:
// - This one takes each component in turn, and works out the minutes that a report shows.
// - timing.stet chooses when it should fail, by halving ranges of starts that might stop something.
// - spread.stet says what a whole range of starts might do, by following the failure upward.
// - bounds.stet does that for one need or queue, whose members' stops aren't known exactly.
//
// So what a failure does is worked out in two ways. `Replay.added_stops` takes one start, and runs
// the proved code in stops.stet over the whole forecast. Every reported minute comes from that, but
// it's too slow to search with. `Spread.impact` takes a range, and looks only at the minutes that
// are in question, but it's only tested, so it's used just to choose starts. If it wrongly ruled
// one out, a risk would be missed, which failures.tests checks by trying every minute.
import ./forecast { Forecast }
import ./model { Model }
import ./spans { Span, Spans }
import ./spread { Baseline, Reach }
import ./stops
import ./timing

// If `component` were also down `during` this time, `function` would be stopped in these minutes
// too.
pub data Risk {
  component: Size,
  during: Span,
  function: Size,
  added: Spans,
  added_without_plan: Spans,  // What the same failure would do if the plan weren't carried out.
}

// Returns one risk for each component and critical function that it could stop.
pub fn risks(
  model: Model,
  period: Span,
  with_plan: Forecast,
  without_plan: Forecast,
) -> List<Risk> {
  dependents = dependents_toward_critical(model)
  baseline = Baseline(model, with_plan, period)
  var planned = Replay(with_plan), usual = Replay(without_plan), found = List<Risk>()
  for component in 0..model.nodes.size {
    reach = reach_of(component, dependents)
    from_start = planned.added_stops(model, dependents, reach, period)
    for start, functions in timing.risky_starts(baseline, reach, from_start) {
      during = Span { start, end: period.end }
      stopped = planned.added_stops(model, dependents, reach, during)
      stopped_anyway = usual.added_stops(model, dependents, reach, during)
      for function in functions {
        added = stopped.get(function) else panic("this start was found to stop it")
        added_without_plan = stopped_anyway.get(function) else Spans.empty()
        found.push(Risk { component, during, function, added, added_without_plan })
      }
    }
  }

  found
}

// For each node, those that need it directly and are critical, or lead to something that is.
fn dependents_toward_critical(model: Model) -> List<List<Size>> {
  var dependents = List.filled(model.nodes.size, List<Size>())
  for at, node in reverse model.nodes {
    if node.kind is not :critical_function and dependents[at].is_empty() { continue }
    for need in node.needs {
      for member in need.members() { dependents[member].push(at) }
    }
  }

  dependents
}

fn reach_of(failing: Size, dependents: [List<Size>]) -> Reach {
  var is_reached = List.filled(dependents.size, false), affected = List<Size>()
  for dependent in dependents[failing] { is_reached[dependent] = true }

  for at in failing + 1..dependents.size {
    if not is_reached[at] { continue }
    affected.push(at)
    for dependent in dependents[at] { is_reached[dependent] = true }
  }

  Reach { failing, affected }
}

// A copy of a forecast, in which one failure at a time is tried and then undone.
type Replay { taken_down: List<Spans>, stopped: List<Spans> }

fn Replay.new(forecast: Forecast) -> Replay {
  Replay { taken_down: forecast.taken_down, stopped: forecast.stopped }
}

// Takes the failing component down, and returns each node whose stops change, with the further
// minutes for which it's stopped. A node is worked out again only if what it needs has changed.
fn Replay.added_stops(
  edit self,
  model: Model,
  dependents: [List<Size>],
  reach: Reach,
  during: Span,
) -> Map<Size, Spans> {
  var is_stale = List.filled(model.nodes.size, false), originals = List<(Size, Spans)>()
  var added = Map<Size, Spans>()
  is_stale[reach.failing] = true
  for at in [reach.failing] + reach.affected {
    if not is_stale[at] { continue }

    stops_now = if at == reach.failing {
      @stopped[at].union(Spans.of(during))
    } else {
      stops.of_node(model.nodes[at], @taken_down[at], @stopped)
    }

    if stops_now == @stopped[at] { continue }

    added[at] = stops_now.without(@stopped[at])
    for dependent in dependents[at] { is_stale[dependent] = true }
    originals.push((at, replace(edit @stopped[at], stops_now)))
  }

  for (at, original) in take originals { @stopped[at] = original }

  added
}
