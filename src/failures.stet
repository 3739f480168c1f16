// Finds the single further failures that would stop a critical function during a plan.
import ./forecast { Forecast }
import ./model { Model }
import ./spans { Span, Spans }
import ./spread { Baseline }
import ./stops
import ./timing

// If `component` were also down `during` this time, `function` would be stopped in these minutes
// too.
pub data Risk {
  component: Size,
  during: Span,
  function: Size,
  added: Spans,
  added_without_plan: Spans,  // What the same failure would do if the plan weren't carried out.
}

// Returns one risk for each component and critical function that it could stop.
pub fn risks(
  model: Model,
  period: Span,
  with_plan: Forecast,
  without_plan: Forecast,
) -> List<Risk> {
  dependents = dependents_toward_critical(model)
  baseline = Baseline(model, with_plan, period)
  var planned = Trial(with_plan), usual = Trial(without_plan), found = List<Risk>()
  for component in 0..model.nodes.size {
    reach = reach_of(component, dependents)
    from_start = planned.added_stops(model, dependents, reach, period)
    for start, functions in timing.risky_starts(baseline, reach, from_start) {
      during = Span { start, end: period.end }
      stopped = planned.added_stops(model, dependents, reach, during)
      stopped_anyway = usual.added_stops(model, dependents, reach, during)
      for function in functions {
        added = stopped.get(function) else panic("this start was found to stop it")
        added_without_plan = stopped_anyway.get(function) else Spans.empty()
        found.push(Risk { component, during, function, added, added_without_plan })
      }
    }
  }

  found
}

// For each node, those that need it directly and are critical, or lead to something that is.
fn dependents_toward_critical(model: Model) -> List<List<Size>> {
  var dependents = List.filled(model.nodes.size, List<Size>())
  for at, node in reverse model.nodes {
    if node.kind is not :critical_function and dependents[at].is_empty() { continue }
    for need in node.needs {
      for member in need.members() { dependents[member].push(at) }
    }
  }

  dependents
}

// The component itself, and then all that its failure could spread to, in the model's order.
fn reach_of(component: Size, dependents: [List<Size>]) -> List<Size> {
  var is_reached = List.filled(dependents.size, false), reach = List<Size>()
  is_reached[component] = true
  for at in component..dependents.size {
    if not is_reached[at] { continue }
    reach.push(at)
    for dependent in dependents[at] { is_reached[dependent] = true }
  }

  reach
}

// A copy of a forecast, in which one failure at a time is tried and then undone.
type Trial { taken_down: List<Spans>, stopped: List<Spans> }

fn Trial.new(forecast: Forecast) -> Trial {
  Trial { taken_down: forecast.taken_down, stopped: forecast.stopped }
}

// Fails `reach[0]`, and returns each node whose stops change, with the further minutes for which
// it's stopped. It works a node out again only if something that it needs has changed.
fn Trial.added_stops(
  edit self,
  model: Model,
  dependents: [List<Size>],
  reach: [Size],
  during: Span,
) -> Map<Size, Spans> {
  var is_stale = List.filled(model.nodes.size, false), originals = List<(Size, Spans)>()
  var added = Map<Size, Spans>()
  is_stale[reach[0]] = true
  for at in reach {
    if not is_stale[at] { continue }

    stops_now = if at == reach[0] {
      @stopped[at].union(Spans.of(during))
    } else {
      stops.of_node(model.nodes[at], @taken_down[at], @stopped)
    }

    if stops_now == @stopped[at] { continue }

    added[at] = stops_now.without(@stopped[at])
    for dependent in dependents[at] { is_stale[dependent] = true }
    originals.push((at, replace(edit @stopped[at], stops_now)))
  }

  for (at, original) in take originals { @stopped[at] = original }

  added
}
