// Finds the single further failures that would stop a critical function during a plan.
import ./forecast { Forecast }
import ./model { Model, Need }
import ./spans { Span, Spans }
import ./stops

// If `component` were also down `during` this time, `function` would be stopped in these minutes
// too.
pub data Risk {
  component: Size,
  during: Span,
  function: Size,
  added: Spans,
  added_without_plan: Spans,  // What the same failure would do if the plan weren't carried out.
}

// Returns one risk for each component and critical function that it could stop.
pub fn risks(
  model: Model,
  period: Span,
  with_plan: Forecast,
  without_plan: Forecast,
) -> List<Risk> {
  dependents = dependents_toward_critical(model)
  var planned = Trial(with_plan), usual = Trial(without_plan), found = List<Risk>()
  for component in 0..model.nodes.size {
    reach = reach_of(component, dependents)
    var unfound = Set.of(reach[1..].filter(at => model.nodes[at].kind is :critical_function))
    for start in start_times(model, reach, with_plan.stopped, period) {
      if unfound.is_empty() { break }

      during = Span { start, end: period.end }
      var stopped = planned.added_stops(model, dependents, reach, during)
      stopped.retain((function, _) => unfound.has(function))
      if stopped.is_empty() { continue }

      stopped_anyway = usual.added_stops(model, dependents, reach, during)
      for function, added in stopped {
        added_without_plan = stopped_anyway.get(function) else Spans.empty()
        found.push(Risk { component, during, function, added, added_without_plan })
        _ = unfound.swap_remove(function)
      }
    }
  }

  found
}

// For each node, those that need it directly and are critical, or lead to something that is.
fn dependents_toward_critical(model: Model) -> List<List<Size>> {
  var dependents = List.filled(model.nodes.size, List<Size>())
  for at, node in reverse model.nodes {
    if node.kind is not :critical_function and dependents[at].is_empty() { continue }
    for need in node.needs {
      for member in need.members() { dependents[member].push(at) }
    }
  }

  dependents
}

// The component itself, and then all that its failure could spread to, in the model's order.
fn reach_of(component: Size, dependents: [List<Size>]) -> List<Size> {
  var is_reached = List.filled(dependents.size, false), reach = List<Size>()
  is_reached[component] = true
  for at in component..dependents.size {
    if not is_reached[at] { continue }
    reach.push(at)
    for dependent in dependents[at] { is_reached[dependent] = true }
  }

  reach
}

// Failing from the start of the period is the worst case, unless it sets off a switchover. That gap
// can hide inside a stop that happens anyway, or use up a queue that would otherwise have lasted.
// So the period is cut into phases wherever something involved stops or starts, and the failure is
// also timed to put the gap in the middle of each, longest first, and then at its start and its
// end.
fn start_times(model: Model, reach: [Size], stopped: [Spans], period: Span) -> List<Int> {
  delays = switchover_delays(model, reach)
  var starts = Set.of([period.start])
  if delays.is_empty() { return starts.keys() }

  phases = phases_of(model, reach, stopped, period).sorted_by(phase => phase.start - phase.end)
  for phase in phases { starts.add((phase.start + phase.end) / 2) }
  for phase in phases {
    starts.add(phase.start)
    for delay in delays { starts.add(max(phase.end - delay, period.start)) }
  }

  starts.keys()
}

// The delays of the switchovers that a failure could set off.
fn switchover_delays(model: Model, reach: [Size]) -> Set<Int> {
  in_reach = Set.of(reach)
  var delays = Set<Int>()
  for at in reach[1..] {
    for need in model.nodes[at].needs {
      for standby in need.standbys {
        if standby.switchover > 0 and need.members().any(member => in_reach.has(member)) {
          delays.add(standby.switchover)
        }
      }
    }
  }

  delays
}

fn phases_of(model: Model, reach: [Size], stopped: [Spans], period: Span) -> List<Span> {
  var involved = Set.of(reach)
  for at in reach[1..] {
    for need in model.nodes[at].needs { involved.extend(need.members()) }
  }

  var edges = Set.of([period.start, period.end])
  for at in involved {
    for stop in stopped[at].intersection(Spans.of(period)).all {
      edges.extend([stop.start, stop.end])
    }
  }

  sorted = edges.keys().sorted()
  List.filled_by(sorted.size - 1, i => Span { start: sorted[i], end: sorted[i + 1] })
}

// A copy of a forecast, in which one failure at a time is tried and then undone.
type Trial { taken_down: List<Spans>, stopped: List<Spans> }

fn Trial.new(forecast: Forecast) -> Trial {
  Trial { taken_down: forecast.taken_down, stopped: forecast.stopped }
}

// Fails `reach[0]`, and returns the further minutes for which each critical function is stopped. It
// works a node out again only if something that it needs has changed.
fn Trial.added_stops(
  edit self,
  model: Model,
  dependents: [List<Size>],
  reach: [Size],
  during: Span,
) -> Map<Size, Spans> {
  var is_stale = List.filled(model.nodes.size, false), originals = List<(Size, Spans)>()
  var added = Map<Size, Spans>()
  is_stale[reach[0]] = true
  for at in reach {
    if not is_stale[at] { continue }

    node = model.nodes[at]
    stops_now = if at == reach[0] {
      @stopped[at].union(Spans.of(during))
    } else {
      stops.of_node(node, @taken_down[at], @stopped)
    }

    if stops_now == @stopped[at] { continue }
    if node.kind is :critical_function {
      minutes = stops_now.without(@stopped[at])
      if not minutes.is_empty() { added[at] = minutes }
    }

    for dependent in dependents[at] { is_stale[dependent] = true }
    originals.push((at, replace(edit @stopped[at], stops_now)))
  }

  for (at, original) in take originals { @stopped[at] = original }

  added
}
