// Finds when a further failure would have to begin to stop each critical function. The start of the
// plan's period is the worst case, unless the failure sets off a switchover. That gap can hide
// inside a stop that happens anyway, or use up a queue that would otherwise have lasted.
import ./forecast { Forecast }
import ./model { Model }
import ./spans { Span, Spans }
import ./spread { Spread }

// Returns the critical functions that a failure of `reach[0]` could stop, by when it would begin.
// `from_start` has what changes if it fails for the whole period, with the minutes that each gains.
pub fn risky_starts(
  model: Model,
  forecast: Forecast,
  period: Span,
  reach: [Size],
  from_start: Map<Size, Spans>,
) -> Map<Int, List<Size>> {
  has_delay = reach[1..].any(at => model.nodes[at].needs.any(need => need.has_delay()))

  // What some start changes. Nothing is looked at beyond a queue that always absorbs the failure.
  var affected = Set.of([reach[0]]), functions = Map<Int, List<Size>>()
  for at in reach[1..] {
    node = model.nodes[at]
    is_critical = node.kind is :critical_function
    if from_start.get(at) is some(added) and not (is_critical and added.is_empty()) {
      affected.add(at)
      if is_critical { functions.get_or_insert(period.start, []).push(at) }
      continue
    }

    if not has_delay or not node.needs.any(need => need.has_any(affected)) { continue }

    spread = Spread(model, forecast, period, affected, at)
    if not from_start.has(at) and not can_change(spread, period) { continue }

    affected.add(at)
    if is_critical and risky_start(spread, period) is some(start) {
      functions.get_or_insert(start, []).push(at)
    }
  }

  functions
}

fn can_change(spread: Spread, period: Span) -> Bool {
  first_start(spread, period, (local, starts) => local.may_change(starts)) is not none
}

// The first start that adds a stop may only just do so, so it's moved on while that adds more.
fn risky_start(spread: Spread, period: Span) -> Int? {
  var start = try first_start(spread, period, (local, starts) => local.most_added(starts) > 0)
  var step = 1
  while step > 0 {
    if start + step < period.end and added_from(start + step, spread) > added_from(start, spread) {
      start += step
      step *= 2
    } else {
      step /= 2
    }
  }

  start
}

fn added_from(start: Int, spread: Spread) -> Int {
  spread.most_added(Span { start, end: start + 1 })
}

// The first minute from which the failure has an effect that it lacks from the period's start.
// `may_do` is false only if no start in a range has the effect, and is exact for a single start.
fn first_start(spread: Spread, period: Span, may_do: fn(Spread, Span) -> Bool) -> Int? {
  if not spread.has_delay() or not may_do(spread, period) { return none }

  for stretch in spread.eventful().all {
    if not stretch.overlaps(period) { continue }

    local = spread.around(stretch)
    var untried: List<Span> = [
      Span { start: max(stretch.start, period.start), end: min(stretch.end, period.end) },
    ]
    while untried.pop() is some(starts) {
      if not may_do(local, starts) { continue }
      if starts.end == starts.start + 1 { return starts.start }

      middle = (starts.start + starts.end) / 2
      untried.extend([Span { ..starts, start: middle }, Span { ..starts, end: middle }])
    }
  }

  none
}
