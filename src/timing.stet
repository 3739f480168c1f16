// Finds when a further failure would have to begin to stop each critical function. The start of the
// plan's period is the worst case, unless the failure sets off a switchover. That gap can hide
// inside a stop that happens anyway, or use up a queue that would otherwise have lasted.
// failures.stet has the overview.
import ./spans { Span, Spans }
import ./spread { Baseline, Reach, Spread }

// Returns the critical functions that the failing component could stop, by when it would fail.
// `from_start` has what changes if it fails for the whole period, with the minutes that each gains.
pub fn risky_starts(
  baseline: Baseline,
  reach: Reach,
  from_start: Map<Size, Spans>,
) -> Map<Int, List<Size>> {
  Baseline { model, period, .. } = baseline
  var functions = Map<Int, List<Size>>(), spared = List<Size>()
  for at in reach.affected {
    if model.nodes[at].kind is not :critical_function { continue }
    if from_start.get(at) is some(added) and not added.is_empty() {
      functions.get_or_insert(period.start, []).push(at)
    } else {
      spared.push(at)
    }
  }

  if spared.is_empty() { return functions }
  spread = Spread(model, reach)
  if not spread.has_delay(model) { return functions }

  var first_starts = Map<Size, Int>()
  search(baseline, spread, period, spared, edit first_starts)
  if first_starts.is_empty() { return functions }

  impact = spread.impact(baseline, period)
  for function, first in first_starts {
    start = worse_start(baseline, impact.toward(baseline, [function]), function, first)
    functions.get_or_insert(start, []).push(function)
  }

  functions
}

// Adds to `found` the earliest of the starts that stops each target, given that the very first
// stops none. A range is halved for as long as it could stop any of them.
fn search(
  baseline: Baseline,
  spread: Spread,
  starts: Span,
  targets: [Size],
  edit found: Map<Size, Int>,
) {
  decreases max(starts.end - starts.start, 0)

  if targets.is_empty() or starts.start + 1 >= min(starts.end, spread.until) { return }

  if starts.end == starts.start + 2 {
    last = starts.end - 1
    impact = spread.impact(baseline, minute(last))
    for target in targets {
      if not impact.added(baseline, target).is_empty() { found[target] = last }
    }

    return
  }

  impact = spread.impact(baseline, starts)
  suspects = targets.filter(target => {
    not impact.is_steady(target) and not impact.added(baseline, target).is_empty()
  })

  if suspects.is_empty() { return }

  // The halves share a minute, so that the second also begins with one that stops none.
  middle = starts.start + (starts.end - starts.start - 1) / 2
  narrowed = impact.toward(baseline, suspects)

  // allow(deep-input): Each call halves a range of under 2^32 minutes.
  search(baseline, narrowed, Span { ..starts, end: middle + 1 }, suspects, edit found)
  left = suspects.filter(target => not found.has(target))
  search(baseline, narrowed, Span { ..starts, start: middle }, left, edit found)
}

// The first start that adds a stop may only just do so, so it's moved on while that adds more.
fn worse_start(baseline: Baseline, spread: Spread, function: Size, first: Int) -> Int {
  var start = first, most = added_from(first, baseline, spread, function), step = 1
  while step > 0 {
    later = start + step
    added = if later < min(baseline.period.end, spread.until) {
      added_from(later, baseline, spread, function)
    } else {
      0
    }

    if added > most {
      start = later
      most = added
      step *= 2
    } else {
      step /= 2
    }
  }

  start
}

fn added_from(start: Int, baseline: Baseline, spread: Spread, function: Size) -> Int {
  spread.impact(baseline, minute(start)).added(baseline, function).size()
}

fn minute(start: Int) -> Span { Span { start, end: start + 1 } }
