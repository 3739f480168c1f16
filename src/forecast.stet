// What happens to every component under a set of outages.
part proofs/forecast

import ./model { Limit, Model, Need, Node }
import ./plan { Outage }
import ./queue
import ./spans { Span, Spans }
import ./stops
import ./tally { Tally }

// Each list has one entry for each of the model's nodes.
pub type Forecast {
  pub taken_down: List<Spans>,
  pub readonly stopped: List<Spans>,
  // A queue is in use or a switchover is under way, in it or beneath it.
  pub settling: List<Spans>,
  tallies: List<List<Tally>>,  // of its stops, for each of its budgets
}
  claim are_tallies_of(@stopped, @tallies)

pub fn Forecast.new(model: Model, outages: [Outage]) -> Forecast {
  claim result.follows(model, outages)

  taken_down = by_node(model, outages)
  stopped = stops.of_all(model, taken_down)
  settling = settling_of(model, stopped)
  Forecast { taken_down, tallies: tallies_of(model, stopped), stopped, settling }
}

fn tallies_of(model: Model, stopped: [Spans]) -> List<List<Tally>> {
  claim are_tallies_of(stopped, result)

  List.filled_by(stopped.size, at => {
    model.nodes[at].limits.filter_map(limit => limit.per).map(per => Tally(stopped[at], per))
  })
}

fn by_node(model: Model, outages: [Outage]) -> List<Spans> {
  claim are_taken_down(model, outages, result)

  var taken_down = List.filled(model.nodes.size, Spans.empty())
  sorted = outages.sorted_by(each => each.span.start)
  for done, outage in sorted {
    invariant every set in taken_down {
      every span in set.all { done > 0 and span.start <= sorted[done - 1].span.start }
    }

    invariant are_taken_down(model, sorted[..done], taken_down)

    // A past outage may be of a component that has since been removed, which nothing needs now.
    at = model.position(outage.component) else continue
    taken_down[at].push(outage.span)
  }

  taken_down
}

fn settling_of(model: Model, stopped: [Spans]) -> List<Spans> {
  claim are_settling(model, stopped, result)

  var settling = List<Spans>()
  for at, node in model.nodes {
    invariant settling.size == at
    invariant every i in 0..at {
      every minute: Int {
        settling[i].has(minute)
          == any need in model.nodes[i].needs { is_settling(need, stopped, settling, minute) }
      }
    }

    var minutes = Spans.empty()
    for need in node.needs {
      minutes = minutes.union(settling_in(need, stopped, settling))
    }

    settling.push(minutes)
  }

  settling
}

fn settling_in(need: Need, stopped: [Spans], settling: [Spans]) -> Spans {
  claim every minute: Int {
    result.has(minute) == is_settling(need, stopped, settling, minute)
  }

  outcome = stops.of_need(need, stopped)
  var minutes = outcome.switching_over.union(outcome.queue_in_use)
  for member in need.members() { minutes = minutes.union(settling[member]) }

  minutes
}

// This forecast, but with what `local` has during `stretch`. That's far quicker than forecasting
// months again. It's only for judging by, so it has just the critical functions.
pub fn Forecast.spliced(self, model: Model, stretch: Span, local: Forecast) -> Forecast {
  claim result.is_splice(model, self, stretch, local)

  nothing = List.filled(model.nodes.size, Spans.empty())
  var stopped = copy nothing, settling = copy nothing
  for at, node in model.nodes {
    if node.kind is not :critical_function { continue }
    stopped[at] = @stopped[at].spliced(stretch, local.stopped[at])
    settling[at] = @settling[at].spliced(stretch, local.settling[at])
  }

  Forecast { taken_down: nothing, tallies: tallies_of(model, stopped), stopped, settling }
}

// The time over which a plan with this period is judged, for one component. It goes on until the
// component's queues and switchovers have settled, since a later outage is worse until then, and it
// takes in the whole of any stop that it meets.
pub fn Forecast.window(self, at: Size, period: Span) -> Span {
  claim result.start == window_start(@stopped[at], period)
  claim result.end == window_end(@stopped[at], @settling[at], period)
  claim result.start <= period.start and period.end <= result.end

  var window = period
  if @settling[at].span_at(period.end) is some(span) { window.end = span.end }
  if @stopped[at].span_at(window.start) is some(stop) { window.start = stop.start }
  if @stopped[at].span_at(window.end - 1) is some(stop) { window.end = stop.end }
  window
}

pub fn Forecast.downtime(self, at: Size, period: Span) -> Int {
  claim result == @minutes_lost(at, period)

  @stopped[at].minutes_in(@window(at, period))
}

// What a plan counts against a limit: its downtime for the allowance, or else its use of a budget.
pub data Usage {
  limit: Limit,
  minutes: Int,
  during: Span?,  // Where a budget's minutes are, if there are any.
}

pub fn Forecast.usage(self, at: Size, limit: Limit, period: Span) -> Usage {
  claim result.minutes == @minutes_used(at, limit, period)

  per = limit.per else return Usage { limit, minutes: @downtime(at, period), during: none }
  match @tally(at, per).peak(@stopped[at], @window(at, period)) {
    some(peak) => Usage { limit, minutes: peak.minutes, during: peak.during }
    none => Usage { limit, minutes: 0, during: none }
  }
}

// The usage, if it's over the limit.
pub fn Forecast.excess(self, at: Size, limit: Limit, period: Span) -> Usage? {
  claim (result is none) == (@minutes_used(at, limit, period) <= limit.minutes)
  claim if result is some(over) { over.minutes == @minutes_used(at, limit, period) }

  if not @may_be_over(at, limit) { return none }
  usage = @usage(at, limit, period)
  if usage.minutes > limit.minutes { usage } else { none }
}

// Most budgets are never over, which settles them for every plan at once.
pub fn Forecast.may_be_over(self, at: Size, limit: Limit) -> Bool {
  claim every period: Span { result or @minutes_used(at, limit, period) <= limit.minutes }

  tallied = @tally(at, limit.per else return true)
  prove every first: Int {
    every end: Int {
      tally.most_stopped(@stopped[at], tallied.length, first, end) <= tallied.highest
    }
  } by {
    tally.highest_bounds_all(tallied, @stopped[at], first, end)
  }

  tallied.highest > limit.minutes
}

fn Forecast.tally(self, at: Size, length: Int) -> read Tally {
  claim at < @stopped.size and result.length == length and result.is_of(@stopped[at])

  @tallies[at].first_where(each => each.length == length) else panic("every budget is tallied")
}

// A component's downtime is the same in both forecasts, for any period that doesn't overlap this.
pub fn Forecast.differs_in(self, other: Forecast, at: Size) -> Span? {
  claim every period: Span {
    if not (result is some(span) and period.overlaps(span)) {
      @minutes_lost(at, period) == other.minutes_lost(at, period)
    }
  }

  claim if result is none {
    every limit: Limit {
      every period: Span {
        @minutes_used(at, limit, period) == other.minutes_used(at, limit, period)
      }
    }
  } by {
    same_usage_of(self, other, at, limit, Int.min_value() - 1, Int.max_value(), period)
  }

  changed =
    @stopped[at].differences(other.stopped[at]).union(@settling[at].differences(other.settling[at]))
  if changed.is_empty() {
    proof same_between(self, other, at, Int.min_value() - 1, Int.max_value())
    return none
  }

  // A window can be extended to a change from as far away as the trouble around it goes.
  troubled = changed.union(@stopped[at]).union(@settling[at])
  (first, last) = (changed.all[0], changed.all[changed.all.size - 1])
  opening = troubled.span_at(first.start) else panic("a changed minute is troubled")
  closing = troubled.span_at(last.start) else panic("a changed minute is troubled")
  proof same_between(self, other, at, Int.min_value() - 1, opening.start - 1)
  proof same_between(self, other, at, closing.end, Int.max_value())
  Span { start: opening.start - 1, end: closing.end + 1 }
}

// The rest says, a minute at a time, what the functions above are held to.

// This is what happens under these outages, and no others.
pub spec fn Forecast.follows(self, model: Model, outages: [Outage]) -> Bool {
  are_taken_down(model, outages, @taken_down) and @is_worked_out(model)
}

spec fn Forecast.is_worked_out(self, model: Model) -> Bool {
  stops.are_right(model, @taken_down, @stopped) and are_settling(model, @stopped, @settling)
}

spec fn are_tallies_of(stopped: [Spans], tallies: [List<Tally>]) -> Bool {
  opaque
  tallies.size == stopped.size and every at, of_node in tallies {
    every each in of_node { each.is_of(stopped[at]) }
  }
}

// The component is stopped in both or in neither, and likewise settling.
spec fn agree_at(a: Forecast, b: Forecast, at: Size, minute: Int) -> Bool {
  at < a.stopped.size
    and at < a.settling.size
    and at < b.stopped.size
    and at < b.settling.size
    and a.stopped[at].has(minute) == b.stopped[at].has(minute)
    and a.settling[at].has(minute) == b.settling[at].has(minute)
}

pub spec fn Forecast.is_splice(
  self,
  model: Model,
  outside: Forecast,
  stretch: Span,
  inside: Forecast,
) -> Bool {
  every at, node in model.nodes {
    every minute: Int {
      if node.kind is :critical_function {
        if stretch.start <= minute < stretch.end {
          agree_at(self, inside, at, minute)
        } else {
          agree_at(self, outside, at, minute)
        }
      }
    }
  }
}

spec fn are_taken_down(model: Model, outages: [Outage], taken_down: [Spans]) -> Bool {
  taken_down.size == model.nodes.size and every at, node in model.nodes {
    every minute: Int {
      taken_down[at].has(minute) == takes_down(outages, node.name, minute)
    }
  }
}

pub spec fn takes_down(outages: [Outage], name: Str, minute: Int) -> Bool {
  any outage in outages {
    outage.component == name and outage.span.start <= minute < outage.span.end
  }
}

spec fn are_settling(model: Model, stopped: [Spans], settling: [Spans]) -> Bool {
  settling.size == model.nodes.size and every at, node in model.nodes {
    every minute: Int {
      settling[at].has(minute)
        == any need in node.needs { is_settling(need, stopped, settling, minute) }
    }
  }
}

spec fn is_settling(need: Need, stopped: [Spans], settling: [Spans], minute: Int) -> Bool {
  stops.is_switching_over(need, stopped, minute)
    or stops.is_queue_in_use(need, stopped, minute)
    or any member in 0..settling.size { need.has_member(member) and settling[member].has(minute) }
}

// A component's downtime under a plan with this period.
pub spec fn Forecast.minutes_lost(self, at: Size, period: Span) -> Int {
  claim if at < @stopped.size and at < @settling.size {
    result >= @stopped[at].count_in(period.start, period.end)
  }

  if at >= @stopped.size or at >= @settling.size { return 0 }
  @stopped[at].count_in(
    window_start(@stopped[at], period),
    window_end(@stopped[at], @settling[at], period),
  )
}

pub spec fn Forecast.is_downtime(self, at: Size, period: Span, minute: Int) -> Bool {
  at < @stopped.size
    and at < @settling.size
    and @stopped[at].has(minute)
    and window_start(@stopped[at], period)
      <= minute
      < window_end(@stopped[at], @settling[at], period)
}

// What a plan with this period counts against one of a component's limits.
pub spec fn Forecast.minutes_used(self, at: Size, limit: Limit, period: Span) -> Int {
  per = limit.per else return @minutes_lost(at, period)
  if at >= @stopped.size or at >= @settling.size { return 0 }
  tally.most_stopped(
    @stopped[at],
    per,
    window_start(@stopped[at], period),
    window_end(@stopped[at], @settling[at], period),
  )
}

spec fn window_start(stopped: Spans, period: Span) -> Int {
  if stopped.has(period.start) { stopped.last_gap(period.start) + 1 } else { period.start }
}

spec fn window_end(stopped: Spans, settling: Spans, period: Span) -> Int {
  settled = settling.next_gap(period.end)
  if stopped.has(settled - 1) { stopped.next_gap(settled - 1) } else { settled }
}
