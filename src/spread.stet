// The part of a model through which one further failure spreads to one component, its target. It
// says what the failure could do to the target, for a whole range of starting minutes at once.
import ./bounds { Bounds }
import ./forecast { Forecast }
import ./model { Model, Need, Standby }
import ./spans { Span, Spans }
import ./stops

// A component, with those of its needs that the failure reaches. It's `down` whatever they do.
data Part { down: Spans, needs: List<Need> }

pub type Spread {
  parts: List<Part>,  // Each comes after those that it needs, and the target is last.
  failing: Size,
  fails_until: Int,
  settles_in: Int,  // When nothing has gone down or come back for this long, nothing is changing.
  stopped: Spans,   // When the target is stopped without the failure,
  running: Spans,   // and when it isn't. Minutes that are in neither are ignored.
}

// `affected` has the failing component, and then all before `target` that it can change, in order.
pub fn Spread.new(
  model: Model,
  forecast: Forecast,
  period: Span,
  affected: Set<Size>,
  target: Size,
) -> Spread {
  on_the_way = affected.keys()
  var involved = Set.of([target])
  for at in reverse on_the_way[1..] + [target] {
    if not involved.has(at) { continue }
    for need in model.nodes[at].needs {
      if need.has_any(affected) { involved.extend(need.members()) }
    }
  }

  order = involved.keys().sorted()
  parts = order.map(at => {
    if at != target and (at == on_the_way[0] or not affected.has(at)) {
      return Part { down: forecast.stopped[at], needs: [] }
    }

    var part = Part { down: forecast.taken_down[at], needs: [] }
    for need in model.nodes[at].needs {
      if need.has_any(affected) {
        part.needs.push(renumbered(need, order))
      } else {
        part.down = part.down.union(stops.of_need(need, forecast.stopped).failed)
      }
    }

    part
  })

  // A backlog that the failure leaves can stop the target after the period too.
  watched = Span { start: period.start, end: Int.max_value() }
  Spread {
    failing: place(on_the_way[0], order),
    fails_until: period.end,
    settles_in: settling_time(parts),
    parts,
    stopped: forecast.stopped[target].within(watched),
    running: Spans.of(watched).without(forecast.stopped[target]),
  }
}

fn place(at: Size, order: [Size]) -> Size { order.partition_point(each => each < at) }

fn renumbered(need: Need, order: [Size]) -> Need {
  Need {
    ..need,
    of: need.of.map(member => place(member, order)),
    standbys: need.standbys.map(standby => Standby { ..standby, node: place(standby.node, order) }),
  }
}

// After its members have settled, a need's standbys settle one by one, and then its queue does.
fn settling_time(parts: [Part]) -> Int {
  var times = List<Int>()
  for part in parts {
    var longest = 0
    for need in part.needs {
      own = need.standbys.sum(standby => standby.switchover) + need.buffer
      for member in need.members() { longest = max(longest, times[member] + own) }
    }

    times.push(longest)
  }

  times[times.size - 1]
}

pub fn Spread.has_delay(self) -> Bool {
  @parts.any(part => part.needs.any(need => need.has_delay()))
}

// No failure that begins in `starts` stops the target for more further minutes than this.
pub fn Spread.most_added(self, starts: Span) -> Int {
  @outcome(starts).possibly.intersection(@running).size()
}

// A failure can also take a stop away, by having a standby ready, and that can be felt further on.
pub fn Spread.may_change(self, starts: Span) -> Bool {
  outcome = @outcome(starts)
  not (outcome.possibly.intersection(@running).is_empty()
    and @stopped.without(outcome.surely).is_empty())
}

fn Spread.outcome(self, starts: Span) -> Bounds {
  failure = Bounds {
    surely: Spans.of(Span { start: starts.end - 1, end: @fails_until }),
    possibly: Spans.of(Span { start: starts.start, end: @fails_until }),
  }

  var stopped = List<Bounds>()
  for at, part in @parts {
    var stops = Bounds.exactly(part.down)
    if at == @failing { stops = stops.union(failure) }
    for need in part.needs { stops = stops.union(bounds.failed(need, stopped)) }

    stopped.push(stops)
  }

  stopped[stopped.size - 1]
}

// The minutes that are close to something going down or coming back. A failure that begins in any
// other does just what it would have done a minute sooner, and then has a minute less to do it in.
pub fn Spread.eventful(self) -> Spans {
  var events: List<Int> = [@fails_until]
  for part in @parts {
    for span in part.down.all { events.extend([span.start, span.end]) }
  }

  Spans.of_all(events.map(at => Span { start: at - @settles_in, end: at + @settles_in + 1 }))
}

// The same, cut down to one eventful stretch. All has settled before it, and once all has settled
// after it, a failure that began in it does just what one from the start of the period would.
pub fn Spread.around(self, stretch: Span) -> Spread {
  watched = Span { start: stretch.start, end: stretch.end + @settles_in }
  kept = Span { ..watched, start: stretch.start - @settles_in }
  Spread {
    parts: @parts.map(part => Part { down: part.down.within(kept), needs: part.needs }),
    failing: @failing,
    fails_until: @fails_until,
    settles_in: @settles_in,
    stopped: @stopped.within(watched),
    running: @running.within(watched),
  }
}
