// What can be said of a need when its members' stops are only known to lie between two bounds, as
// when it isn't known just when a failure begins. failures.stet has the overview.
import ./model { Need }
import ./queue
import ./spans { Span, Spans }

// A set of minutes that has all of `surely`, and none outside `possibly`.
pub data Bounds { surely: Spans, possibly: Spans }

pub fn Bounds.exactly(minutes: Spans) -> Bounds { Bounds { surely: minutes, possibly: minutes } }

pub fn Bounds.union(self, other: Bounds) -> Bounds {
  Bounds { surely: @surely.union(other.surely), possibly: @possibly.union(other.possibly) }
}

pub fn Bounds.is_exactly(self, minutes: Spans) -> Bool {
  @surely == minutes and @possibly == minutes
}

pub fn Bounds.within(self, window: Span) -> Bounds { @map(minutes => minutes.within(window)) }

fn Bounds.without(self, other: Bounds) -> Bounds {
  Bounds { surely: @surely.without(other.possibly), possibly: @possibly.without(other.surely) }
}

// `f` mustn't lose a minute when it's given more.
fn Bounds.map(self, f: fn(Spans) -> Spans) -> Bounds {
  Bounds { surely: f(@surely), possibly: f(@possibly) }
}

// Bounds the minutes in which `stops.of_need` has it unmet. It's exact if the members' bounds are.
pub fn unmet(need: Need, stopped: fn(Size) -> Bounds) -> Bounds {
  if need.of.size == 1 and need.standbys.is_empty() { return stopped(need.of[0]) }

  var absent = need.of.map(member => stopped(member))
  short = too_few(need, absent)
  var lacking = short
  for standby in need.standbys {
    // With no switchover it's as good as a usual member, so it needn't be known when it's called
    // on.
    if standby.switchover == 0 {
      absent.push(stopped(standby.node))
    } else {
      called = lacking.without(stopped(standby.node))
      absent.push(short.without(called.map(minutes => minutes.after_first(standby.switchover))))
    }

    lacking = too_few(need, absent)
  }

  lacking
}

// When a queue overflows, if these are its unmet minutes.
pub fn Bounds.overflowing(self, capacity: Size) -> Bounds {
  @map(minutes => queue.run(minutes, capacity).overflowing)
}

// The minutes in which a queue could overflow if any `extra` more were unmet. Each of those adds a
// minute of backlog, or two if the queue would have worked one off in it.
pub fn could_overflow(unmet: Spans, capacity: Size, extra: Size) -> Spans {
  // The extra minutes could overflow it by themselves, at any time.
  if extra > capacity {
    return Spans.of(Span { start: Int.min_value(), end: Int.max_value() })
  }

  // `empty_at` is when the backlog so far would be worked off with no extra minutes.
  var at_risk = List<Span>(), empty_at = Int.min_value()
  for span in unmet.all {
    // Nothing is worked off in an extra minute, which puts off emptying by up to `extra`. Whether
    // or not any of that backlog is then left, the extra minutes' own may be waiting too.
    most_waiting = max(empty_at + extra, span.start) - span.start + extra
    full_at = span.start + max(capacity - most_waiting, 0)
    if full_at < span.end {
      // After the span, it could work off `extra` minutes, and be refilled in as many again.
      at_risk.push(Span { start: full_at, end: span.end + 2 * extra })
    }

    // As in `queue.run`, the span adds its length to what's waiting, up to the capacity, and each
    // minute of that takes a minute to work off.
    waiting = max(empty_at, span.start) - span.start
    empty_at = span.end + min(waiting + span.end - span.start, capacity)
  }

  Spans.of_all(at_risk)
}

fn too_few(need: Need, absent: [Bounds]) -> Bounds {
  spare = absent.size - need.at_least
  Bounds {
    surely: spans.in_more_than(spare, absent.map(each => each.surely)),
    possibly: spans.in_more_than(spare, absent.map(each => each.possibly)),
  }
}
