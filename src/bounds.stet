// What can be said of a need when its members' stops are only known to lie between two bounds, as
// when it isn't known just when a failure begins.
import ./model { Need }
import ./queue
import ./spans { Span, Spans }

// A set of minutes that has all of `surely`, and none outside `possibly`.
pub data Bounds { surely: Spans, possibly: Spans }

pub fn Bounds.exactly(minutes: Spans) -> Bounds { Bounds { surely: minutes, possibly: minutes } }

pub fn Bounds.union(self, other: Bounds) -> Bounds {
  Bounds { surely: @surely.union(other.surely), possibly: @possibly.union(other.possibly) }
}

pub fn Bounds.is_exactly(self, minutes: Spans) -> Bool {
  @surely == minutes and @possibly == minutes
}

pub fn Bounds.within(self, window: Span) -> Bounds { @map(minutes => minutes.within(window)) }

pub fn Bounds.without(self, other: Bounds) -> Bounds {
  Bounds { surely: @surely.without(other.possibly), possibly: @possibly.without(other.surely) }
}

// `f` mustn't lose a minute when it's given more.
fn Bounds.map(self, f: fn(Spans) -> Spans) -> Bounds {
  Bounds { surely: f(@surely), possibly: f(@possibly) }
}

// Bounds the minutes in which `stops.of_need` has it unmet. It's exact if the members' bounds are.
pub fn unmet(need: Need, stopped: fn(Size) -> Bounds) -> Bounds {
  var absent = need.of.map(member => stopped(member))
  short = too_few(need, absent)
  var lacking = short
  for standby in need.standbys {
    // With no switchover it's as good as a usual member, so it needn't be known when it's called
    // on.
    if standby.switchover == 0 {
      absent.push(stopped(standby.node))
    } else {
      called = lacking.without(stopped(standby.node))
      absent.push(short.without(called.map(minutes => minutes.after_first(standby.switchover))))
    }

    lacking = too_few(need, absent)
  }

  lacking
}

// When a queue overflows, if these are its unmet minutes.
pub fn Bounds.overflowing(self, capacity: Size) -> Bounds {
  @map(minutes => queue.run(minutes, capacity).overflowing)
}

fn too_few(need: Need, absent: [Bounds]) -> Bounds {
  spare = absent.size - need.at_least
  Bounds {
    surely: spans.in_more_than(spare, absent.map(each => each.surely)),
    possibly: spans.in_more_than(spare, absent.map(each => each.possibly)),
  }
}
