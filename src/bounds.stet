// What can be said of a need when its members' stops are only known to lie between two bounds, as
// when it isn't known just when a failure begins.
import ./model { Need }
import ./queue
import ./spans { Spans }

// A set of minutes that has all of `surely`, and none outside `possibly`.
pub data Bounds { surely: Spans, possibly: Spans }

pub fn Bounds.exactly(minutes: Spans) -> Bounds { Bounds { surely: minutes, possibly: minutes } }

pub fn Bounds.union(self, other: Bounds) -> Bounds {
  Bounds { surely: @surely.union(other.surely), possibly: @possibly.union(other.possibly) }
}

fn Bounds.without(self, other: Bounds) -> Bounds {
  Bounds { surely: @surely.without(other.possibly), possibly: @possibly.without(other.surely) }
}

// `f` mustn't lose a minute when it's given more.
fn Bounds.map(self, f: fn(Spans) -> Spans) -> Bounds {
  Bounds { surely: f(@surely), possibly: f(@possibly) }
}

// Bounds the minutes in which `stops.of_need` has it fail. It's exact if the members' bounds are.
pub fn failed(need: Need, stopped: [Bounds]) -> Bounds {
  var absent = need.of.map(member => stopped[member])
  short = too_few(need, absent)
  var unmet = short
  for standby in need.standbys {
    // With no switchover it's as good as a usual member, so it needn't be known when it's called
    // on.
    if standby.switchover == 0 {
      absent.push(stopped[standby.node])
    } else {
      called = unmet.without(stopped[standby.node])
      absent.push(short.without(called.map(minutes => minutes.after_first(standby.switchover))))
    }

    unmet = too_few(need, absent)
  }

  unmet.map(minutes => queue.run(minutes, need.buffer).overflowing)
}

fn too_few(need: Need, absent: [Bounds]) -> Bounds {
  spare = absent.size - need.at_least
  Bounds {
    surely: spans.in_more_than(spare, absent.map(each => each.surely)),
    possibly: spans.in_more_than(spare, absent.map(each => each.possibly)),
  }
}
