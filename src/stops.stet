// Works out when each component is stopped. Lists of Spans here have one for each of a Model's
// nodes.
part proofs/stops

import ./model { Model, Need, Node, Standby }
import ./queue
import ./spans { Spans }

// `taken_down` has the minutes of each component's own outages.
pub fn of_all(model: Model, taken_down: [Spans]) -> List<Spans> {
  require taken_down.size == model.nodes.size
  claim are_right(model, taken_down, result)

  var stopped = List<Spans>()
  for at, node in model.nodes { stopped.push(of_node(node, taken_down[at], stopped)) }

  stopped
}

pub fn of_node(node: Node, taken_down: Spans, stopped: [Spans]) -> Spans {
  claim is_right(node, taken_down, stopped, result)

  var stops = taken_down
  for need in node.needs { stops = stops.union(of_need(need, stopped).failed) }

  stops
}

pub data NeedOutcome {
  failed: Spans,  // It isn't met, and no queue covers for it.
  unmet: Spans,
  switching_over: Spans,
  queue_in_use: Spans,
}

pub fn of_need(need: Need, stopped: [Spans]) -> NeedOutcome {
  claim every minute: Int {
    if is_beyond_buffer(need, stopped, minute) { result.failed.has(minute) }
  }

  claim every minute: Int {
    if result.failed.has(minute) { is_short(need, stopped, minute) }
  }

  (unmet, switching_over) = cover(need, stopped)
  buffer = queue.run(unmet, need.buffer)
  NeedOutcome { failed: buffer.overflowing, unmet, switching_over, queue_in_use: buffer.in_use }
}

// Returns when too few members are serving, and when a standby is switching over. A standby is
// called on while those before it aren't enough, and starts its switchover again after any break.
fn cover(need: Need, stopped: [Spans]) -> (Spans, Spans) {
  claim every minute: Int {
    if is_uncovered(need, stopped, minute) { result.0.has(minute) }
  }

  claim every minute: Int {
    if result.0.has(minute) { is_short(need, stopped, minute) }
  }

  var absent = need.of.map(member => stopped[member])
  short = spans.in_more_than(absent.size - need.at_least, absent)
  prove every minute: Int { short.has(minute) == is_short(need, stopped, minute) }
  var unmet = short, switching_over = Spans.empty()
  for done, standby in need.standbys {
    invariant every minute: Int {
      if unmet.has(minute) { short.has(minute) }
    }

    invariant every minute: Int {
      if short.has(minute) {
        absent.size - absent.count(set => set.has(minute))
          <= running(need, stopped, minute)
            + need.standbys[..done].count(each => is_ready(each, need, stopped, minute))
      }
    }

    called = unmet.without(stopped[standby.node])
    serving = called.after_first(standby.switchover)
    prove every minute: Int {
      if serving.has(minute) { is_ready(standby, need, stopped, minute) }
    }

    switching_over = switching_over.union(called.without(serving))
    absent.push(short.without(serving))
    unmet = spans.in_more_than(absent.size - need.at_least, absent)
  }

  (unmet, switching_over)
}

// The rest says, a minute at a time, what the functions above are held to.

pub spec fn are_right(model: Model, taken_down: [Spans], stopped: [Spans]) -> Bool {
  taken_down.size == model.nodes.size
    and stopped.size == model.nodes.size
    and every at, node in model.nodes { is_right(node, taken_down[at], stopped[..at], stopped[at]) }
}

// A component is stopped whenever it's taken down or a need has gone uncovered for longer than its
// buffer. And it's never stopped unless it's taken down or a need is short.
pub spec fn is_right(node: Node, taken_down: Spans, stopped: [Spans], stops: Spans) -> Bool {
  every minute: Int {
    (if taken_down.has(minute) { stops.has(minute) })
      and (every need in node.needs {
        if is_beyond_buffer(need, stopped, minute) { stops.has(minute) }
      })
      and (if stops.has(minute) {
        taken_down.has(minute) or any need in node.needs { is_short(need, stopped, minute) }
      })
  }
}

pub spec fn is_stopped(stopped: [Spans], node: Int, minute: Int) -> Bool {
  0 <= node < stopped.size and stopped[node].has(minute)
}

pub spec fn running(need: Need, stopped: [Spans], minute: Int) -> Int {
  need.of.size - need.of.count(member => is_stopped(stopped, member, minute))
}

// Too few of the usual members are running.
pub spec fn is_short(need: Need, stopped: [Spans], minute: Int) -> Bool {
  running(need, stopped, minute) < need.at_least
}

// The standby has been running, and wanted, for the whole of its switchover.
pub spec fn is_ready(standby: Standby, need: Need, stopped: [Spans], minute: Int) -> Bool {
  every earlier in minute - standby.switchover..=minute {
    is_short(need, stopped, earlier) and not is_stopped(stopped, standby.node, earlier)
  }
}

pub spec fn is_uncovered(need: Need, stopped: [Spans], minute: Int) -> Bool {
  ready = need.standbys.count(standby => is_ready(standby, need, stopped, minute))
  running(need, stopped, minute) + ready < need.at_least
}

pub spec fn is_beyond_buffer(need: Need, stopped: [Spans], minute: Int) -> Bool {
  every earlier in minute - need.buffer..=minute { is_uncovered(need, stopped, earlier) }
}
