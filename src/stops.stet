// Works out when each component is stopped. Lists of Spans here have one for each of a Model's
// nodes.
part proofs/stops, proofs/shared_failure

import ./model { Model, Need, Node, Standby }
import ./queue
import ./spans { Spans }

// `taken_down` has the minutes of each component's own outages.
pub fn of_all(model: Model, taken_down: [Spans]) -> List<Spans> {
  require taken_down.size == model.nodes.size
  claim are_right(model, taken_down, result)

  var stopped = List<Spans>()
  for at, node in model.nodes {
    // Each node needs only those before it, which are already right.
    invariant every i in 0..at { is_right(model.nodes[i], taken_down[i], stopped, stopped[i]) }

    spec before = stopped
    stopped.push(of_node(node, taken_down[at], stopped))
    prove every i in 0..=at { is_right(model.nodes[i], taken_down[i], stopped, stopped[i]) } by {
      stays_right(model.nodes[i], taken_down[i], before, stopped, stopped[i])
    }
  }

  stopped
}

pub fn of_node(node: Node, taken_down: Spans, stopped: [Spans]) -> Spans {
  claim is_right(node, taken_down, stopped, result)

  var stops = taken_down
  for need in node.needs { stops = stops.union(of_need(need, stopped).failed) }

  stops
}

pub data NeedOutcome {
  failed: Spans,  // It isn't met, and no queue covers for it.
  unmet: Spans,
  switching_over: Spans,
  queue_in_use: Spans,
}

pub fn of_need(need: Need, stopped: [Spans]) -> NeedOutcome {
  claim every minute: Int {
    result.failed.has(minute) == has_failed(need, stopped, minute)
  }

  claim every minute: Int { result.unmet.has(minute) == is_unmet(need, stopped, minute) }
  claim every minute: Int {
    result.switching_over.has(minute) == is_switching_over(need, stopped, minute)
  }

  claim every minute: Int {
    result.queue_in_use.has(minute) == is_queue_in_use(need, stopped, minute)
  }

  // It never fails while enough of its usual members are running.
  claim every minute: Int {
    if result.failed.has(minute) { is_short(need, stopped, minute) }
  }

  (unmet, switching_over) = cover(need, stopped)
  buffer = queue.run(unmet, need.buffer)

  // The queue is given just the unmet minutes, so it has the backlog that the rule says.
  prove every minute: Int {
    queue.backlog(at => unmet.has(at), need.buffer, minute) == backlog(need, stopped, minute)
  }

  NeedOutcome { failed: buffer.overflowing, unmet, switching_over, queue_in_use: buffer.in_use }
}

// Returns when too few members are serving, and when a standby is switching over. A standby is
// called on while those before it aren't enough, and starts its switchover again after any break.
fn cover(need: Need, stopped: [Spans]) -> (Spans, Spans) {
  claim every minute: Int { result.0.has(minute) == is_unmet(need, stopped, minute) }
  claim every minute: Int {
    result.1.has(minute) == is_switching_over(need, stopped, minute)
  }

  var absent = need.of.map(member => stopped[member])
  short = spans.in_more_than(absent.size - need.at_least, absent)
  var unmet = short, switching_over = Spans.empty()
  for turn, standby in need.standbys {
    invariant every minute: Int {
      unmet.has(minute) == (count_serving(need, turn, stopped, minute) < need.at_least)
    }

    invariant every minute: Int {
      present = absent.size - absent.count(set => set.has(minute))
      if short.has(minute) {
        present == count_serving(need, turn, stopped, minute)
      } else {
        present >= need.at_least
      }
    }

    called = unmet.without(stopped[standby.node])
    prove every minute: Int { called.has(minute) == is_called(need, turn, stopped, minute) }
    serving = called.after_first(standby.switchover)
    prove every minute: Int {
      serving.has(minute) == is_serving(need, turn, stopped, minute)
    }

    switching_over = switching_over.union(called.without(serving))
    absent.push(short.without(serving))
    unmet = spans.in_more_than(absent.size - need.at_least, absent)
  }

  (unmet, switching_over)
}

// The rest says, a minute at a time, what the functions above are held to.

pub spec fn are_right(model: Model, taken_down: [Spans], stopped: [Spans]) -> Bool {
  taken_down.size == model.nodes.size
    and stopped.size == model.nodes.size
    and every at, node in model.nodes { is_right(node, taken_down[at], stopped, stopped[at]) }
}

// A component is stopped just when it's taken down or one of its needs has failed.
pub spec fn is_right(node: Node, taken_down: Spans, stopped: [Spans], stops: Spans) -> Bool {
  every minute: Int {
    stops.has(minute)
      == (taken_down.has(minute) or any need in node.needs { has_failed(need, stopped, minute) })
  }
}

pub spec fn is_stopped(stopped: [Spans], node: Int, minute: Int) -> Bool {
  0 <= node < stopped.size and stopped[node].has(minute)
}

pub spec fn running(need: Need, stopped: [Spans], minute: Int) -> Int {
  need.of.size - need.of.count(member => is_stopped(stopped, member, minute))
}

// Too few of the usual members are running.
pub spec fn is_short(need: Need, stopped: [Spans], minute: Int) -> Bool {
  running(need, stopped, minute) < need.at_least
}

// How many are serving, of the usual members and the first few standbys.
pub spec fn count_serving(need: Need, standbys: Int, stopped: [Spans], minute: Int) -> Int {
  decreases (standbys, 0)
  claim result >= running(need, stopped, minute)

  if standbys <= 0 { return running(need, stopped, minute) }
  count_serving(need, standbys - 1, stopped, minute)
    + Int(is_serving(need, standbys - 1, stopped, minute))
}

// The standby whose turn this is is running, and all those before it aren't enough.
pub spec fn is_called(need: Need, turn: Int, stopped: [Spans], minute: Int) -> Bool {
  decreases (turn, 1)

  0 <= turn < need.standbys.size
    and not is_stopped(stopped, need.standbys[turn].node, minute)
    and count_serving(need, turn, stopped, minute) < need.at_least
}

// It has been called on for the whole of its switchover.
pub spec fn is_serving(need: Need, turn: Int, stopped: [Spans], minute: Int) -> Bool {
  decreases (turn, 2)

  0 <= turn < need.standbys.size
    and every earlier in minute - need.standbys[turn].switchover..=minute {
      is_called(need, turn, stopped, earlier)
    }
}

pub spec fn is_switching_over(need: Need, stopped: [Spans], minute: Int) -> Bool {
  any turn in 0..need.standbys.size {
    is_called(need, turn, stopped, minute) and not is_serving(need, turn, stopped, minute)
  }
}

pub spec fn is_unmet(need: Need, stopped: [Spans], minute: Int) -> Bool {
  count_serving(need, need.standbys.size, stopped, minute) < need.at_least
}

pub spec fn backlog(need: Need, stopped: [Spans], minute: Int) -> Int {
  queue.backlog(at => is_unmet(need, stopped, at), need.buffer, minute)
}

pub spec fn is_queue_in_use(need: Need, stopped: [Spans], minute: Int) -> Bool {
  queue.is_in_use(at => is_unmet(need, stopped, at), need.buffer, minute)
}

pub spec fn has_failed(need: Need, stopped: [Spans], minute: Int) -> Bool {
  queue.overflows(at => is_unmet(need, stopped, at), need.buffer, minute)
}
