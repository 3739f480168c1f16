part of stops

// However its standbys are called on and whatever was in its queue, a need fails once it has had
// too few members for longer than its buffer. A standby counts only if it ran for its whole
// switchover.
pub proof fn uncovered_need_fails(need: Need, stopped: [Spans], minute: Int) {
  require every earlier in minute - need.buffer..=minute { is_uncovered(need, stopped, earlier) }
  claim has_failed(need, stopped, minute)

  prove every earlier in minute - need.buffer..=minute { is_unmet(need, stopped, earlier) } by {
    serving_are_ready(need, need.standbys.size, stopped, earlier)
  }

  queue.fills(at => is_unmet(need, stopped, at), need.buffer, minute - need.buffer, minute)
}

spec fn is_uncovered(need: Need, stopped: [Spans], minute: Int) -> Bool {
  ready = need.standbys.count(standby => is_ready(standby, need, stopped, minute))
  running(need, stopped, minute) + ready < need.at_least
}

// The standby has been running, and the usual members too few, for the whole of its switchover.
spec fn is_ready(standby: Standby, need: Need, stopped: [Spans], minute: Int) -> Bool {
  every earlier in minute - standby.switchover..=minute {
    is_short(need, stopped, earlier) and not is_stopped(stopped, standby.node, earlier)
  }
}

proof fn serving_are_ready(need: Need, standbys: Int, stopped: [Spans], minute: Int) {
  require 0 <= standbys <= need.standbys.size
  claim count_serving(need, standbys, stopped, minute)
    <= running(need, stopped, minute)
      + need.standbys[..standbys].count(each => is_ready(each, need, stopped, minute))

  if standbys > 0 { serving_are_ready(need, standbys - 1, stopped, minute) }
}

// These have the same stops of this need's members, from `start` to `end`.
pub spec fn agree_on(need: Need, a: [Spans], b: [Spans], start: Int, end: Int) -> Bool {
  every minute in start..=end {
    (every member in need.of {
      is_stopped(a, member, minute) == is_stopped(b, member, minute)
    })
      and (every standby in need.standbys {
        is_stopped(a, standby.node, minute) == is_stopped(b, standby.node, minute)
      })
  }
}

// No switchover reaches back past a minute in which the need wasn't short.
proof fn same_serving(need: Need, standbys: Int, a: [Spans], b: [Spans], start: Int, end: Int) {
  require standbys >= 0, agree_on(need, a, b, start, end), not is_short(need, a, start)
  decreases standbys
  claim every minute in start..=end {
    count_serving(need, standbys, a, minute) == count_serving(need, standbys, b, minute)
  }

  claim every turn in 0..standbys {
    every minute in start..=end {
      is_called(need, turn, a, minute) == is_called(need, turn, b, minute)
        and is_serving(need, turn, a, minute) == is_serving(need, turn, b, minute)
    }
  }

  if standbys > 0 {
    turn = standbys - 1
    same_serving(need, turn, a, b, start, end)
    prove every minute in start..=end {
      is_called(need, turn, a, minute) == is_called(need, turn, b, minute)
    }

    prove not is_called(need, turn, a, start)

    // A switchover that reaches back to `start` is broken there, in both.
    prove every minute in start..=end {
      is_serving(need, turn, a, minute) == is_serving(need, turn, b, minute)
    }
  }
}

// What happened before a minute in which a need was calm makes no difference after it.
pub proof fn same_outcome(need: Need, a: [Spans], b: [Spans], start: Int, end: Int) {
  require agree_on(need, a, b, start, end), not is_short(need, a, start)
  require backlog(need, a, start) == backlog(need, b, start)
  claim every minute in start..=end {
    has_failed(need, a, minute) == has_failed(need, b, minute)
      and is_queue_in_use(need, a, minute) == is_queue_in_use(need, b, minute)
      and is_switching_over(need, a, minute) == is_switching_over(need, b, minute)
  }

  same_serving(need, need.standbys.size, a, b, start, end)

  // The queues start level, and then gain and lose the same minutes.
  prove every minute in start..=end { backlog(need, a, minute) == backlog(need, b, minute) }
}

// Working out later nodes doesn't change an earlier one.
proof fn stays_right(node: Node, taken_down: Spans, before: [Spans], after: [Spans], stops: Spans) {
  require before.is_prefix_of(after), every need in node.needs { need.is_within(before.size) }
  require is_right(node, taken_down, before, stops)
  claim is_right(node, taken_down, after, stops)

  prove every need in node.needs {
    every minute: Int {
      has_failed(need, before, minute) == has_failed(need, after, minute)
    }
  } by {
    same_outcome(need, before, after, Int.min_value() - 1, Int.max_value())
  }
}
