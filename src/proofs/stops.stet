part of stops

// Two backups that share a failed dependency both count as failed. If every member and standby of a
// need relies on one stopped component, whatever has that need stops too, unless it has a buffer.
pub proof fn shared_failure_stops(
  model: Model,
  taken_down: [Spans],
  stopped: [Spans],
  at: Size,
  need: Need,
  common: Size,
  minute: Int,
) {
  require are_right(model, taken_down, stopped), is_stopped(stopped, common, minute)
  require at < model.nodes.size and model.nodes[at].needs.has(need) and need.buffer == 0
  require every member in need.of {
    common < member < at and relies_on(model.nodes[member], common)
  }

  require every standby in need.standbys {
    common < standby.node < at and relies_on(model.nodes[standby.node], common)
  }

  claim is_stopped(stopped, at, minute)

  prove every other in common + 1..at {
    if relies_on(model.nodes[other], common) { is_stopped(stopped[..at], other, minute) }
  }

  lost_need_stops(model.nodes[at], taken_down[at], stopped[..at], stopped[at], need, minute)
}

spec fn relies_on(node: Node, other: Size) -> Bool {
  any need in node.needs {
    need.of == [other] and need.standbys.is_empty() and need.buffer == 0
  }
}

proof fn lost_need_stops(
  node: Node,
  taken_down: Spans,
  stopped: [Spans],
  stops: Spans,
  need: Need,
  minute: Int,
) {
  require is_right(node, taken_down, stopped, stops), node.needs.has(need), need.buffer == 0
  require every member in need.of { is_stopped(stopped, member, minute) }
  require every standby in need.standbys { is_stopped(stopped, standby.node, minute) }
  claim stops.has(minute)
}
