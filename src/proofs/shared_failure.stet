part of stops

// Backups that share a failed dependency all count as failed, however far down it is. What can't
// last `grace` minutes without the `failed` components is stopped once they've been down longer.
pub proof fn shared_failure_stops(
  model: Model,
  taken_down: [Spans],
  stopped: [Spans],
  failed: [Size],
  at: Size,
  depth: Int,
  grace: Int,
  minute: Int,
) {
  require are_right(model, taken_down, stopped)
  require grace >= 0, relies_on(model, at, failed, depth, grace)
  require every common in failed {
    every earlier in minute - grace..=minute { is_stopped(stopped, common, earlier) }
  }

  decreases depth
  claim is_stopped(stopped, at, minute)

  if failed.has(at) { return }
  prove every need in model.nodes[at].needs {
    left = grace - need.buffer
    if left >= 0
        and need.of.count(member => not relies_on(model, member, failed, depth - 1, left))
            + need.standbys.count(each => not relies_on(model, each.node, failed, depth - 1, left))
          < need.at_least {
      has_failed(need, stopped, minute)
    }
  } by {
    lasts = grace - need.buffer
    prove every earlier in minute - need.buffer..=minute {
      is_uncovered(need, stopped, earlier)
    } by {
      prove every member: Size {
        if relies_on(model, member, failed, depth - 1, lasts) {
          is_stopped(stopped, member, earlier)
        }
      } by {
        shared_failure_stops(model, taken_down, stopped, failed, member, depth - 1, lasts, earlier)
      }
    }

    uncovered_need_fails(need, stopped, minute)
  }
}

// It's one of the `failed` components, or has a need whose queue fills within `grace` minutes, and
// too few of whose members and standbys can do without them. This looks `depth` steps down.
pub spec fn relies_on(model: Model, at: Size, failed: [Size], depth: Int, grace: Int) -> Bool {
  decreases depth

  if failed.has(at) { return true }
  if depth <= 0 or at >= model.nodes.size { return false }
  any need in model.nodes[at].needs {
    left = grace - need.buffer
    left >= 0
      and need.of.count(member => not relies_on(model, member, failed, depth - 1, left))
          + need.standbys.count(each => not relies_on(model, each.node, failed, depth - 1, left))
        < need.at_least
  }
}

// The two usual cases, with no queue. A need is lost if all of its members and standbys rely on
// what has failed. So is one such as {"of": ["host-1", "storage"]}, if any one of its members does.
pub proof fn reliance_spreads(model: Model, at: Size, need: Need, failed: [Size], depth: Size) {
  require at < model.nodes.size and model.nodes[at].needs.has(need) and need.buffer == 0
  require every standby in need.standbys { relies_on(model, standby.node, failed, depth, 0) }
  require (every member in need.of { relies_on(model, member, failed, depth, 0) })
    or (need.at_least == need.of.size
      and any member in need.of { relies_on(model, member, failed, depth, 0) })
  claim relies_on(model, at, failed, depth + 1, 0)
}
