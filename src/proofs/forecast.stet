// A forecast can leave out outages that are far enough away. This says how far that is.
part of forecast

// Nothing is down, and even the longest queue would be empty if every busy minute had filled it.
pub spec fn is_quiet(is_busy: fn(Int) -> Bool, capacity: Size, minute: Int) -> Bool {
  not is_busy(minute) and queue.backlog(is_busy, capacity, minute) == 0
}

// Every outage is in a busy minute, and no queue is longer than `capacity`.
pub spec fn is_bounded_by(
  model: Model,
  outages: [Outage],
  is_busy: fn(Int) -> Bool,
  capacity: Size,
) -> Bool {
  (every outage in outages {
    every minute in outage.span.start..outage.span.end { is_busy(minute) }
  })
    and every node in model.nodes {
      every need in node.needs { need.buffer <= capacity }
    }
}

// Nothing is stopped or settling.
pub spec fn Forecast.is_idle(self, minute: Int) -> Bool {
  (every stops_of_one in @stopped { not stops_of_one.has(minute) })
    and (every minutes in @settling { not minutes.has(minute) })
}

// It's idle, and every queue is empty.
pub spec fn Forecast.is_calm(self, model: Model, minute: Int) -> Bool {
  @is_idle(minute) and every node in model.nodes {
    every need in node.needs { stops.backlog(need, @stopped, minute) == 0 }
  }
}

pub proof fn calm_when_quiet(
  forecast: Forecast,
  model: Model,
  outages: [Outage],
  is_busy: fn(Int) -> Bool,
  capacity: Size,
  minute: Int,
) {
  require forecast.follows(model, outages), is_bounded_by(model, outages, is_busy, capacity)
  require is_quiet(is_busy, capacity, minute)
  claim forecast.is_calm(model, minute)

  stopped = forecast.stopped
  prove every node in model.nodes {
    every need in node.needs { stops.backlog(need, stopped, minute) == 0 }
  } by {
    prove every earlier in Int.min_value()..minute {
      if stops.is_unmet(need, stopped, earlier) { is_busy(earlier) }
    } by {
      if not is_busy(earlier) {
        nothing_stops_unprompted(forecast, model, outages, model.nodes.size, earlier)
      }
    }

    queue.less_backlog(
      at => stops.is_unmet(need, stopped, at),
      need.buffer,
      is_busy,
      capacity,
      minute,
    )
  }

  nothing_stops_unprompted(forecast, model, outages, model.nodes.size, minute)
  nothing_settles(forecast, model, outages, model.nodes.size, minute)
}

// Nothing is stopped in a minute that has no outage.
pub proof fn nothing_stops_unprompted(
  forecast: Forecast,
  model: Model,
  outages: [Outage],
  count: Int,
  minute: Int,
) {
  require forecast.follows(model, outages), 0 <= count <= model.nodes.size
  require every outage in outages { not (outage.span.start <= minute < outage.span.end) }
  decreases count
  claim every at in 0..count { not forecast.stopped[at].has(minute) }

  if count > 0 {
    nothing_stops_unprompted(forecast, model, outages, count - 1, minute)
    prove every need in model.nodes[count - 1].needs {
      not stops.is_short(need, forecast.stopped, minute)
    }
  }
}

proof fn nothing_settles(
  forecast: Forecast,
  model: Model,
  outages: [Outage],
  count: Int,
  minute: Int,
) {
  require forecast.follows(model, outages), 0 <= count <= model.nodes.size
  require every stops_of_one in forecast.stopped { not stops_of_one.has(minute) }
  require every node in model.nodes {
    every need in node.needs { stops.backlog(need, forecast.stopped, minute) == 0 }
  }

  decreases count
  claim every at in 0..count { not forecast.settling[at].has(minute) }

  if count > 0 {
    nothing_settles(forecast, model, outages, count - 1, minute)
    prove every need in model.nodes[count - 1].needs {
      not stops.is_short(need, forecast.stopped, minute)
    }
  }
}

// Two forecasts that are both calm at `start` agree from then on, for as long as their outages do.
pub spec fn start_alike(a: Forecast, b: Forecast, model: Model, start: Int, end: Int) -> Bool {
  a.is_worked_out(model)
    and b.is_worked_out(model)
    and a.is_calm(model, start)
    and b.is_calm(model, start)
    and every at in 0..model.nodes.size {
      every minute in start..=end { a.taken_down[at].has(minute) == b.taken_down[at].has(minute) }
    }
}

proof fn stay_alike(a: Forecast, b: Forecast, model: Model, count: Int, start: Int, end: Int) {
  require start_alike(a, b, model, start, end), 0 <= count <= model.nodes.size
  decreases count
  claim every at in 0..count {
    every minute in start..=end {
      a.stopped[at].has(minute) == b.stopped[at].has(minute)
        and a.settling[at].has(minute) == b.settling[at].has(minute)
    }
  }

  if count > 0 {
    stay_alike(a, b, model, count - 1, start, end)
    prove every need in model.nodes[count - 1].needs {
      every minute in start..=end {
        stops.has_failed(need, a.stopped, minute) == stops.has_failed(need, b.stopped, minute)
          and is_settling(need, a.stopped, a.settling, minute)
            == is_settling(need, b.stopped, b.settling, minute)
      }
    } by {
      stops.same_outcome(need, a.stopped, b.stopped, start, end)
    }
  }
}

// Every critical function fares the same in both, from `start` to `end`.
pub spec fn agree(a: Forecast, b: Forecast, model: Model, start: Int, end: Int) -> Bool {
  every at, node in model.nodes {
    every minute in start..=end {
      if node.kind is :critical_function { agree_at(a, b, at, minute) }
    }
  }
}

pub proof fn agree_from_calm(a: Forecast, b: Forecast, model: Model, start: Int, end: Int) {
  require start_alike(a, b, model, start, end)
  claim agree(a, b, model, start, end)

  stay_alike(a, b, model, model.nodes.size, start, end)
}

// A plan with this period counts the same against every limit in both.
pub spec fn count_alike(a: Forecast, b: Forecast, model: Model, period: Span) -> Bool {
  every at, node in model.nodes {
    every limit in node.limits {
      a.minutes_used(at, limit, period) == b.minutes_used(at, limit, period)
    }
  }
}

// No window reaches past an idle minute, and no stretch goes more than a budget's length further.
pub proof fn same_usage(
  a: Forecast,
  b: Forecast,
  model: Model,
  start: Int,
  end: Int,
  period: Span,
) {
  require agree(a, b, model, start - model.longest_budget(), end + model.longest_budget())
  require a.is_idle(start), a.is_idle(end), start < period.start, period.end <= end
  claim count_alike(a, b, model, period)

  prove every at, node in model.nodes {
    every limit in node.limits {
      a.minutes_used(at, limit, period) == b.minutes_used(at, limit, period)
    }
  } by {
    same_usage_of(a, b, at, limit, start, end, period)
  }
}

proof fn same_usage_of(
  a: Forecast,
  b: Forecast,
  at: Size,
  limit: Limit,
  start: Int,
  end: Int,
  period: Span,
) {
  spec per = limit.per else 0

  require are_alike(a, b, at, start, end), start < period.start, period.end <= end
  require every minute in start - per..=end + per {
    a.stopped[at].has(minute) == b.stopped[at].has(minute)
  }

  claim a.minutes_used(at, limit, period) == b.minutes_used(at, limit, period)

  same_window(a.stopped[at], a.settling[at], b.stopped[at], b.settling[at], start, end, period)
  first = window_start(a.stopped[at], period)
  tally.same_most(
    a.stopped[at],
    b.stopped[at],
    per,
    first,
    window_end(a.stopped[at], a.settling[at], period),
  )
}

// The component fares alike in both from `start` to `end`, and no window reaches past either.
spec fn are_alike(a: Forecast, b: Forecast, at: Size, start: Int, end: Int) -> Bool {
  at < a.stopped.size
    and at < a.settling.size
    and at < b.stopped.size
    and at < b.settling.size
    and not a.stopped[at].has(start)
    and not a.stopped[at].has(end)
    and not a.settling[at].has(end)
    and every minute in start..=end {
      a.stopped[at].has(minute) == b.stopped[at].has(minute)
        and a.settling[at].has(minute) == b.settling[at].has(minute)
    }
}

proof fn same_between(a: Forecast, b: Forecast, at: Size, start: Int, end: Int) {
  require are_alike(a, b, at, start, end)
  claim every period: Span {
    if start < period.start and period.end <= end {
      a.minutes_lost(at, period) == b.minutes_lost(at, period)
    }
  } by {
    same_window(a.stopped[at], a.settling[at], b.stopped[at], b.settling[at], start, end, period)
  }
}

proof fn same_window(
  stopped: Spans,
  settling: Spans,
  also_stopped: Spans,
  also_settling: Spans,
  start: Int,
  end: Int,
  period: Span,
) {
  require start < period.start, period.end <= end
  require not stopped.has(start), not stopped.has(end), not settling.has(end)
  require every minute in start..=end {
    stopped.has(minute) == also_stopped.has(minute)
      and settling.has(minute) == also_settling.has(minute)
  }

  spec first = window_start(stopped, period)
  spec last = window_end(stopped, settling, period)
  claim first == window_start(also_stopped, period),
    last == window_end(also_stopped, also_settling, period)
  claim start < first, last <= end
  claim stopped.count_in(first, last) == also_stopped.count_in(first, last)
}
