// The part of a model through which one further failure spreads. It says what the failure could do
// to each component, for a whole range of starting minutes at once. failures.stet has the overview.
//
// The failure changes nothing before it begins, so each need carries on from the state that the
// forecast has it in. The work then depends on the minutes that are watched, and not on the period.
import ./bounds { Bounds }
import ./forecast { Forecast }
import ./model { Model, Need }
import ./spans { Span, Spans }
import ./stops { NeedOutcome }

// What happens with no further failure.
pub data Baseline {
  model: read Model,
  forecast: read Forecast,
  period: Span,
  need_outcomes: List<List<NeedOutcome>>,  // for each node's needs
}

pub fn Baseline.new(model: Model, forecast: Forecast, period: Span) -> Baseline {
  outcomes = model.nodes.map(node => node.needs.map(need => stops.of_need(need, forecast.stopped)))
  Baseline { model, forecast, period, need_outcomes: outcomes }
}

// A failing component, and the others that its failure could spread to, in the model's order.
pub data Reach { failing: Size, affected: List<Size> }

// A component, with the positions of those of its needs that the failure may change.
data Part { node: Size, needs: List<Size> }

pub type Spread {
  failing: Size,
  parts: List<Part>,        // Each comes after those that it needs.
  pub readonly until: Int,  // Nothing from this minute on is watched.
}

pub fn Spread.new(model: Model, reach: Reach) -> Spread {
  reached = Set.of([reach.failing] + reach.affected)
  parts = reach.affected.map(node => {
    var needs = List<Size>()
    for i, need in model.nodes[node].needs {
      if need.has_any(reached) { needs.push(i) }
    }

    Part { node, needs }
  })

  // A backlog that the failure leaves can stop something after the period too.
  Spread { failing: reach.failing, parts, until: Int.max_value() }
}

pub fn Spread.has_delay(self, model: Model) -> Bool {
  @parts.any(part => part.needs.any(i => model.nodes[part.node].needs[i].delay() > 0))
}

// What the failure may do to a component or to a need, whichever of the starts it has.
data Effect {
  stopped: Bounds,
  lasting: Lasting?,
  settles_in: Int,  // When nothing has gone down or come back for this long, nothing is changing.
  steady_for: Int,  // Nothing else that bears on it goes down or comes back this close to a start.
}

// A switchover could be anywhere in a long range of starts, so it looks like one long stop, which
// would overflow any queue. These bounds leave it out: they hold from `lag` minutes after the
// start.
data Lasting { stopped: Bounds, lag: Size }

fn Effect.after_lag(self) -> read Bounds {
  if @lasting is some(lasting) { lasting.stopped } else { @stopped }
}

// What the failure may do to every component, given a range of starts.
pub type Impact {
  changed: Spread,  // It leaves out what none of the starts changes.
  effects: Map<Size, Effect>,
}

// The failure begins in one of the `starts`, so the component is surely down from the last of them,
// and possibly from the first.
pub fn Spread.impact(self, baseline: Baseline, starts: Span) -> Impact {
  watched = Span { start: starts.start, end: @until }
  (stopped, fails_until) = (baseline.forecast.stopped[@failing], baseline.period.end)
  surely = stopped.within(watched).union(Spans.of(Span { start: starts.end - 1, end: fails_until }))
  possibly = surely.union(Spans.of(Span { start: starts.start, end: fails_until }))

  var effects = Map<Size, Effect>(), parts = List<Part>()
  effects[@failing] = Effect {
    stopped: Bounds { surely, possibly }.within(watched),
    lasting: Lasting { stopped: Bounds.exactly(possibly.within(watched)), lag: 0 },
    settles_in: 0,
    steady_for: min(steady_for(stopped, starts), fails_until - starts.end),
  }

  for part in @parts {
    (changed, effect) = effect_on(part, baseline, effects, starts, watched) else continue
    parts.push(changed)
    effects[part.node] = effect
  }

  Impact { changed: Spread { failing: @failing, parts, until: @until }, effects }
}

// Returns none if the component fares just as it would have. Otherwise it's given with only the
// needs that don't.
fn effect_on(
  part: Part,
  baseline: Baseline,
  effects: Map<Size, Effect>,
  starts: Span,
  watched: Span,
) -> (Part, Effect)? {
  (forecast, outcomes) = (baseline.forecast, baseline.need_outcomes[part.node])
  var needs = List<Size>(), total = Effect.of_fixed(forecast.taken_down[part.node], starts, watched)
  for i in part.needs {
    need = baseline.model.nodes[part.node].needs[i]
    if not need.members().any(member => effects.has(member)) { continue }

    var effect = effect_on_need(need, forecast.stopped, effects, starts, watched)
    if need.buffer > 0 { effect.add_queue(need.buffer, outcomes[i], watched) }
    if effect.stopped.is_exactly(outcomes[i].failed.within(watched)) { continue }
    needs.push(i)
    total = total.union(effect)
  }

  if needs.is_empty() { return none }

  for i, outcome in outcomes {
    if not needs.has(i) {
      total = total.union(Effect.of_fixed(outcome.failed, starts, watched))
    }
  }

  if total.stopped.is_exactly(forecast.stopped[part.node].within(watched)) { return none }
  (Part { node: part.node, needs }, total)
}

// The effect on when a need is unmet, which is when it fails unless it has a queue.
fn effect_on_need(
  need: Need,
  stopped: [Spans],
  effects: Map<Size, Effect>,
  starts: Span,
  watched: Span,
) -> Effect {
  recent = Span { ..watched, start: watched.start - need.delay() }
  unmet = bounds.unmet(need, member => {
    usual = stopped[member].within(recent)
    effect = effects.get(member) else return Bounds.exactly(usual)
    effect.stopped.union(Bounds.exactly(usual.without(Spans.of(watched))))
  })

  var settles_in = 0, steady = Int.max_value()
  for member in need.members() {
    effect = effects.get(member)
    settles_in = max(settles_in, effect?.settles_in else 0)
    steady = min(steady, effect?.steady_for else steady_for(stopped[member], starts))
  }

  Effect {
    stopped: unmet.within(watched),
    lasting: lasting_unmet(need, stopped, effects, starts, watched),
    settles_in: settles_in + need.delay(),
    steady_for: steady,
  }
}

fn lasting_unmet(
  need: Need,
  stopped: [Spans],
  effects: Map<Size, Effect>,
  starts: Span,
  watched: Span,
) -> Lasting? {
  decreases need.standbys.size

  // If the earlier standbys are always enough once they've taken over, the last adds no lag.
  if need.standbys.size > 1 {
    fewer = Need { ..need, standbys: copy need.standbys[..need.standbys.size - 1] }

    // allow(deep-input): A need has at most 10 standbys.
    if lasting_unmet(fewer, stopped, effects, starts, watched) is some(lasting)
        and lasting.stopped.possibly.is_empty() {
      return lasting
    }
  }

  lags = need.members().filter_map(member => effects.get(member)?.lasting?.lag)
  lag = (try lags.max()) + need.delay()
  if lag >= starts.end - starts.start { return none }  // So short a range has little to gain.

  unmet = bounds.unmet(need, member => {
    effect = effects.get(member) else return Bounds.exactly(stopped[member].within(watched))
    effect.after_lag()
  })

  Lasting { stopped: unmet.within(Span { start: starts.start + lag, end: Int.max_value() }), lag }
}

// Turns the effect on when a need is unmet into that on when its queue overflows.
fn Effect.add_queue(edit self, capacity: Size, usual: NeedOutcome, watched: Span) {
  waiting = backlog_at(watched.start, usual)
  var failed = @stopped.union(Bounds.exactly(waiting)).overflowing(capacity)
  if edit @lasting is some(lasting) {
    // But for `lag` minutes, it's unmet only as it was before the failure, or as it is after.
    after = lasting.stopped.possibly
    mostly = usual.unmet.within(watched).union(after).intersection(@stopped.possibly)
    at_risk = bounds.could_overflow(waiting.union(mostly), capacity, lasting.lag)
    failed.possibly = failed.possibly.intersection(at_risk)
    lasting.stopped = Bounds {
      surely: failed.surely,
      possibly: failed.possibly.intersection(after),
    }
  }

  @stopped = failed
  @settles_in += capacity
}

// A queue's backlog as this minute begins, as the unbroken unmet time that would have left it.
fn backlog_at(minute: Int, outcome: NeedOutcome) -> Spans {
  in_use = outcome.queue_in_use.span_at(minute - 1) else return Spans.empty()
  since = Span { start: in_use.start, end: minute }
  unmet = outcome.unmet.minutes_in(since)
  (gained, worked_off) = (unmet - outcome.failed.minutes_in(since), minute - since.start - unmet)
  if gained == worked_off { return Spans.empty() }
  Spans.of(Span { start: minute - (gained - worked_off), end: minute })
}

// How far it is from the starts to where one of these stretches begins or ends. It's 0 or less if
// one does so among them.
fn steady_for(minutes: Spans, starts: Span) -> Int {
  next = minutes.all.partition_point(span => span.end <= starts.start)
  var distance = Int.max_value()
  if next > 0 { distance = starts.start - minutes.all[next - 1].end }
  span = minutes.all.get(next) else return distance
  if span.start > starts.start { return min(distance, span.start - starts.end) }
  min(starts.start - span.start, span.end - starts.end)
}

// Stops that the failure doesn't change.
fn Effect.of_fixed(stopped: Spans, starts: Span, watched: Span) -> Effect {
  Effect {
    stopped: Bounds.exactly(stopped.within(watched)),
    lasting: none,
    settles_in: 0,
    steady_for: steady_for(stopped, starts),
  }
}

fn Effect.union(self, other: Effect) -> Effect {
  lags = [@lasting?.lag, other.lasting?.lag].filter_map(lag => lag)
  Effect {
    stopped: @stopped.union(other.stopped),
    lasting: lags.max().map(lag => Lasting { stopped: @after_lag().union(other.after_lag()), lag }),
    settles_in: max(@settles_in, other.settles_in),
    steady_for: min(@steady_for, other.steady_for),
  }
}

// No start stops the component in a further minute that isn't here. For one start, it's exact.
pub fn Impact.added(self, baseline: Baseline, node: Size) -> Spans {
  possibly = @effects.get(node)?.stopped.possibly else return Spans.empty()
  first = possibly.all.first() else return Spans.empty()
  possibly.without(baseline.forecast.stopped[node].within(Span { ..first, end: @changed.until }))
}

// Far from all that goes down or comes back, a failure does just what it would have done a minute
// sooner, and then has a minute less to do it in. So no start adds a stop unless the first does.
pub fn Impact.is_steady(self, node: Size) -> Bool {
  effect = @effects.get(node) else return true
  effect.steady_for > effect.settles_in
}

// All that it takes to tell what any of the same starts adds to these components' stops.
pub fn Impact.toward(self, baseline: Baseline, targets: [Size]) -> Spread {
  var involved = Set.of(targets), parts = List<Part>()
  for part in reverse @changed.parts {
    if not involved.has(part.node) { continue }
    for i in part.needs {
      involved.extend(baseline.model.nodes[part.node].needs[i].members())
    }

    parts.push(part)
  }

  parts.reverse()
  ends = targets.filter_map(node => @added(baseline, node).all.last()?.end)
  Spread { failing: @changed.failing, parts, until: ends.max() else panic("a stop may be added") }
}
